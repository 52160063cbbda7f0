// Adds the corrections up, so that they can be added to a published year's figures.
part of housed

// What the corrections to one year, that are reported in one place, come to. It has `nights`, or a
// milestone's Tally, just when someone has a correction there, even if they net to zero.
pub data NetChange { year: Text, reported_in: Text?, nights: NetNights?, milestones: List<Tally> }

pub data NetNights {
  people_housed: Int,
  nights_housed: Int,
  nights_bridged: Int,
  nights_unconfirmed: Int,
}

// They're in the same order as the corrections.
pub fn Ledger.net_changes(self) -> List<NetChange> {
  @corrections()
    .chunks_by(correction => (correction.reported_in, correction.year))
    .map(batch => NetChange {
      year: batch[0].year,
      reported_in: batch[0].reported_in,
      nights: net_nights(batch),
      milestones: @milestone_months.filter_map(months => net_tally(batch, months)),
    })
}

fn net_nights(batch: [Correction]) -> NetNights? {
  if batch.all(correction => correction.figure is :milestone(_)) { return none }

  NetNights {
    people_housed: net(batch, :nights_housed, value => Int(nights_in(value) > 0)),
    nights_housed: net(batch, :nights_housed, nights_in),
    nights_bridged: net(batch, :nights_bridged, nights_in),
    nights_unconfirmed: net(batch, :nights_unconfirmed, nights_in),
  }
}

fn net_tally(batch: [Correction], months: Months) -> Tally? {
  figure = Figure.milestone(months)
  if not batch.any(correction => correction.figure == figure) { return none }

  Tally {
    months,
    reached: net(batch, figure, value => Int(value == :outcome(:reached))),
    fell_short: net(batch, figure, value => Int(value == :outcome(:fell_short))),
    lost_contact: net(batch, figure, value => Int(value == :outcome(:lost_contact))),
    too_recent: net(batch, figure, value => Int(value == :outcome(:too_recent))),
  }
}

// The change in a column, where `share` is what one person's value adds to that column.
fn net(batch: [Correction], figure: Figure, share: fn(Value) -> Int) -> Int {
  batch.sum(correction => if correction.figure == figure {
    share(correction.now) - share(correction.was)
  } else {
    0
  })
}

fn nights_in(value: Value) -> Int {
  :nights(count) = value else panic("a figure for nights has a number")
  count
}
