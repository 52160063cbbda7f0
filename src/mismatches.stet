// Refuses a run that would judge a published year differently. Its corrections would come from the
// definitions, and not from the records.
part of housed

// The definitions that a year was judged by, apart from the years. The milestones and the reasons
// are sorted, so that the order in which they were given changes nothing.
data Rules { milestone_months: List<Months>, gaps: GapRules, lost_after_days: Count }

fn Ledger.rules(self) -> Rules {
  claim result.gaps == @gaps

  reasons = @gaps.by_reason.entry_list().sorted_by(entry => entry.key[..])
  Rules {
    milestone_months: @milestone_months,
    gaps: GapRules { ..@gaps, by_reason: Map.of(reasons, entry => (entry.key, entry.value)) },
    lost_after_days: @cutoff.lost_after_days,
  }
}

// Why a ledger can't follow on from what has been published.
pub type Mismatch =
  | earlier_cutoff(latest: Date)
  | changed_year(Text)
  | new_earlier_year(year: Text, published: Text)
  | changed_milestones
  | changed_lost_after_days
  | changed_max_nights
  | changed_reason(Text)

pub Mismatch is Shown {
  fn text(self) -> Text {
    match self {
      :earlier_cutoff(latest) => "the cut-off is before {latest}, which is the latest publication's"
      :changed_year(year) =>
        "the published year {year} is missing, or has another name or other dates"
      :new_earlier_year(year, published) =>
        "the year {year} is new, and is before the published year {published}"
      :changed_milestones => "milestone_months differs from the latest publication's"
      :changed_lost_after_days => "lost_after_days differs from the latest publication's"
      :changed_max_nights => "max_nights differs from the latest publication's"
      :changed_reason(reason) =>
        "the gap limit for {reason} is missing, or differs from the latest publication's"
    }
  }
}

fn Ledger.refuse_changed_years(self, publications: [Publication]) fails Mismatch {
  for publication in publications {
    if not @periods.has(publication.figures.period) { fail :changed_year(publication.year) }
  }

  for period in @periods {
    name = period.year else continue
    if publications.any(publication => publication.figures.period == period) { continue }

    if publications.first_where(later => period.first < later.figures.period.first) is some(later) {
      fail :new_earlier_year(name, later.year)
    }
  }
}

fn Ledger.refuse_changed_rules(self, published: Rules) fails Mismatch {
  if @milestone_months != published.milestone_months { fail :changed_milestones }
  if @cutoff.lost_after_days != published.lost_after_days { fail :changed_lost_after_days }
  if @gaps.max_nights != published.gaps.max_nights { fail :changed_max_nights }

  for reason, limit in published.gaps.by_reason {
    if @gaps.by_reason.get(reason) != limit { fail :changed_reason(reason) }
  }
}
