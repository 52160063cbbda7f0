// Stays that are listed with more than one move-out. The records can't say which row is true.
part lemmas/clashes

import time { Date }
import ./calendar { Day }
import ./specs/evidence { has_clash }
import ./stays { Stay, counts_as_stay, left_on }

// One stay, and each of its move-outs up to the cut-off, earliest first.
pub data Clash { person: Text, program: Text, move_in: Date, move_outs: List<Date> }

pub Clash is Shown {
  fn text(self) -> Text {
    "person {@person} has more than one move-out for the stay in {@program} from {@move_in}: "
      + @move_outs.map(date => date.text()).join(", ")
  }
}

// Has every clash, in order of person, program and move-in.
pub data ClashingStays { clashes: List<Clash> }

pub ClashingStays is Shown {
  fn text(self) -> Text { @clashes.map(clash => "{clash}").join("\n") }
}

// A stay's person, program and move-in, and then one of its move-outs.
type Ending = ((Str, Str, Day), Day)

pub fn find(listed: [Stay], as_of: Day) -> List<Clash> {
  claim result.is_empty() == not has_clash(listed, as_of)

  endings = listed.filter_map(stay => ending_of(stay, as_of))
  proof endings_show_clashes(listed, endings, as_of)
  in_order(endings)
    .chunks_by(ending => ending.0)
    .filter(run => run.size > 1)
    .map(run => clash_of(run))
}

// A cancelled booking has none, and nor has a stay that's open at the cut-off.
fn ending_of(stay: Stay, as_of: Day) -> Ending? {
  if not counts_as_stay(stay, as_of) { return none }
  ((stay.person[..], stay.program[..], stay.move_in.day_number()), try left_on(stay, as_of))
}

// Brings each stay's move-outs together, earliest first, and drops repeats.
fn in_order(take endings: List<Ending>) -> List<Ending> {
  claim disagree(old endings) == any run in result.chunks_by(ending => ending.0) { run.size > 1 }

  endings.sort()
  endings.dedup()
  prove disagree(endings) == disagree(old endings)
  proof runs_show_disagreement(endings)
  endings
}

fn clash_of(run: [Ending]) -> Clash {
  (person, program, move_in) = run[0].0
  Clash {
    person,
    program,
    move_in: Date.from_day_number(move_in),
    move_outs: run.map(((_, move_out)) => Date.from_day_number(move_out)),
  }
}
