// Why `find` lists something just when there's a clash.
part of clashes

spec fn disagree(endings: [Ending]) -> Bool {
  any one in endings {
    any other in endings { one.0 == other.0 and one.1 != other.1 }
  }
}

proof fn runs_show_disagreement(endings: [Ending]) {
  require every j in 0..endings.size {
    every i in 0..j { endings[i] < endings[j] }
  }

  claim disagree(endings) == any run in endings.chunks_by(ending => ending.0) { run.size > 1 }
}

proof fn endings_show_clashes(listed: [Stay], endings: [Ending], as_of: Day) {
  require endings == listed.filter_map(stay => ending_of(stay, as_of))
  claim has_clash(listed, as_of) == disagree(endings)
}
