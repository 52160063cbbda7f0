// Reporting years, and the periods that they cut the calendar into.
import json { Json }
import time { Date }

// A day, counted from 1970. A night has the number of the day on whose evening it begins.
pub type Day = time.DayNumber

pub const earliest_day = -719_528  // 0000-01-01
pub const latest_day = 2_932_896   // 9999-12-31

// A reporting year, which includes both of its days. It may be of any length.
pub data Year { name: Text, first_day: Date, last_day: Date }
  where not name.is_blank(), "a year needs a name"

pub Year is Json

// A reporting year, or else the time before, between or after the years, which has no name.
pub data Period { year: Text?, first: Day, last: Day }

pub fn Period.has(self, day: Int) -> Bool { @first <= day <= @last }

// How many of the period's nights are from `from` up to, but not including, `until`.
pub fn Period.nights_between(self, from: Day, until: Day) -> Int {
  max(min(until, @last + 1) - max(from, @first), 0)
}

pub type BadYears = no_years | backward(Text) | overlapping(Text) | repeated_name(Text)

pub BadYears is Shown {
  fn text(self) -> Text {
    match self {
      :no_years => "at least one reporting year is needed"
      :backward(name) => "the year {name} ends before it begins"
      :overlapping(name) => "the year {name} overlaps another"
      :repeated_name(name) => "two years are named {name}"
    }
  }
}

// Cuts all of time into periods, so that what falls outside the years is accounted for too. The
// years may come in any order.
pub fn periods(years: [Year]) -> List<Period> fails BadYears {
  claim if succeeds { is_calendar(result) and has_just(result, years) }

  // Years that make sense are never refused.
  claim succeeds == are_valid(years)

  if years.is_empty() { fail :no_years }

  var cut = List<Period>(), names = Set<Text>(), next_day = earliest_day
  sorted = years.sorted_by(each_year => each_year.first_day)
  proof permutation_all_pairs(sorted, years, can_coexist)
  for at, year in sorted {
    invariant are_apart(cut), every period in cut { period.last < next_day }
    invariant runs_up_to(cut, next_day)
    invariant has_just(cut, sorted[..at])
    invariant every name: Text {
      names.has(name) == any done in sorted[..at] { done.name == name }
    }

    invariant next_day
      == if at == 0 { earliest_day } else { sorted[at - 1].last_day.day_number() + 1 }

    invariant every j in 0..at {
      every i in 0..j { can_coexist(sorted[i], sorted[j]) }
    }

    proof if at > 0 {
      time.epoch_day_is_monotonic(year.first_day, sorted[at - 1].first_day)
    }

    first = year.first_day.day_number()
    last = year.last_day.day_number()
    if last < first { fail :backward(year.name) }
    if names.has(year.name) { fail :repeated_name(year.name) }
    if first < next_day { fail :overlapping(year.name) }

    if first > next_day {
      cut.push(Period { year: none, first: next_day, last: first - 1 })
    }

    cut.push(Period { year: year.name, first, last })
    names.add(year.name)
    next_day = last + 1
  }

  if next_day <= latest_day {
    cut.push(Period { year: none, first: next_day, last: latest_day })
  }

  cut
}

// Each period is over before any later one begins.
pub spec fn are_apart(cut: [Period]) -> Bool {
  every j in 0..cut.size {
    every i in 0..j { cut[i].last < cut[j].first }
  }
}

// No day is in two periods, and none is left out.
pub spec fn is_calendar(cut: [Period]) -> Bool {
  are_apart(cut) and runs_up_to(cut, latest_day + 1) and every day in earliest_day..=latest_day {
    any period in cut { period.has(day) }
  }
}

// The periods follow one another from the earliest day up to, but not including, `until`.
spec fn runs_up_to(cut: [Period], until: Int) -> Bool {
  start_of(cut, cut.size) == until
    and every at, period in cut { start_of(cut, at) == period.first <= period.last }
}

// The day after the first `count` periods.
pub spec fn start_of(cut: [Period], count: Int) -> Int {
  if 0 < count <= cut.size { cut[count - 1].last + 1 } else { earliest_day }
}

// The periods that have names are these years, with the same dates.
pub spec fn has_just(cut: [Period], years: [Year]) -> Bool {
  (every year in years {
    any period in cut { is_year(period, year) }
  })
    and every period in cut {
      period.year is none or any year in years { is_year(period, year) }
    }
}

spec fn is_year(period: Period, year: Year) -> Bool {
  period.year == year.name
    and period.first == year.first_day.day_number()
    and period.last == year.last_day.day_number()
}

pub spec fn are_valid(years: [Year]) -> Bool {
  years.size > 0
    and (every year in years { year.first_day.day_number() <= year.last_day.day_number() })
    and every j in 0..years.size {
      every i in 0..j { can_coexist(years[i], years[j]) }
    }
}

spec fn can_coexist(a: Year, b: Year) -> Bool {
  a.name != b.name
    and (a.last_day.day_number() < b.first_day.day_number()
      or b.last_day.day_number() < a.first_day.day_number())
}
