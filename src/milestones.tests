import ./helpers { closed, day, open }
import ./nights
import ./stays { Stretch }

// The six-month outcome that a calendar year reports.
fn outcome_in(year: Int, stretches: [Stretch], as_of: Str = "2027-12-31") -> Outcome? {
  period = Period { year: "{year}", first: day("{year}-01-01"), last: day("{year}-12-31") }
  cutoff = Cutoff { as_of: day(as_of), lost_after_days: 30 }
  reported_in(period, spells.join(nights.in_order(stretches)), 6, cutoff)?.outcome
}

test "a milestone is in calendar months" {
  expect due_day(day("2025-01-15"), 6) == day("2025-07-15")
  expect due_day(day("2024-08-31"), 6) == day("2025-02-28")
  expect due_day(day("2023-08-31"), 6) == day("2024-02-29")
  expect due_day(day("9999-07-01"), 6) is none
  expect due_day(day("2025-01-15"), Int.max_value()) is none
}

test "evidence on the milestone's date is enough, and the day before isn't" {
  expect outcome_in(2025, [open("2025-01-01", "2025-07-01")]) == :reached
  expect outcome_in(2025, [open("2025-01-01", "2025-06-30")]) == :lost_contact
  expect outcome_in(2025, [closed("2025-01-01", "2025-07-01")]) == :reached
  expect outcome_in(2025, [closed("2025-01-01", "2025-06-30")]) == :fell_short
}

test "a milestone inside a gap is reached only if they come back" {
  first = closed("2025-01-01", "2025-06-28")
  expect outcome_in(2025, [first, open("2025-07-05", "2025-07-05")]) == :reached
  expect outcome_in(2025, [first], as_of: "2025-07-04") == :too_recent
  expect outcome_in(2025, [first], as_of: "2025-07-05") == :fell_short
}

test "an open stay is too recent until it has been silent for too long" {
  stretch = open("2025-01-01", "2025-03-01")
  expect outcome_in(2025, [stretch], as_of: "2025-03-31") == :too_recent
  expect outcome_in(2025, [stretch], as_of: "2025-04-01") == :lost_contact
}

test "a short stay elsewhere isn't a failure while an open stay is in contact" {
  stretches = [open("2025-01-01", "2025-02-01"), closed("2025-02-10", "2025-02-12")]
  expect outcome_in(2025, stretches, as_of: "2025-03-01") == :too_recent
  expect outcome_in(2025, stretches, as_of: "2025-04-01") == :fell_short
}

test "a milestone is claimed in the year of its date, and never again" {
  stretches = [closed("2024-06-30", "2025-03-01"), closed("2026-01-01", "2026-12-01")]
  expect [2024, 2025, 2026].map(year => outcome_in(year, stretches)) == [:reached, none, none]
}

test "a later success replaces a failure of the same year, but not of an earlier one" {
  stretches = [
    closed("2024-01-01", "2024-02-01"),
    closed("2025-01-01", "2025-02-01"),
    closed("2025-04-01", "2025-12-01"),
  ]
  expect outcome_in(2024, stretches) == :fell_short
  expect outcome_in(2025, stretches) == :reached
}
