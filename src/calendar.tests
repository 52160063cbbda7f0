import ./helpers { day, year }

expect day("0000-01-01") == earliest_day and day("9999-12-31") == latest_day

test "years are put in order, with the time around and between them" {
  cut = periods([
    year("D", "2027-04-01", "2028-03-31"),
    year("A", "2024-04-01", "2025-03-31"),
    year("B", "2025-04-01", "2026-03-31"),
  ])

  expect cut == [
    Period { year: none, first: earliest_day, last: day("2024-03-31") },
    Period { year: "A", first: day("2024-04-01"), last: day("2025-03-31") },
    Period { year: "B", first: day("2025-04-01"), last: day("2026-03-31") },
    Period { year: none, first: day("2026-04-01"), last: day("2027-03-31") },
    Period { year: "D", first: day("2027-04-01"), last: day("2028-03-31") },
    Period { year: none, first: day("2028-04-01"), last: latest_day },
  ]
}

test "a year may fill the calendar" {
  expect periods([year("All", "0000-01-01", "9999-12-31")])
    == [Period { year: "All", first: earliest_day, last: latest_day }]
}

test "years that would count a day twice, or can't be told apart, are refused" {
  first = year("A", "2024-04-01", "2025-03-31")
  expect periods([first, year("B", "2025-03-31", "2026-03-31")]) fails :overlapping("B")
  expect periods([first, year("A", "2025-04-01", "2026-03-31")]) fails :repeated_name("A")
  expect periods([year("A", "2025-04-01", "2025-03-31")]) fails :backward("A")
  expect periods([]) fails :no_years
}

test "a refusal says which year is wrong, and how" {
  expect "{BadYears.no_years}" == "at least one reporting year is needed"
  expect "{BadYears.backward("A")}" == "the year A ends before it begins"
  expect "{BadYears.repeated_name("A")}" == "two years are named A"
}
