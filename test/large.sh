#!/bin/sh
# Runs the built program, $PROGRAM, on far more records than a charity has: 200,000 people, and one
# more with 84,000 separate spells, which would show up any work that grows with their square.
set -eu

scratch=$(mktemp -d)
trap 'rm -rf "$scratch"' EXIT
cd "$scratch"

cat > definitions.json <<'JSON'
{
  "years": [
    { "name": "2024", "first_day": "2024-01-01", "last_day": "2024-12-31" },
    { "name": "2025", "first_day": "2025-01-01", "last_day": "2025-12-31" }
  ],
  "milestone_months": [6],
  "gaps": { "max_nights": 7, "by_reason": { "eviction": 0 } },
  "lost_after_days": 90
}
JSON

awk 'BEGIN {
  stays = "stays.csv"
  seen = "check-ins.csv"
  print "person,program,move_in,move_out,reason" > stays
  print "person,program,date" > seen

  # Each has 28 nights in 2024 and a gap of 3, and then 304 nights and 61 unconfirmed in 2025.
  for (person = 0; person < 200000; person++) {
    print "p" person ",hostel,2024-12-01,2024-12-20," > stays
    print "p" person ",rooms,2024-12-10,2024-12-29," > stays
    print "p" person ",flats,2025-01-01,," > stays
    for (month = 3; month <= 11; month += 2) printf "p%d,flats,2025-%02d-01\n", person, month > seen
  }

  # This one is evicted after a single night, 7 times a month for 1,000 years.
  for (year = 1026; year <= 2025; year++) for (month = 1; month <= 12; month++) {
    for (day = 1; day <= 13; day += 2) {
      start = sprintf("%d-%02d-%02d", year, month, day)
      printf "often,shelter,%s,%d-%02d-%02d,eviction\n", start, year, month, day + 1 > stays
      print "often,shelter," start > seen
    }
  }
}'

run() { "$PROGRAM" definitions.json stays.csv check-ins.csv "$@"; }

show() { run --as-of 2026-01-01 --show "$@" > "$1"; }

expect_row() {
  tr -s ' ' < report | grep -qxF "$1" || { echo "expected the row '$1' in:"; cat report; exit 1; }
}

expect_lines() {
  [ "$(wc -l < "$1")" -eq "$2" ] || { echo "expected $2 lines of $1, not $(wc -l < "$1")"; exit 1; }
}

expect_text() {
  diff - "$1" || { echo "expected other lines in $1"; exit 1; }
}

show report
expect_row '2024 200,001 5,600,084 600,000 0'
expect_row '2025 200,001 60,800,084 0 12,200,000'
expect_row '2024 6 0 1 0 0'
expect_row '2025 6 200,000 1 0 0'

show spells
expect_lines spells 484001

show outcomes
expect_lines outcomes 200004

show unmatched
expect_lines unmatched 1

show programs
expect_text programs <<'CSV'
year,program,people_housed,nights_housed
"(up to 2023-12-31)","shelter","1","83832"
2024,hostel,200000,1800000
2024,rooms,200000,3800000
2024,shelter,1,84
2025,flats,200000,60800000
2025,shelter,1,84
CSV

# 2024 is published, and then each of the 200,000 turns out to have stayed a night longer. That's
# published with 2025, and then all the check-ins are lost, which gives each three more corrections.
run --as-of 2025-01-01 --publish 2024 > one
sed 's/,2024-12-29,$/,2024-12-30,/' stays.csv > longer.csv
mv longer.csv stays.csv
run --as-of 2026-01-01 --published one --publish 2025 > two
echo "person,program,date" > check-ins.csv

show report --published two
expect_row '2024 200,001 5,600,084 600,000 0'
expect_row '2025 200,001 60,800,084 0 12,200,000'
expect_row '2024 2025 0 +200,000 -200,000 0'
expect_row '2025 (new) -200,000 -60,800,000 0 +60,800,000'
expect_row '2025 (new) 6 -200,000 0 +200,000 0'

show corrections --published two
expect_lines corrections 1000001

show spells --published two
expect_lines spells 484001

show outcomes --published two
expect_lines outcomes 200004

# One person is in 84,000 programs at once. Each stay ends on the same day, so it has the nights
# up to the next move-in.
awk -F, 'NR == 1 { print } $2 == "shelter" { print "often,from " $3 "," $3 ",2026-01-01," }' stays.csv > nested.csv
"$PROGRAM" definitions.json nested.csv check-ins.csv --as-of 2026-01-01 --show programs > programs
expect_lines programs 84001
tail -n 2 programs > last
expect_text last <<'CSV'
2025,from 2025-12-11,1,2
2025,from 2025-12-13,1,19
CSV

# One person has 84,000 cancelled bookings, each with an open copy, in files that repeat a column.
# Only the 84 from 2025 have a check-in, and each month's are a spell with 12 nights bridged.
awk -F, 'NR == 1 { print "id," $0 ",id"; print "id,person,program,date,id" > "rebooked.csv" }
  $2 == "shelter" {
    print NR ",often,shelter," $3 "," $3 ",,1"
    print NR ",often,shelter," $3 ",,,2"
    if ($3 ~ /^2025/) print NR ",often,shelter," $3 ",3" > "rebooked.csv"
  }' stays.csv > cancelled.csv
"$PROGRAM" definitions.json cancelled.csv rebooked.csv --as-of 2026-01-01 > report
expect_row '2024 0 0 0 0'
expect_row '2025 0 0 144 365'

# Now all 200,000 have a corrected stay, and the other has one stay with 84,000 move-outs. The refusal
# has to name every one of them, however long that makes it.
awk -F, '$2 == "hostel" { print $1 ",hostel," $3 ",2024-12-21," }
  $2 == "shelter" { print "often,annex,1026-01-01," $4 "," }' stays.csv > corrections.csv
cat corrections.csv >> stays.csv

code=0
show report 2> refusal || code=$?
[ "$code" -eq 1 ] || { echo "expected the exit code 1, not $code"; exit 1; }
[ ! -s report ] || { echo "expected no report"; exit 1; }
expect_lines refusal 200001

head -n 1 refusal | tr ',' '\n' > move-outs
expect_lines move-outs 84000
