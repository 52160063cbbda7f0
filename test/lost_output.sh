#!/bin/sh
# A report that couldn't be written mustn't look like a success.
set -eu

[ -c /dev/full ] || { echo "there's no device that acts as a full disk" > "$SKIP_FILE"; exit 0; }

scratch=$(mktemp -d)
trap 'rm -rf "$scratch"' EXIT
cd "$scratch"

cat > definitions.json <<'JSON'
{
  "years": [{ "name": "2025", "first_day": "2025-01-01", "last_day": "2025-12-31" }],
  "gaps": { "max_nights": 7 },
  "lost_after_days": 90
}
JSON
echo "person,program,move_in,move_out,reason" > stays.csv
echo "person,program,date" > check-ins.csv

code=0
"$PROGRAM" definitions.json stays.csv check-ins.csv --as-of 2026-01-01 > /dev/full 2> log || code=$?
[ "$code" -eq 3 ] || { echo "expected the exit code 3, not $code"; cat log; exit 1; }
grep -q '^housed: output was lost: ' log || { echo "expected to hear of the loss in:"; cat log; exit 1; }
