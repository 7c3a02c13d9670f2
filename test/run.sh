#!/bin/sh
# Runs the built program, $PROGRAM, against the real clock and time zone.
set -e

work=$(mktemp -d)
trap 'rm -rf "$work"' EXIT
cd "$work"

cat > season <<'END'
competition League
team Rovers
team City
player Ana, Rovers
fixture first, 2000-01-01, League, Rovers, City
fixture last, 9999-12-31, League, City, Rovers
card first, Ana, red
END

# With no --on, the day is today where the user is. These two zones never share a date. The clock
# is read on both sides of the run, in case midnight passes.
for zone in EAST-14 WEST+12; do
  before=$(TZ=$zone LC_ALL=C date '+%A %-d %B %Y')
  TZ=$zone "$PROGRAM" season > out
  after=$(TZ=$zone LC_ALL=C date '+%A %-d %B %Y')
  head -n 1 out | grep -qxF -e "$before" -e "$after"
  grep -qxF '    misses   Fri 31 Dec 9999  League  City v Rovers' out
done

"$PROGRAM" - --on 9999-12-31 < season > out
[ "$(sed -n 3,4p out)" = "$(printf 'Out today\n  Ana (Rovers)')" ]

code=0
"$PROGRAM" missing --on 2027-01-09 2> err || code=$?
[ "$code" = 2 ]
grep -q 'no such file' err
