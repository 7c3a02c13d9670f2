#!/bin/sh
# Times the built program on a season far larger than a fan would type: 50 leagues of 20 teams, with
# 25,000 players, 19,000 fixtures and 38,000 cards.
set -e

work=$(mktemp -d)
trap 'rm -rf "$work"' EXIT
cd "$work"

awk 'BEGIN {
  for (league = 0; league < 50; league++) {
    print "competition L" league
    print "threshold L" league ", 2 yellows, 1 game, every 2"
    print "amnesty L" league ", 2027-12-01"
    for (team = league * 20; team < league * 20 + 20; team++) {
      print "team T" team
      for (shirt = 0; shirt < 25; shirt++) print "player P" team "-" shirt ", T" team
    }
    for (round = 0; round < 38; round++) {
      date = sprintf("2027-%02d-%02d", 1 + int(round / 4), 1 + round % 4 * 7)
      for (pair = 0; pair < 10; pair++) {
        home = league * 20 + (round + pair) % 19
        away = league * 20 + (pair == 0 ? 19 : (round + 19 - pair) % 19)
        id = "F" league "-" round "-" pair
        print "fixture " id ", " date ", L" league ", T" home ", T" away
        print "card " id ", P" home "-" round % 25 ", yellow"
        print "card " id ", P" away "-" round % 25 ", yellow"
      }
    }
  }
}' > season

start=$(date +%s)
"$PROGRAM" season --on 2027-08-15 > out
echo "25,000 players took $(( $(date +%s) - start )) s"

# It's round 30. In each of the 1,000 teams, shirts 0 to 4 have had two yellows, so the last of them
# is out, and the other 20 have had one.
[ "$(grep -c '^    misses  *Sun 15 Aug 2027' out)" = 1000 ]
[ "$(grep -c ' 1 yellow in ' out)" = 20000 ]
