# Notes

## Open questions
The spec is silent on these. Each says what the program does until the owner decides.

1. **How is a match known to be played?** The spec has nobody enter results, so a fixture counts as
   played on its date unless it's postponed.
2. **When in the day is a report true?** Before kickoff. That day's amnesties, transfers and
   rescissions have taken effect. Its matches and their cards count from the next day.
3. **What is rescinded?** Games of one ban, all that are owed or a given number. Games already
   served stay served, and cautions stay counted. A card that was never shown is deleted instead.
4. **Which fixture is the return, when a ban skips some competitions?** The first after the last one
   that the player misses. The matches that they can play in between are shown too.
5. **What if a suspended player gets a card?** The season is refused, since a rule, a postponement
   or a rescission must be missing, and any report would be a guess.
6. **Can a player be with a club and a national team at once?** No, with one team at a time.
7. **Should a player be "one booking away" with no match to play in that competition?** They are, as
   "no fixture yet", if one more yellow on the report's day would ban them. So they stay listed after
   their team is knocked out or they move abroad, until an amnesty. They're also listed if they're
   banned until after the next amnesty, when the warning can't come true.
8. **What happens to the cards of an abandoned match?** With `postpone` and no date, the season is
   refused. With a new date, the cards move with the match, so their bans start only after the replay.
9. **Should a rescission of more games than are owed be refused?** It lifts what's owed, even if
   that's nothing. So one whose date is mistyped as after the ban's end changes nothing, unremarked.

## Rules that must always hold
1. Games imposed always equal games served, rescinded and still owed.
2. A postponed match serves no ban.
3. One match serves at most one game of a player's suspensions, the oldest ban that reaches it.
4. A player misses a match exactly when their team of that day plays it, and they owe a game of an
   earlier ban that reaches its competition.
5. An amnesty clears accumulated cautions but leaves existing bans alone.
6. A player is "one booking away" exactly when a yellow card in their next match of that
   competition would ban them.
7. With no more cards, rescissions or changes to the calendar, a player misses just the matches that
   were forecast, and is back for the one that was named.
8. A line that's entered twice in a row is refused, or changes nothing.

## Other rules
- Two yellows in a match are a sending-off, and neither counts toward a threshold. Entering `yellow`
  twice is refused, so that a repeated line can't send anyone off.
- A yellow beside a straight red counts. If both earn bans, the yellows' ban is queued first, and
  they're served one after the other.
- Cautions are counted for each competition, and serving a ban doesn't reset them. After an amnesty
  the count starts again, and so do the thresholds.
- Where two thresholds fall on the same caution, only the longer ban is imposed.
- A ban always reaches its own competition. Reach goes one way, and isn't passed on.
- A later `dismissal` line for the same card, or `postpone` line for the same fixture, replaces the
  earlier one. Reports for past days use the calendar as it is now.
- A ban never expires. Games that no fixture reaches stay owed, and are shown as "no fixture yet".
- A forecast follows later transfers and amnesties, but not later cards or rescissions.
- A forecast lists a postponed match on the date that it was to be played, before any match that's
  played that day. Several that were to be played on one day are in the order that they were entered.
  Once it has a new date, it's listed only there.
- A warning is about the next match of that competition that the player can play. If there's none, a
  player with yellows in it is still listed if one more on the report's day would ban them.
- A rescission has to be dated after the match that earned its ban. A second one of the same ban on
  the same day is refused. Those on different days add up.
- A season is refused, whatever day is asked for, if a team plays twice in a day, a card is in a
  postponed match with no new date or for a player of neither team, or a rescission names no ban.
- A line of a file ends at LF, CR LF, CR or any other of Unicode's line breaks.
- Names and ids ignore case, and in a file they can't contain commas. Two players can't share a name.
  Turkish İ and ı aren't paired with i and I, so "KASIMPAŞA" isn't "Kasımpaşa".
- Team news is in order of team and then name, with accented letters after z.
