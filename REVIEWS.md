# Reviews

## 2027-01-07, at 4d72353: no bug found

### What I tried

- 6,000 whole games against a separate model of the rules, with random lists, times, complaints,
  typed orders and hints. In each hour it compared the lines, money, papers, forecasts and STUCK
  marks, and checked that the rivals' moves were legal. It also compared `schedule`, and where
  `wait N` stops. Nothing differed, over 3,265 listed complaints. The longest game took 89 hours.
- 1,500 games by the hints, which won 347. No hint was illegal, and `plans` never counted on a paper
  that it showed as expired. Somebody opened in each of 1,500 games in which I only waited.
- The 13 given cases, README.md's games 21 and 28, the largest seed and bad ones, and odd lines:
  CRLF, a NUL, a no-break space, commas, and bad or missing windows and hours.

### For the owner to decide

Each of these follows README.md or NOTES.md, but could cost a player the game.

1. **A complaint that can't be made holds up the papers behind it.** In game 3, with
   `errands kid complain photos complain health complain zoning recipe`, Kid never goes for the
   recipe, since there are only two forms. Without the third complaint, he stands idle until the
   morning for the second, and `schedule` has the recipe at Tue 15:00. This is the open question in
   NOTES.md. Should such a complaint be dropped?
2. **Nothing warns you when your own order leaves somebody stuck.** In game 3, `errands gran id` is
   answered as usual, and `wait 99` then runs to the Crabbs' win without ever printing STUCK. You'd
   have to ask for `look` or `schedule` first. Nor is there a warning when a typed complaint takes
   the form that a listed one needs. Should the answer to the order say STUCK?
3. **A rival who leaves a line can get you refused, with no chance to react.** In game 2314, type
   `uncle address`, `gran photo`, `kid recipe`, `wait 8`, `uncle sidewalk`, `gran id`, `wait 8`,
   `gran tax`, `kid lemons`, `wait 8`, `uncle sign`, `wait 8`, `uncle permit` and `wait 8`.
   `schedule` says `You would open on Tue 16:00.` In the next `wait`, Zed leaves Permits, so Uncle is
   called three hours early and DENIED the permit. A refusal that `schedule` hadn't shown just before
   the wait came in 4 of 3,000 games. Is that part of the game?
4. **A hint can go round in a circle.** Follow the hints in game 353 to Tue 10:00, and type the
   suggested `gran recipe`. `hint` now says `leave gran, gran recipe, wait`, and says it again each
   time that you give those two orders, though she gets the same place back. In 1,500 games, asking
   twice in one turn brought more orders 47 times. Should a hint stand once it's been followed?

### What's called proved

I planted four slips in a copy, one at a time, and `stet prove` passed with each: a wait that drops
the lists' complaints, a list that stores every time as the present hour, a legal typed order that's
refused before it gets to the office, and days of four hours for the one complaint a day. The
program has none of them, but README.md's wording was wide enough to rule them out.
