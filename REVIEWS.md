# Reviews

The owner has since settled the questions in these first two reviews. README.md and NOTES.md have
today's rules.

## 2027-01-07, at 4d72353: no bug found

### What I tried

- 6,000 whole games against a separate model of the rules, with random lists, times, complaints,
  typed orders and hints. In each hour it compared the lines, money, papers, forecasts and STUCK
  marks, and checked that the rivals' moves were legal. It also compared `schedule`, and where
  `wait N` stops. Nothing differed, over 3,265 listed complaints. The longest game took 89 hours.
- 1,500 games by the hints, which won 347. No hint was illegal, and `plans` never counted on a paper
  that it showed as expired. Somebody opened in each of 1,500 games in which I only waited.
- The 13 given cases, README.md's games 21 and 28, the largest seed and bad ones, and odd lines:
  CRLF, a NUL, a no-break space, commas, and bad or missing windows and hours.

### For the owner to decide

Each of these follows README.md or NOTES.md, but could cost a player the game.

1. **A complaint that can't be made holds up the papers behind it.** In game 3, with
   `errands kid complain photos complain health complain zoning recipe`, Kid never goes for the
   recipe, since there are only two forms. Without the third complaint, he stands idle until the
   morning for the second, and `schedule` has the recipe at Tue 15:00. This is the open question in
   NOTES.md. Should such a complaint be dropped?
2. **Nothing warns you when your own order leaves somebody stuck.** In game 3, `errands gran id` is
   answered as usual, and `wait 99` then runs to the Crabbs' win without ever printing STUCK. You'd
   have to ask for `look` or `schedule` first. Nor is there a warning when a typed complaint takes
   the form that a listed one needs. Should the answer to the order say STUCK?
3. **A rival who leaves a line can get you refused, with no chance to react.** In game 2314, type
   `uncle address`, `gran photo`, `kid recipe`, `wait 8`, `uncle sidewalk`, `gran id`, `wait 8`,
   `gran tax`, `kid lemons`, `wait 8`, `uncle sign`, `wait 8`, `uncle permit` and `wait 8`.
   `schedule` says `You would open on Tue 16:00.` In the next `wait`, Zed leaves Permits, so Uncle is
   called three hours early and DENIED the permit. A refusal that `schedule` hadn't shown just before
   the wait came in 4 of 3,000 games. Is that part of the game?
4. **A hint can go round in a circle.** Follow the hints in game 353 to Tue 10:00, and type the
   suggested `gran recipe`. `hint` now says `leave gran, gran recipe, wait`, and says it again each
   time that you give those two orders, though she gets the same place back. In 1,500 games, asking
   twice in one turn brought more orders 47 times. Should a hint stand once it's been followed?

### What's called proved

I planted four slips in a copy, one at a time, and `stet prove` passed with each: a wait that drops
the lists' complaints, a list that stores every time as the present hour, a legal typed order that's
refused before it gets to the office, and days of four hours for the one complaint a day. The
program has none of them, but README.md's wording was wide enough to rule them out.

## 2027-01-07, at 0219dcc: no bug found

### What I tried

The last review looked mostly at the player's side, so this one took the rivals, the old versions
and the program's input and output.

- All 100,000 games that the program can pick for you, only waiting. Somebody opened in each, within
  65 office hours, and none took more than 0.2 seconds.
- 3,000 games in which I crowded the lines, complained, or raced without taking the permit. All
  ended, the longest after 153 hours. None of the 130,170 plans that `plans` showed had a relative in
  two lines, a clerk booked twice or at lunch, a line out of order, a debt or an expired need.
- 2,000 games by the hints, half of them with stray orders. Whenever `plans` was asked after both
  rivals had moved, they then paid just what it showed. In 2,000 more, the hint took the permit in
  all 61 positions where it could be had at once.
- Rule 10, against builds of the old program: 1,000 random games with no lists at 0d1b919, and 1,000
  with lists of papers at f193e93. Each printed the same, to the byte.
- The program piped into itself, a folder or nothing as its input, a full disk as its output, a
  byte order mark, no last newline, 400,000 orders in one turn, repeated orders, and replaying a
  picked seed.

### For the owner to decide

The last review's four questions are still open. These three could also hurt a player.

1. **Retyping a list can put an errand off for a week.** The only way to change a list is to type it
   all again, and a time that has just passed then means next week. In game 3, type `gran address`,
   `errands gran photo at mon 10 id`, `wait` and `wait`. The photo is overdue, and `schedule` has it
   at Mon 13:00. Now add an errand, by `errands gran photo at mon 10 id tax`. The photo moves to
   `Mon 10:00 wk2`, long after the game's end, and the answer's only sign of that is `wk2`. That's
   the ticket's "next such office hour". Nor can you paste a list back as it's printed, since its
   commas are refused. Should an errand that's retyped unchanged keep its time?
2. **`complain WHO WINDOW` can delay your own paper.** `help` and README.md say that it takes a number
   just to complain. But if the relative is already waiting in that line, it's added to that number.
   In game 3, `gran address` and `complain gran records` move her stamp from Mon 13:00 to Mon 16:00.
   The answer doesn't mention a complaint, and even `leave gran` doesn't bring the form back. Should
   it be refused, or should `help` say so?
3. **A hint never gives up a number that has a complaint on it, even one that will be refused.** In
   game 3, after `gran permit` and `complain gran`, it says `kid recipe, uncle photo, wait`. Gran is
   then DENIED, and is at the window until Mon 12:00. Without the complaint it says `leave gran`. A
   rival also sees a complaint through, so the hint is what a rival would do. Should it warn you?

The rivals aren't evenly matched: the Crabbs won 92,734 of the 100,000 games in which I only waited.
