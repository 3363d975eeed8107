# Notes

## Open questions about the spec

SPEC.md is a short brief, so these were decided here.

- **When does a paper have to be valid?** When the number is called, which is when the clerk
  looks at it. It may expire while the clerk works. At its expiry hour it's already expired.
- **How does a slow request get "in front of you" if lines are served in order?** Nobody cuts in.
  A rival adds a complaint to a number that's already ahead of yours, or takes a number just
  before you were going to. It guesses that by planning for you, so it may complain even if you
  never stand in a line. The alternative is to complain only ahead of a number that you hold.
- **What's a rival's "current plan"?** The one that it makes in the hour when it would pay, after
  everybody has moved, so it can't count on another move in that hour. A rival makes a new plan
  every hour, and a later one can still let the paper go to waste. That's nearly always because the
  lines have changed, but about one payment in 10,000 is wasted when they haven't. The alternative
  is for a rival to keep its last plan for as long as that's still the best.

## Rules that must always hold

1. Each relative stands in at most one line.
2. Lines are served strictly in order: nobody is called while an earlier number waits in that line,
   and nobody loses a place except by leaving or being served.
3. An expired paper is never accepted, and nor is a missing one.
4. A rival never pays for a paper that its current plan shows expiring before use, or for a visit
   that the plan doesn't include. The permit is exempt.
5. A family pays only the listed fee, only for a paper that's approved, and never goes into debt.
6. Rivals move by the same rules as I do: one turn an hour, with their own relatives.
7. The game goes on until somebody opens for business, and somebody does even if I only wait.

## Other rules that a player would notice

- The office is open from 9:00 to 17:00, Monday to Friday. Lines stay overnight, and papers only
  age in office hours.
- A family starts with $22, and gets $5 each morning. It pays when its number is called.
  If several are called in one hour, it pays in the order that the board lists the windows.
- Papers belong to the whole family, and are shown and not handed over. A new copy replaces the
  old one when it's stamped.
- A visit gets one paper. A refusal costs no money, but takes the clerk an hour, and the place is
  lost. So does a rival's change of mind at the window.
- Lunch stops a clerk from calling numbers, and interrupts a visit that has begun.
- Nobody can leave, change their paper or add a complaint once their number is called.
- A family has two complaint forms for the game, and may use one a day. A form is spent even if its
  holder leaves the line. A bare complaint takes an ordinary visit plus the 2 hours.
- The families take turns to move first in an hour, and you're first in the opening hour.
- Three strangers are in line at the start. More join at random, but not a line that already has
  three people in it.
- A family that has paid for its permit plans nothing more, and no rival complains about you once
  you have.
- Rivals see your papers and your places. They only aim complaints at you, and only when they
  reckon that it delays you more than them. The Pruitts do so if you're level with them or ahead,
  and the Crabbs even if you're up to 3 hours behind.
- `wait N` stops early when one of your visits ends, a paper of yours expires, or a rival complains.
- Your relatives' forecasts assume that nobody moves, and that strangers and rivals get a full
  visit. They allow for your own family's fees, stamps and refusals. A window's "next opening"
  assumes a full visit for everybody.
- Commands ignore case, and `send` may come before `gran address`. The end of input ends the game.
