# Notes

## Open questions about the spec

None.

## Rules that must always hold

1. Each relative stands in at most one line.
2. Lines are served strictly in order: nobody is called while an earlier number waits in that line,
   and nobody loses a place except by leaving or being served.
3. An expired paper is never accepted, and nor is a missing one.
4. A rival never pays for a paper that its current plan shows expiring before use, or for a visit
   that the plan doesn't include. The permit is exempt.
5. A family pays only the listed fee, only for a paper that's approved, and never goes into debt.
6. Rivals move by the same rules as I do: one turn an hour, with their own relatives.
7. The game goes on until somebody opens for business, and somebody does even if I only wait.
8. An errand list only does what I could have typed: the game goes exactly as if I had given those
   orders just before each hour's wait.
9. `schedule` changes nothing, and comes true to the hour for as long as its assumptions hold.
10. A number that's taken just to complain, from a list or not, holds up its line for an ordinary
    visit plus 2 hours, and costs no money, unless a paper is then asked for on it.
11. Retyping an errand unchanged never changes its time.
12. While the game goes on, nobody is stuck after an accepted order, a new list or a wait unless its
    answer says so. A wait says so on its board.
13. A `complain WHO WINDOW` that I type never adds to a number that's already held.

## Other rules that a player would notice

- The office is open from 9:00 to 17:00, Monday to Friday. Lines stay overnight, and papers only
  age in office hours.
- A family starts with $22, and gets $5 each morning. If several of its numbers are called in one
  hour, it pays in the order that the board lists the windows.
- Papers belong to the whole family, and are shown and not handed over. A new copy replaces the
  old one when it's stamped.
- A paper that's been shown may expire while the clerk works. At its expiry hour it's already
  expired.
- A visit gets one paper. A refusal costs no money, but takes the clerk an hour, and the place is
  lost. So does a rival's change of mind at the window.
- Lunch stops a clerk from calling numbers, and interrupts a visit that has begun.
- Nobody can leave, change their paper or add a complaint once their number is called.
- A complaint form is spent even if its holder leaves the line.
- `complain WHO WINDOW` only answers that the relative is already in that line if there's no other
  reason to refuse it, so the `complain WHO` that it suggests would be allowed.
- The families take turns to move first in an hour, and you're first in the opening hour.
- Three strangers are in line at the start. More join at random, but not a line that already has
  three people in it.
- A family that has paid for its permit plans nothing more, and no rival complains about you once
  you have.
- Nobody cuts in. A rival adds a complaint to a number that's already ahead of yours, or takes one
  just before it guesses that you will, so it may complain even if you're in no line.
- Rivals see your papers and your places. They only aim complaints at you, and only when they
  reckon that it delays you more than them. The Pruitts do so if you're level with them or ahead,
  and the Crabbs even if you're up to 3 hours behind.
- The news that stops a `wait N` is that one of your visits ends, a paper of yours expires, or a
  rival complains. A relative who's stuck, and wasn't an hour before, is reported after the other
  news.
- Nobody is reported stuck in the hour when somebody opens. The report leaves out the errand's time,
  as in `KID is STUCK at complain zoning.`
- Your relatives' forecasts assume that nobody moves, and that strangers and rivals get a full
  visit. They allow for your own family's fees, stamps and refusals. A window's "next opening"
  assumes a full visit for everybody.
- A line with several mistakes is refused for the first, reading from the left. A thirteenth errand
  is only one too many once its paper or window has been read.
- Rivals and `hint` don't see your lists.
- A forecast that already says BUT holds back no errand.
- A list reserves no form, so a typed complaint can use up the one it needs. If two listed
  complaints are due in one hour, the relative who's considered first gets the day's form.
- In `schedule`, a visit that has begun or is only for a complaint has no row, but a permit that's
  already paid for still opens the stand.
- A hint sees a complaint through, as a rival does, so it never gives up a number that has one on
  it.
- A hint leaves out the two orders that give up a place and take it again, if the lines would have
  the same people and papers in the same order without them. It keeps both if the relative would go
  further back, or come back for another paper. Rivals still make such moves.
- Commands ignore case, `send` may come before `gran address`, and a time may be `at tue 10:00`.
