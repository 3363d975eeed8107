# Please Take a Number

A worker placement game in a permit office. You and two computer families each want to open a
lemonade stand, which takes a permit, which takes eight other papers, which all expire. Send your
three relatives to hold places at five windows, and time it so that each is called with valid
papers. The rivals schedule ahead, and put slow complaints in front of you. So can you.

## Playing

    stet build
    tmp/main             # a new game
    tmp/main --seed 3    # the same strangers as in game 3

It reads and prints whole lines. Give any number of orders, and then let time pass.

| Type | To |
|-|-|
| `gran address` | take a number for a paper. The relatives are `gran`, `uncle` and `kid`. One who's already waiting in that line keeps the place, and asks for the new paper |
| `leave gran` | give up a place |
| `complain gran` | make that relative's visit 2 hours longer |
| `complain gran zoning` | take a number just to complain |
| `wait` or an empty line | let an hour pass |
| `wait 4` | let 4 hours pass, or fewer if there's news for you |
| `plans` | see the rivals' schedules |
| `hint` | see what a rival would do in your place, short of complaining |
| `look`, `help`, `quit` | see the board again, read the rules, or go home |

The board shows each line from the front, with whoever is at the window in brackets, and then
each paper's fee, needs and expiry date. Under it is a forecast for each relative, which says `BUT`
if they're heading for a refusal. This plays the first hour:

    printf 'gran address\nuncle photo\nkid recipe\nwait\n' | tmp/main --seed 3

A game usually takes two to four office days. The hints alone win about one game in four, and
with well-aimed complaints, about one in three.

## What's proved

- Each relative stands in at most one line.
- A new number goes to the back, and nobody is at a window while an earlier number is in that line.
- A clerk only approves an application if every paper that it needs is valid in the hour when it's
  called. A visit only ends in a stamp if it was approved, and no move can swap the paper meanwhile.
- Each rival has a plan whenever the clerks call numbers. It only pays for a paper if that plan
  uses the paper, and every use from the stamp on comes before its expiry. The permit is exempt,
  since it ends the game. This is checked at each payment, and the proof is that none skips it.
- A call only costs a family the listed fee of its own approved application, and nobody goes into debt.
- A move that's refused changes nothing, and typed orders can only name your own relatives.

## What's only tested

- That a rival's plan is fresh when it pays, and comes true to the hour if nobody else turns up.
- That rivals only choose legal moves, with their own relatives. An illegal one would stop the
  program.
- That clerks keep their pace and their lunch hours, that somebody opens in the end, and that you
  can win.
- All that's printed. An auditor also checks the news of whole games against the rules above.
