# Please Take a Number

This is a worker placement game for the terminal, set in a permit office. You and two computer
families each want to open a lemonade stand, and the first to get the permit wins. It takes eight
other papers, which all expire. You send your three relatives to hold places at five windows, and
time it so that each is called with valid papers. The rivals plan ahead, and put slow complaints in
front of you.

## Your first game

Run `stet build`, and then `tmp/main` to play. Each game has a number, and `tmp/main --seed 3`
replays game 3. In each hour you give as many orders as you like, and then type `wait`.

This example sends all three relatives for papers, and waits an hour. `tail` skips the welcome.

```console
$ printf 'gran address\nuncle photo\nkid recipe\nwait\n' | tmp/main --seed 3 | tail -n +36
GRAN holds #4 at Records: called Mon 11:00, address stamped Mon 13:00.
UNCLE holds #5 at Photos: called Mon 9:00, photo stamped Mon 10:00.
KID holds #6 at Health: called Mon 9:00, recipe stamped Mon 11:00.
Mon 9:00   Bea Crabb takes a number at Photos, for photo.
Mon 9:00   Zed Crabb takes a number at Health, for recipe.
Mon 9:00   Otto Crabb takes a number at Records, for address.
Mon 9:00   Viv Pruitt takes a number at Health, for recipe.
Mon 9:00   Hal Pruitt takes a number at Records, for address.
Mon 9:00   UNCLE pays Mr. Flash $2 for photo.
Mon 9:00   KID pays Dr. Pith $2 for recipe.
Mon 10:00  UNCLE gets a stamp: [PASSPORT PHOTO * expires Mon 16:00]

=== Mon 10:00 =================================================================
PHOTOS   Mr. Flash, 1h each, lunch 12-13       next opening Mon 11:00
  < #7 Bea Crabb: photo
RECORDS  Mrs. Dewey, 2h each, lunch 13-14      next opening Tue 10:00
  < [#3 stranger] < #4 GRAN: address < #9 Otto Crabb: address
  < #11 Hal Pruitt: address
HEALTH   Dr. Pith, 2h each, lunch 11-13        next opening Tue 9:00
  < [#6 KID: recipe] < #8 Zed Crabb: recipe < #10 Viv Pruitt: recipe
ZONING   Mr. Sloe, 3h each, lunch 12-13        next opening Mon 16:00
  < [#1 stranger] < #2 stranger
PERMITS  Ms. Finch, 1h each, lunch 13-15       next opening Mon 10:00

PAPER     AT       FEE  LASTS  NEEDS            YOURS EXPIRES
photo     Photos   $2   6h                      Mon 16:00 (6h)
address   Records  $2   12h                     -
recipe    Health   $2   10h                     -
id        Photos   $3   14h    photo address    -
sidewalk  Zoning   $4   12h    address          -
tax       Records  $2   8h     id               -
sign      Permits  $3   6h     id sidewalk      -
lemons    Health   $3   5h     id recipe        -
permit    Permits  $5          tax sign lemons  -
Crabbs   $22  no valid papers
Pruitts  $22  no valid papers

You have $18 and 2 complaint forms.
  GRAN  holds #4 at Records: called Mon 11:00, address stamped Mon 13:00
  UNCLE is free
  KID   is at the Health window: recipe stamped Mon 11:00
```

The answers and the news come first, and then the board. It shows each line from the front, with
whoever is at the window in brackets. You can take a number with no papers at all, but when it's
called you need the fee and a valid copy of everything under NEEDS.

At the bottom is a forecast for each relative, which says `BUT` if they're heading for a refusal.
It's no promise: a rival who leaves a line can get you called early, and refused if your papers
aren't ready.

A game usually takes two to four office days. If you're lost, type `hint`. The hints alone win about
one game in four.

## Commands

| Type | To |
|-|-|
| `gran address` | take a number for a paper, or change the paper on one that's held in that line |
| `leave gran` | give up a place |
| `complain gran` | make the visit that she's waiting for 2 hours longer |
| `complain gran zoning` | take a number just to complain, if she's in no line |
| `wait`, or an empty line | let an hour pass |
| `wait 4` | let 4 hours pass, or fewer if there's news for you |
| `errands gran photo id` | replace her list of errands |
| `errands gran`, `errands gran none` | repeat the list, or empty it |
| `schedule` | see what your numbers and lists will do |
| `plans` | see the rivals' plans |
| `hint` | see what a rival would do in your place, short of complaining |
| `look`, `help`, `quit` | see the board again, read the rules, or go home |

A complaint holds up whoever is behind it. Each family has two complaint forms for the game, and may
use one a day.

## Errand lists

A list of up to 12 errands gives a relative's orders for you. If you type these three and then only
wait, you win game 28:

    errands gran photo id tax permit
    errands uncle address sidewalk sign
    errands kid recipe lemons

**Starting an errand.** In each hour of a wait, Gran, Uncle and Kid are considered once, in turn.
One who's in no line starts their first errand, unless that would add `BUT` to one of your
forecasts. An errand with a time, as in `photo at tue 10`, waits for the next such hour instead,
counting this one, and then starts whatever the forecast. Once it starts, it's off the list for
good.

**Complaints.** An errand can also be a complaint, as in `errands kid recipe complain photos
lemons`. It takes a number of its own, and no forecast holds it back. If you've already complained
today, it waits for the morning, and so does the rest of its list.

**Getting stuck.** `schedule` shows the coming applications, who's `STUCK` at an errand that would
never start for want of a paper or a form, and when you would open. It assumes that you give no more
orders, that nobody else moves or arrives, and that strangers and rivals get full visits. It ignores
the game's end. The answer to each accepted order or new list ends with the same `STUCK` lines.
`wait 4` stops when somebody becomes stuck, but goes on past the stamp of a relative who has errands
left and isn't stuck.

**Changing a list.** Type it again, without commas. An errand with the same paper or complaint
window, weekday and hour as one on the old list keeps that time, even if it has passed. So you can't
move an errand to the same hour of next week just by retyping it, or have it on one list for both
weeks. To move it, take it off first, as with `errands gran none`.

## What's proved

The compiler proves these rules for every game.

- **Lines.** Each relative stands in at most one line. A new number goes to the back, and a free
  clerk who isn't at lunch calls the first number, and no other. A place is only lost by leaving, or
  when its visit is over.
- **Papers.** Your application is approved exactly when you have the fee and valid papers as it's
  called. Each approved visit ends with a stamp for that paper, and there are no other stamps.
- **Money.** A family's money only changes by the fees of its approved applications, and by the
  morning's allowance. Nobody goes into debt.
- **A rival's plan.** A rival only pays for a paper if its current plan includes the visit, has a
  use for the paper, and doesn't show it expiring before a use. The permit is exempt. This is
  checked at each payment, and the proof is that none skips the check. The plan is made afresh after
  the hour's last move, so it may not be the one that `plans` showed you, and a later plan may still
  waste the paper.
- **Fair play.** Each rival gets one turn an hour, and each family only moves its own relatives. The
  office allows just the legal moves, and those are the same for all, including the limits on
  complaints.
- **Complaints.** A number that's taken just to complain gets an ordinary visit plus the complaint's
  hours, and costs nothing unless you then ask for a paper on it. Of the orders that you type, only
  one like `complain gran` adds a complaint to a number that's already held.
- **Typing a list.** A new list holds just the errands that were read from your line, with their
  times as described above. It makes no move and changes no other list, and typed orders leave lists
  alone.
- **Following a list.** The only orders in a wait are those that your lists pick. They pick in turn,
  and each only picks its first errand, for a relative who's in no line, and never early. Nothing
  else holds back a paper that has a time, and only the limits on complaints hold back a complaint.
  An errand leaves its list exactly when it's picked.
- **Asking is free.** `schedule` and `errands gran` change nothing. Nor does a mistyped line, or an
  order that's refused.
- **The end.** No hour passes and no order is taken once somebody has the permit. Until then, `quit`
  is the only command that ends the game.

## What's only tested

The proofs take the tables of papers, windows and relatives as given, along with the calendar, the
allowance, the number of forms and the length of a complaint. Tests check those, and these:

- Each command is read and carried out as described above, and every order that you type or a list
  picks gets to the office in its turn. The end of input stops the program.
- Plans, forecasts and `schedule` come true to the hour while their assumptions hold, and you're
  told who's stuck.
- A paper with no time is picked when it should be, and a game with lists goes exactly as if you had
  typed their orders.
- A hint leads to the same lines as a rival's moves would, and never gives up a place just to take
  it again for the same paper.
- Rivals complain when they should, and only choose legal moves. An illegal one would stop the
  program.
- Somebody opens in the end, even if you only wait, and you can win.
- Lunch lengthens a visit, strangers join lines, and a long wait stops, each when it should.
- The right text is printed. The example above and the games in test/transcripts are replayed to the
  letter.
- The program doesn't panic.

Run `stet prove` for the proofs, and `stet test --scripts` for the tests. Read AGENTS.md before you
change the code.
