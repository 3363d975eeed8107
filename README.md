# Please Take a Number

A worker placement game in a permit office. You and two computer families each want to open a
lemonade stand, which takes a permit, which takes eight other papers, which all expire. Send your
three relatives to hold places at five windows, and time it so that each is called with valid
papers. The rivals schedule ahead, and put slow complaints in front of you. So can you.

## Playing

    stet build
    tmp/main             # a new game
    tmp/main --seed 3    # the same strangers as in game 3

It reads and prints whole lines. Give any number of orders, and then let time pass.

| Type | To |
|-|-|
| `gran address` | take a number for a paper. The relatives are `gran`, `uncle` and `kid`. One who's already waiting in that line keeps the place, and asks for the new paper |
| `leave gran` | give up a place |
| `complain gran` | make that relative's visit 2 hours longer |
| `complain gran zoning` | take a number just to complain. It's refused if that relative is already in a line, even that one |
| `errands gran photo id at tue 10 tax` | replace that relative's list of up to 12 errands |
| `errands kid recipe complain zoning at tue 10 lemons` | the same, with a complaint as one of the errands |
| `errands gran`, `errands gran none` | repeat the list, or empty it |
| `schedule` | see what your numbers and lists will do |
| `wait` or an empty line | let an hour pass |
| `wait 4` | let 4 hours pass, or fewer if there's news for you |
| `plans` | see the rivals' schedules |
| `hint` | see what a rival would do in your place, short of complaining |
| `look`, `help`, `quit` | see the board again, read the rules, or go home |

The board shows each line from the front, with whoever is at the window in brackets, and then
each paper's fee, needs and expiry date. Under it is a forecast for each relative, which says `BUT`
if they're heading for a refusal. It's no promise: a rival who leaves a line can get you called
early, and refused if your papers aren't ready. This plays the first hour:

    printf 'gran address\nuncle photo\nkid recipe\nwait\n' | tmp/main --seed 3

A hint sees a complaint through, as a rival does, so it never gives up a number that has one on it.

A game usually takes two to four office days. The hints alone win about one game in four, and
with well-aimed complaints, about one in three.

### Errand lists

As your turn ends, in each hour of a wait, Gran, Uncle and Kid are each considered once, in that
order. One who's in no line takes a number for their first errand, so long as that adds `BUT` to
none of your forecasts. An errand with a time, such as `at tue 10` or `at tue 10:00`, waits for the
next such hour instead, counting this one, and then starts whatever the forecast. An errand that has
started is off the list for good, even if it's refused or you give up the place.

To change a list, type it again, without commas. An errand with the same paper or complaint window,
weekday and hour as any on the list that it replaces gets that errand's time, even if it has passed.
So you can't move an errand to the same hour of next week just by retyping it, or have it on one list
for both weeks. To move it, take it off first, as with `errands gran none`. Every other time means
the next such hour, even for an errand that has already started, or that was on another relative's
list.

`schedule` shows each application that's still to be called, who's `STUCK` at an errand that would
never start, and when you would open. It assumes that you give no more orders, that nobody else
moves or arrives, and that strangers and rivals get full visits, and it ignores the game's end.

The answer to every accepted order ends with the `STUCK` lines that `schedule` would then print, even
those you've seen before. An order is a paper, `leave`, `complain` or a new list, even `none`.

The board shows each list under its relative. `wait N` goes on past the stamp of a relative who has
errands left and isn't stuck, and stops when somebody becomes stuck. These lists win game 28:

    errands gran photo id tax permit
    errands uncle address sidewalk sign
    errands kid recipe lemons

### Complaints on a list

`complain WINDOW` is an errand too, with or without a time, and counts as one of the twelve. When
it's first on the list and the relative is in no line, they take a number just to complain: once its
time has come, or straight away if it has none. It's never added to a number that they already hold.
It holds up that line for an ordinary visit plus 2 hours, and costs no money.

Like a typed complaint, it takes one of your two forms, and you may make only one a day. If you've
already complained today, it waits for the morning, and the rest of its list waits behind it. If
there will be no form left for it, the relative is `STUCK` at it until you replace the list.

The news reports it. `wait N` doesn't stop for that, but does when the relative is free again. It has
no row in `schedule`, which allows for the time that it takes. The lists above lose game 21, and win
it with this one for Kid:

    errands kid recipe complain photos lemons

## What's proved

- **One line each.** Each relative stands in at most one line.
- **Strict order.** A new number goes to the back, and a free clerk who isn't at lunch calls the
  first number in the line, and no other. A place is only lost by leaving, or when its visit is
  over. A move leaves everybody else's ticket alone.
- **Valid papers.** Your application is approved exactly when you have the fee, and every paper that
  it needs is valid in the hour when it's called. A rival's also has to suit its plan. Each approved
  visit ends with a stamp for that paper, and there are no other stamps.
- **Money.** It only changes by the listed fees of a family's own approved applications, and by the
  morning's allowance. Nobody goes into debt.
- **A rival's plan.** A rival only pays for a paper if its plan includes the visit, has a use for the
  paper, and doesn't show it expiring before a use. The permit is exempt, since it ends the game.
  This is checked at each payment, and the proof is that none skips the check. The plan is made
  afresh after the hour's last move, and counts on no more moves in that hour. So it may not be the
  one that `plans` showed you, and a later plan may still waste the paper.
- **The same rules for all.** Each rival gets one turn an hour, in its place in the order, and only
  moves its own relatives, just as your typed orders only move yours. What's legal is the same for
  each family. The office allows every legal move, and one that it refuses changes nothing. Each
  complaint takes one of its family's forms, and a family can make only one a day.
- **Errand lists.** The only orders given for you in a wait are those that your lists pick for that
  hour. A list only picks its first errand, only when its relative is in no line, and never before
  the errand's time. It always picks a paper whose time has come, once that relative is free. The
  lists pick in the order Gran, Uncle, Kid, and an errand leaves its list exactly when it's picked.
  Typed orders leave lists alone, and typing a list makes no move.
- **Typing a list.** A new list holds just the errands that were read from your line, with their
  weekdays and hours, and no other list changes. Retyping an errand unchanged never changes its
  time, and every other time is the next such hour.
- **Complaints on a list.** One that's first on a list is picked exactly when its relative is in no
  line, it isn't early, and the family still has a form that it may use that day. A number that's
  taken just to complain gets an ordinary visit plus the complaint's hours and costs nothing, unless
  you then ask for a paper on it.
- **Typed complaints.** `complain WHO` is the only order you can type that adds a complaint to a
  number that's already held. `complain WHO WINDOW` never does.
- **Asking is free.** `schedule` and `errands gran` change nothing. Nor does a line that's refused
  for its wording, or an order that's refused.
- **The end.** No hour passes and no order is taken once somebody has the permit, and only that or
  `quit` ends a session. The end of input stops the program too, which is only tested.

The proofs say which errands the lists pick, and what the office does with an order. That every
order you type or a list picks gets to the office, and in that order, is only tested. So is reading
a typed list, and handing it on with the right relative and the present hour.

The proofs take the tables of papers, windows and relatives as given, along with the calendar, the
allowance, the number of forms and the length of a complaint. Tests check those. No proof says that
the program never panics, or that a plan is any good.

The claims on `Office.play` say what a move does, and those on `Office.pass_hour` what an hour does,
in the terms of src/clerks.stet. Those in src/game.stet and src/main.stet say that no other code
makes a move, calls or drops a number, takes a fee or gives a stamp, except on a copy of the office,
as the hints, the lists and `schedule` do.

## What's only tested

- That a plan comes true to the hour if nobody else turns up, and your relatives' forecasts if
  nobody moves.
- That `schedule` comes true to the hour while its assumptions hold, and is right about who's stuck.
- That the answer to each accepted order and each wait says who's stuck, while the game goes on.
- That a hint leads to the same lines as a rival's orders would, and never gives up a place just to
  take it again for the same paper.
- When a list picks a paper that has no time, and that a game with lists goes exactly as if you had
  typed their orders.
- That rivals only choose legal moves. That's also checked at each move, and an illegal one would
  stop the program.
- When each rival complains, and which complaint it picks.
- That somebody opens in the end, even if you only wait, and that you can win.
- That a visit's length comes out right around lunch, when strangers join a line, and what stops a
  `wait N`.
- That a command means what the table above says.
- What's printed. An auditor also checks the news of whole games against the rules above, and the
  games in test/transcripts are replayed to the letter.
