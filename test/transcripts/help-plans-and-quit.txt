Game 3 of PLEASE TAKE A NUMBER

You are the Lemmons. You, the Crabbs and the Pruitts all want the same corner
for a lemonade stand, and the first family to get the permit has it. The
permit takes other papers, which take other papers, and all of them expire.

Type "gran address" to put Gran in line, and Enter alone to let an hour pass.
There's also "help", and "hint".

=== Mon 9:00 ==================================================================
PHOTOS   Mr. Flash, 1h each, lunch 12-13       next opening Mon 9:00
RECORDS  Mrs. Dewey, 2h each, lunch 13-14      next opening Mon 11:00
  < #3 stranger
HEALTH   Dr. Pith, 2h each, lunch 11-13        next opening Mon 9:00
ZONING   Mr. Sloe, 3h each, lunch 12-13        next opening Mon 16:00
  < #1 stranger < #2 stranger
PERMITS  Ms. Finch, 1h each, lunch 13-15       next opening Mon 9:00

PAPER     AT       FEE  LASTS  NEEDS            YOURS EXPIRES
photo     Photos   $2   6h                      -
address   Records  $2   12h                     -
recipe    Health   $2   10h                     -
id        Photos   $3   14h    photo address    -
sidewalk  Zoning   $4   12h    address          -
tax       Records  $2   8h     id               -
sign      Permits  $3   6h     id sidewalk      -
lemons    Health   $3   5h     id recipe        -
permit    Permits  $5          tax sign lemons  -
Crabbs   $22  no valid papers
Pruitts  $22  no valid papers

You have $22 and 2 complaint forms.
  GRAN  is free
  UNCLE is free
  KID   is free
> help
Give as many orders as you like, and then wait. WHO is gran, uncle or kid.
  WHO PAPER            take a number for that paper, as in "gran address". One
                       who's already in that line just asks for the new paper
  leave WHO            give up a place in line
  complain WHO         make that visit 2h longer, to hold up whoever is behind
  complain WHO WINDOW  take a number just to complain
  errands WHO LIST     replace that relative's list of up to 12 errands, as in
                       "errands gran photo id at tue 10 tax". An errand is a
                       paper, or "complain WINDOW", with or without a time
  errands WHO          repeat the list, or with "none" after it, empty it
  wait, or just Enter  let an hour pass
  wait N               let N hours pass, or fewer if there's news for you
  schedule             see what your numbers and lists will do if nobody else
                       moves, and who's STUCK at an errand that never starts
  plans                peek at the rivals' schedules
  hint                 ask what a rival would do in your place
  look, help, quit

You can take a number with no papers at all. But when it's called, you need
the fee and a valid copy of everything under NEEDS. You keep what you show.
A rival who leaves a line can get you called early, and refused if your papers
aren't ready.
As your turn ends, a relative who's in no line starts their next errand: when
its time has come, or if it has none, once that adds no BUT to your forecasts.
A complaint uses up a form, and you may make only one a day. One on a list
takes a number of its own, at its time or straight away. If you've complained
today it waits for the morning, and with no form left it's STUCK.
The office is open 9:00 to 17:00. Overnight, lines stay and papers don't age,
and each morning brings $5. The families take turns to move first in an hour.
> Send GRAN photo
GRAN holds #4 at Photos: called Mon 9:00, photo stamped Mon 10:00.
> wait 0
Say how many whole hours to wait, as in: wait 3
> wait soon
Say how many whole hours to wait, as in: wait 3
> leave bea
Your relatives are gran, uncle and kid.
> gran visa
There's no such paper. The board lists them under PAPER.
> complain kid mayor
The windows are photos, records, health, zoning and permits.
> wait
Mon 9:00   Zed Crabb takes a number at Health, for recipe.
Mon 9:00   Bea Crabb takes a number at Photos, for photo.
Mon 9:00   Otto Crabb takes a number at Records, for address.
Mon 9:00   Ada Pruitt takes a number at Photos, for photo.
Mon 9:00   Viv Pruitt takes a number at Health, for recipe.
Mon 9:00   Hal Pruitt takes a number at Records, for address.
Mon 9:00   GRAN pays Mr. Flash $2 for photo.
Mon 10:00  GRAN gets a stamp: [PASSPORT PHOTO * expires Mon 16:00]

=== Mon 10:00 =================================================================
PHOTOS   Mr. Flash, 1h each, lunch 12-13       next opening Mon 13:00
  < #6 Bea Crabb: photo < #8 Ada Pruitt: photo
RECORDS  Mrs. Dewey, 2h each, lunch 13-14      next opening Mon 16:00
  < [#3 stranger] < #7 Otto Crabb: address < #10 Hal Pruitt: address
HEALTH   Dr. Pith, 2h each, lunch 11-13        next opening Mon 15:00
  < [#5 Zed Crabb: recipe] < #9 Viv Pruitt: recipe
ZONING   Mr. Sloe, 3h each, lunch 12-13        next opening Mon 16:00
  < [#1 stranger] < #2 stranger
PERMITS  Ms. Finch, 1h each, lunch 13-15       next opening Mon 10:00

PAPER     AT       FEE  LASTS  NEEDS            YOURS EXPIRES
photo     Photos   $2   6h                      Mon 16:00 (6h)
address   Records  $2   12h                     -
recipe    Health   $2   10h                     -
id        Photos   $3   14h    photo address    -
sidewalk  Zoning   $4   12h    address          -
tax       Records  $2   8h     id               -
sign      Permits  $3   6h     id sidewalk      -
lemons    Health   $3   5h     id recipe        -
permit    Permits  $5          tax sign lemons  -
Crabbs   $20  no valid papers
Pruitts  $22  no valid papers

You have $20 and 2 complaint forms.
  GRAN  is free
  UNCLE is free
  KID   is free
> plans
THE CRABBS  PAPER     JOINS      CALLED     STAMPED    EXPIRES
Bea Crabb   photo     in line    Mon 10:00  Mon 11:00  Tue 9:00
Otto Crabb  address   in line    Mon 11:00  Mon 13:00  Wed 9:00
Zed Crabb   id        Mon 11:00  Mon 13:00  Mon 14:00  Wed 12:00
Otto Crabb  lemons    Mon 15:00  Mon 15:00  Tue 9:00   Tue 14:00
Zed Crabb   tax       Mon 16:00  Mon 16:00  Tue 10:00  Wed 10:00
Bea Crabb   sidewalk  Mon 11:00  Mon 16:00  Tue 11:00  Wed 15:00
Zed Crabb   sign      Tue 11:00  Tue 11:00  Tue 12:00  Wed 10:00
Zed Crabb   permit    Tue 12:00  Tue 12:00  Tue 13:00

THE PRUITTS  PAPER     JOINS      CALLED     STAMPED    EXPIRES
Ada Pruitt   photo     in line    Mon 11:00  Mon 12:00  Tue 10:00
Viv Pruitt   recipe    in line    Mon 13:00  Mon 15:00  Wed 9:00
Hal Pruitt   address   in line    Mon 14:00  Mon 16:00  Wed 12:00
Hal Pruitt   sidewalk  Mon 16:00  Mon 16:00  Tue 11:00  Wed 15:00
Ada Pruitt   id        Mon 16:00  Mon 16:00  Tue 9:00   Wed 15:00
Viv Pruitt   lemons    Tue 9:00   Tue 9:00   Tue 11:00  Tue 16:00
Ada Pruitt   tax       Tue 9:00   Tue 9:00   Tue 11:00  Wed 11:00
Ada Pruitt   sign      Tue 11:00  Tue 11:00  Tue 12:00  Wed 10:00
Ada Pruitt   permit    Tue 12:00  Tue 12:00  Tue 13:00
> quit
You go home and drink the lemonade yourselves.
> look
