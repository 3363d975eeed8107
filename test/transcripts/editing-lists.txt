Game 3 of PLEASE TAKE A NUMBER

You are the Lemmons. You, the Crabbs and the Pruitts all want the same corner
for a lemonade stand, and the first family to get the permit has it. The
permit takes other papers, which take other papers, and all of them expire.

Type "gran address" to put Gran in line, and Enter alone to let an hour pass.
There's also "help", and "hint".

=== Mon 9:00 ==================================================================
PHOTOS   Mr. Flash, 1h each, lunch 12-13       next opening Mon 9:00
RECORDS  Mrs. Dewey, 2h each, lunch 13-14      next opening Mon 11:00
  < #3 stranger
HEALTH   Dr. Pith, 2h each, lunch 11-13        next opening Mon 9:00
ZONING   Mr. Sloe, 3h each, lunch 12-13        next opening Mon 16:00
  < #1 stranger < #2 stranger
PERMITS  Ms. Finch, 1h each, lunch 13-15       next opening Mon 9:00

PAPER     AT       FEE  LASTS  NEEDS            YOURS EXPIRES
photo     Photos   $2   6h                      -
address   Records  $2   12h                     -
recipe    Health   $2   10h                     -
id        Photos   $3   14h    photo address    -
sidewalk  Zoning   $4   12h    address          -
tax       Records  $2   8h     id               -
sign      Permits  $3   6h     id sidewalk      -
lemons    Health   $3   5h     id recipe        -
permit    Permits  $5          tax sign lemons  -
Crabbs   $22  no valid papers
Pruitts  $22  no valid papers

You have $22 and 2 complaint forms.
  GRAN  is free
  UNCLE is free
  KID   is free
> schedule
You wouldn't open.
> errands gran
GRAN's errands: none.
> ERRANDS Gran photo id at tue 10 tax
GRAN's errands: photo, id at Tue 10:00, tax.
GRAN is STUCK at tax.
> errands gran photo at mon 17
Give an office hour, as in: at tue 10
> errands gran photo at tue
Give an office hour, as in: at tue 10
> errands gran photo visa
There's no such paper. The board lists them under PAPER.
> errands bea photo
Your relatives are gran, uncle and kid.
> errands gran photo photo photo photo photo photo photo photo photo photo photo photo photo
A list holds at most 12 errands.
> errands gran
GRAN's errands: photo, id at Tue 10:00, tax.
> errands kid photo photo photo photo photo photo photo photo photo photo photo photo
KID's errands: photo, photo, photo, photo, photo, photo, photo, photo, photo, photo, photo, photo.
GRAN is STUCK at tax.
> errands kid none
KID's errands: none.
GRAN is STUCK at tax.
> errands gran none
GRAN's errands: none.
> wait 2
Mon 9:00   Zed Crabb takes a number at Health, for recipe.
Mon 9:00   Bea Crabb takes a number at Photos, for photo.
Mon 9:00   Otto Crabb takes a number at Records, for address.
Mon 9:00   Ada Pruitt takes a number at Photos, for photo.
Mon 9:00   Viv Pruitt takes a number at Health, for recipe.
Mon 9:00   Hal Pruitt takes a number at Records, for address.
Mon 10:00  Bea Crabb gets a stamp: [PASSPORT PHOTO * expires Mon 16:00]
Mon 11:00  Ada Pruitt gets a stamp: [PASSPORT PHOTO * expires Tue 9:00]
Mon 11:00  Zed Crabb gets a stamp: [RECIPE DISCLOSURE * expires Tue 13:00]

=== Mon 11:00 =================================================================
PHOTOS   Mr. Flash, 1h each, lunch 12-13       next opening Mon 11:00
RECORDS  Mrs. Dewey, 2h each, lunch 13-14      next opening Mon 16:00
  < #6 Otto Crabb: address < #9 Hal Pruitt: address
HEALTH   Dr. Pith, 2h each, AT LUNCH 11-13     next opening Mon 15:00
  < #8 Viv Pruitt: recipe
ZONING   Mr. Sloe, 3h each, lunch 12-13        next opening Mon 16:00
  < [#1 stranger] < #2 stranger
PERMITS  Ms. Finch, 1h each, lunch 13-15       next opening Mon 11:00

PAPER     AT       FEE  LASTS  NEEDS            YOURS EXPIRES
photo     Photos   $2   6h                      -
address   Records  $2   12h                     -
recipe    Health   $2   10h                     -
id        Photos   $3   14h    photo address    -
sidewalk  Zoning   $4   12h    address          -
tax       Records  $2   8h     id               -
sign      Permits  $3   6h     id sidewalk      -
lemons    Health   $3   5h     id recipe        -
permit    Permits  $5          tax sign lemons  -
Crabbs   $18  photo (5h) recipe (10h)
Pruitts  $20  photo (6h)

You have $22 and 2 complaint forms.
  GRAN  is free
  UNCLE is free
  KID   is free
> errands uncle recipe at mon 10:00 photo at mon 11
UNCLE's errands: recipe at Mon 10:00 wk2, photo at Mon 11:00.
> schedule
THE LEMMONS  PAPER   JOINS          CALLED         STAMPED        EXPIRES
UNCLE        recipe  Mon 10:00 wk2  Mon 10:00 wk2  Mon 14:00 wk2  Tue 16:00 wk2
UNCLE        photo   Mon 14:00 wk2  Mon 14:00 wk2  Mon 15:00 wk2  Tue 13:00 wk2
You wouldn't open.
> look
=== Mon 11:00 =================================================================
PHOTOS   Mr. Flash, 1h each, lunch 12-13       next opening Mon 11:00
RECORDS  Mrs. Dewey, 2h each, lunch 13-14      next opening Mon 16:00
  < #6 Otto Crabb: address < #9 Hal Pruitt: address
HEALTH   Dr. Pith, 2h each, AT LUNCH 11-13     next opening Mon 15:00
  < #8 Viv Pruitt: recipe
ZONING   Mr. Sloe, 3h each, lunch 12-13        next opening Mon 16:00
  < [#1 stranger] < #2 stranger
PERMITS  Ms. Finch, 1h each, lunch 13-15       next opening Mon 11:00

PAPER     AT       FEE  LASTS  NEEDS            YOURS EXPIRES
photo     Photos   $2   6h                      -
address   Records  $2   12h                     -
recipe    Health   $2   10h                     -
id        Photos   $3   14h    photo address    -
sidewalk  Zoning   $4   12h    address          -
tax       Records  $2   8h     id               -
sign      Permits  $3   6h     id sidewalk      -
lemons    Health   $3   5h     id recipe        -
permit    Permits  $5          tax sign lemons  -
Crabbs   $18  photo (5h) recipe (10h)
Pruitts  $20  photo (6h)

You have $22 and 2 complaint forms.
  GRAN  is free
  UNCLE is free
        then recipe at Mon 10:00 wk2, photo at Mon 11:00
  KID   is free
