Game 3 of PLEASE TAKE A NUMBER

You are the Lemmons. You, the Crabbs and the Pruitts all want the same corner
for a lemonade stand, and the first family to get the permit has it. The
permit takes other papers, which take other papers, and all of them expire.

Type "gran address" to put Gran in line, and Enter alone to let an hour pass.
There's also "help", and "hint".

=== Mon 9:00 ==================================================================
PHOTOS   Mr. Flash, 1h each, lunch 12-13       next opening Mon 9:00
RECORDS  Mrs. Dewey, 2h each, lunch 13-14      next opening Mon 11:00
  < #3 stranger
HEALTH   Dr. Pith, 2h each, lunch 11-13        next opening Mon 9:00
ZONING   Mr. Sloe, 3h each, lunch 12-13        next opening Mon 16:00
  < #1 stranger < #2 stranger
PERMITS  Ms. Finch, 1h each, lunch 13-15       next opening Mon 9:00

PAPER     AT       FEE  LASTS  NEEDS            YOURS EXPIRES
photo     Photos   $2   6h                      -
address   Records  $2   12h                     -
recipe    Health   $2   10h                     -
id        Photos   $3   14h    photo address    -
sidewalk  Zoning   $4   12h    address          -
tax       Records  $2   8h     id               -
sign      Permits  $3   6h     id sidewalk      -
lemons    Health   $3   5h     id recipe        -
permit    Permits  $5          tax sign lemons  -
Crabbs   $22  no valid papers
Pruitts  $22  no valid papers

You have $22 and 2 complaint forms.
  GRAN  is free
  UNCLE is free
  KID   is free
> gran address
GRAN holds #4 at Records: called Mon 11:00, address stamped Mon 13:00.
> errands gran photo at mon 10 complain zoning at mon 9
GRAN's errands: photo at Mon 10:00, complain zoning at Mon 9:00.
> wait
Mon 9:00   Zed Crabb takes a number at Health, for recipe.
Mon 9:00   Otto Crabb takes a number at Records, for address.
Mon 9:00   Bea Crabb has a COMPLAINT for Health, about the complaint form.
Mon 9:00   Hal Pruitt takes a number at Records, for address.
Mon 9:00   Viv Pruitt takes a number at Health, for recipe.
Mon 9:00   Zed Crabb checks the family's schedule, and won't pay for recipe.
Mon 10:00  Bea Crabb stays in line, and will ask for recipe.
Mon 10:00  Zed Crabb takes a number at Photos, for photo.
Mon 10:00  Ada Pruitt has a COMPLAINT for Health, about the wait.

=== Mon 10:00 =================================================================
PHOTOS   Mr. Flash, 1h each, lunch 12-13       next opening Mon 11:00
  < #10 Zed Crabb: photo
RECORDS  Mrs. Dewey, 2h each, lunch 13-14      next opening Tue 10:00
  < [#3 stranger] < #4 GRAN: address < #6 Otto Crabb: address
  < #8 Hal Pruitt: address
HEALTH   Dr. Pith, 2h each, lunch 11-13        next opening Tue 16:00
  < #7 Bea Crabb: recipe +COMPLAINT < #9 Viv Pruitt: recipe
  < #11 Ada Pruitt +COMPLAINT
ZONING   Mr. Sloe, 3h each, lunch 12-13        next opening Mon 16:00
  < [#1 stranger] < #2 stranger
PERMITS  Ms. Finch, 1h each, lunch 13-15       next opening Mon 10:00

PAPER     AT       FEE  LASTS  NEEDS            YOURS EXPIRES
photo     Photos   $2   6h                      -
address   Records  $2   12h                     -
recipe    Health   $2   10h                     -
id        Photos   $3   14h    photo address    -
sidewalk  Zoning   $4   12h    address          -
tax       Records  $2   8h     id               -
sign      Permits  $3   6h     id sidewalk      -
lemons    Health   $3   5h     id recipe        -
permit    Permits  $5          tax sign lemons  -
Crabbs   $22  no valid papers
Pruitts  $22  no valid papers

You have $22 and 2 complaint forms.
  GRAN  holds #4 at Records: called Mon 11:00, address stamped Mon 13:00
        then photo at Mon 10:00, complain zoning at Mon 9:00
  UNCLE is free
  KID   is free
> wait
Mon 11:00  Zed Crabb gets a stamp: [PASSPORT PHOTO * expires Tue 9:00]
Mon 11:00  Viv Pruitt gives up a place at Health.
Mon 11:00  Ada Pruitt stays in line, and will ask for recipe.

=== Mon 11:00 =================================================================
PHOTOS   Mr. Flash, 1h each, lunch 12-13       next opening Mon 11:00
RECORDS  Mrs. Dewey, 2h each, lunch 13-14      next opening Tue 10:00
  < #4 GRAN: address < #6 Otto Crabb: address < #8 Hal Pruitt: address
HEALTH   Dr. Pith, 2h each, AT LUNCH 11-13     next opening Tue 14:00
  < [#7 Bea Crabb: recipe +COMPLAINT] < #11 Ada Pruitt: recipe +COMPLAINT
ZONING   Mr. Sloe, 3h each, lunch 12-13        next opening Mon 16:00
  < [#1 stranger] < #2 stranger
PERMITS  Ms. Finch, 1h each, lunch 13-15       next opening Mon 11:00

PAPER     AT       FEE  LASTS  NEEDS            YOURS EXPIRES
photo     Photos   $2   6h                      -
address   Records  $2   12h                     -
recipe    Health   $2   10h                     -
id        Photos   $3   14h    photo address    -
sidewalk  Zoning   $4   12h    address          -
tax       Records  $2   8h     id               -
sign      Permits  $3   6h     id sidewalk      -
lemons    Health   $3   5h     id recipe        -
permit    Permits  $5          tax sign lemons  -
Crabbs   $18  photo (6h)
Pruitts  $22  no valid papers

You have $22 and 2 complaint forms.
  GRAN  holds #4 at Records: called Mon 11:00, address stamped Mon 13:00
        then photo at Mon 10:00, complain zoning at Mon 9:00
  UNCLE is free
  KID   is free
> errands gran visa
There's no such paper. The board lists them under PAPER.
> errands uncle photo at mon 10
UNCLE's errands: photo at Mon 10:00 wk2.
> errands gran complain zoning at mon 9:00 PHOTO at Mon 10 photo at mon 10
GRAN's errands: complain zoning at Mon 9:00, photo at Mon 10:00, photo at Mon 10:00.
> errands gran recipe at mon 10 photo at mon 9 complain health at mon 9 photo at mon 10 photo
GRAN's errands: recipe at Mon 10:00 wk2, photo at Mon 9:00 wk2, complain health at Mon 9:00 wk2, photo at Mon 10:00, photo.
> errands gran none
GRAN's errands: none.
> errands gran photo at mon 10
GRAN's errands: photo at Mon 10:00 wk2.
