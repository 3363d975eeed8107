Game 5 of PLEASE TAKE A NUMBER

You are the Lemmons. You, the Crabbs and the Pruitts all want the same corner
for a lemonade stand, and the first family to get the permit has it. The
permit takes other papers, which take other papers, and all of them expire.

Type "gran address" to put Gran in line, and Enter alone to let an hour pass.
There's also "help", and "hint".

=== Mon 9:00 ==================================================================
PHOTOS   Mr. Flash, 1h each, lunch 12-13       next opening Mon 9:00
RECORDS  Mrs. Dewey, 2h each, lunch 13-14      next opening Mon 11:00
  < #1 stranger
HEALTH   Dr. Pith, 2h each, lunch 11-13        next opening Mon 9:00
ZONING   Mr. Sloe, 3h each, lunch 12-13        next opening Mon 16:00
  < #2 stranger < #3 stranger
PERMITS  Ms. Finch, 1h each, lunch 13-15       next opening Mon 9:00

PAPER     AT       FEE  LASTS  NEEDS            YOURS EXPIRES
photo     Photos   $2   6h                      -
address   Records  $2   12h                     -
recipe    Health   $2   10h                     -
id        Photos   $3   14h    photo address    -
sidewalk  Zoning   $4   12h    address          -
tax       Records  $2   8h     id               -
sign      Permits  $3   6h     id sidewalk      -
lemons    Health   $3   5h     id recipe        -
permit    Permits  $5          tax sign lemons  -
Crabbs   $22  no valid papers
Pruitts  $22  no valid papers

You have $22 and 2 complaint forms.
  GRAN  is free
  UNCLE is free
  KID   is free
> errands gran complain records
GRAN's errands: complain records.
> errands uncle address
UNCLE's errands: address.
> schedule
THE LEMMONS  PAPER    JOINS     CALLED     STAMPED    EXPIRES
UNCLE        address  Mon 9:00  Mon 16:00  Tue 10:00  Wed 14:00
You wouldn't open.
> wait
Mon 9:00   GRAN has a COMPLAINT for Records, about the wait.
Mon 9:00   UNCLE takes a number at Records, for address.
Mon 9:00   Otto Crabb takes a number at Records, for address.
Mon 9:00   Hal Pruitt takes a number at Records, for address.
Mon 10:00  Bea Crabb takes a number at Health, for recipe.
Mon 10:00  Ada Pruitt takes a number at Health, for recipe.
Mon 10:00  Viv Pruitt has a COMPLAINT for Health, about a hedge, in 1987.

=== Mon 10:00 =================================================================
PHOTOS   Mr. Flash, 1h each, lunch 12-13       next opening Mon 10:00
RECORDS  Mrs. Dewey, 2h each, lunch 13-14      next opening Tue 15:00
  < [#1 stranger] < #4 GRAN +COMPLAINT < #5 UNCLE: address
  < #6 Otto Crabb: address < #7 Hal Pruitt: address
HEALTH   Dr. Pith, 2h each, lunch 11-13        next opening Tue 14:00
  < #8 Bea Crabb: recipe < #9 Ada Pruitt: recipe < #10 Viv Pruitt +COMPLAINT
ZONING   Mr. Sloe, 3h each, lunch 12-13        next opening Mon 16:00
  < [#2 stranger] < #3 stranger
PERMITS  Ms. Finch, 1h each, lunch 13-15       next opening Mon 10:00

PAPER     AT       FEE  LASTS  NEEDS            YOURS EXPIRES
photo     Photos   $2   6h                      -
address   Records  $2   12h                     -
recipe    Health   $2   10h                     -
id        Photos   $3   14h    photo address    -
sidewalk  Zoning   $4   12h    address          -
tax       Records  $2   8h     id               -
sign      Permits  $3   6h     id sidewalk      -
lemons    Health   $3   5h     id recipe        -
permit    Permits  $5          tax sign lemons  -
Crabbs   $22  no valid papers
Pruitts  $22  no valid papers

You have $22 and 1 complaint form.
  GRAN  holds #4 at Records: called Mon 11:00, free Mon 16:00
  UNCLE holds #5 at Records: called Mon 16:00, address stamped Tue 10:00
  KID   is free
> leave gran
GRAN is free.
> errands gran
GRAN's errands: none.
> schedule
THE LEMMONS  PAPER    JOINS    CALLED     STAMPED    EXPIRES
UNCLE        address  in line  Mon 11:00  Mon 13:00  Wed 9:00
You wouldn't open.
> look
=== Mon 10:00 =================================================================
PHOTOS   Mr. Flash, 1h each, lunch 12-13       next opening Mon 10:00
RECORDS  Mrs. Dewey, 2h each, lunch 13-14      next opening Tue 10:00
  < [#1 stranger] < #5 UNCLE: address < #6 Otto Crabb: address
  < #7 Hal Pruitt: address
HEALTH   Dr. Pith, 2h each, lunch 11-13        next opening Tue 14:00
  < #8 Bea Crabb: recipe < #9 Ada Pruitt: recipe < #10 Viv Pruitt +COMPLAINT
ZONING   Mr. Sloe, 3h each, lunch 12-13        next opening Mon 16:00
  < [#2 stranger] < #3 stranger
PERMITS  Ms. Finch, 1h each, lunch 13-15       next opening Mon 10:00

PAPER     AT       FEE  LASTS  NEEDS            YOURS EXPIRES
photo     Photos   $2   6h                      -
address   Records  $2   12h                     -
recipe    Health   $2   10h                     -
id        Photos   $3   14h    photo address    -
sidewalk  Zoning   $4   12h    address          -
tax       Records  $2   8h     id               -
sign      Permits  $3   6h     id sidewalk      -
lemons    Health   $3   5h     id recipe        -
permit    Permits  $5          tax sign lemons  -
Crabbs   $22  no valid papers
Pruitts  $22  no valid papers

You have $22 and 1 complaint form.
  GRAN  is free
  UNCLE holds #5 at Records: called Mon 11:00, address stamped Mon 13:00
  KID   is free
