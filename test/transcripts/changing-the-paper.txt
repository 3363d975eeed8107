Game 3 of PLEASE TAKE A NUMBER

You are the Lemmons. You, the Crabbs and the Pruitts all want the same corner
for a lemonade stand, and the first family to get the permit has it. The
permit takes other papers, which take other papers, and all of them expire.

Type "gran address" to put Gran in line, and Enter alone to let an hour pass.
There's also "help", and "hint".

=== Mon 9:00 ==================================================================
PHOTOS   Mr. Flash, 1h each, lunch 12-13       next opening Mon 9:00
RECORDS  Mrs. Dewey, 2h each, lunch 13-14      next opening Mon 11:00
  < #3 stranger
HEALTH   Dr. Pith, 2h each, lunch 11-13        next opening Mon 9:00
ZONING   Mr. Sloe, 3h each, lunch 12-13        next opening Mon 16:00
  < #1 stranger < #2 stranger
PERMITS  Ms. Finch, 1h each, lunch 13-15       next opening Mon 9:00

PAPER     AT       FEE  LASTS  NEEDS            YOURS EXPIRES
photo     Photos   $2   6h                      -
address   Records  $2   12h                     -
recipe    Health   $2   10h                     -
id        Photos   $3   14h    photo address    -
sidewalk  Zoning   $4   12h    address          -
tax       Records  $2   8h     id               -
sign      Permits  $3   6h     id sidewalk      -
lemons    Health   $3   5h     id recipe        -
permit    Permits  $5          tax sign lemons  -
Crabbs   $22  no valid papers
Pruitts  $22  no valid papers

You have $22 and 2 complaint forms.
  GRAN  is free
  UNCLE is free
  KID   is free
> gran tax
GRAN holds #4 at Records: called Mon 11:00, BUT with no id yet.
> uncle address
UNCLE holds #5 at Records: called Mon 12:00, address stamped Mon 15:00.
> gran address
GRAN holds #4 at Records: called Mon 11:00, address stamped Mon 13:00.
> complain kid photos
KID holds #6 at Photos: called Mon 9:00, free Mon 12:00.
> kid photo
KID holds #6 at Photos: called Mon 9:00, photo stamped Mon 12:00.
> wait 4
Mon 9:00   Bea Crabb takes a number at Photos, for photo.
Mon 9:00   Otto Crabb takes a number at Records, for address.
Mon 9:00   Hal Pruitt takes a number at Records, for address.
Mon 9:00   KID pays Mr. Flash $2 for photo.
Mon 10:00  Zed Crabb takes a number at Health, for recipe.
Mon 10:00  Viv Pruitt takes a number at Health, for recipe.
Mon 10:00  Ada Pruitt has a COMPLAINT for Health, about the wait.

=== Mon 10:00 =================================================================
PHOTOS   Mr. Flash, 1h each, lunch 12-13       next opening Mon 14:00
  < [#6 KID: photo +COMPLAINT] < #7 Bea Crabb: photo
RECORDS  Mrs. Dewey, 2h each, lunch 13-14      next opening Tue 12:00
  < [#3 stranger] < #4 GRAN: address < #5 UNCLE: address
  < #8 Otto Crabb: address < #9 Hal Pruitt: address
HEALTH   Dr. Pith, 2h each, lunch 11-13        next opening Tue 14:00
  < #10 Zed Crabb: recipe < #11 Viv Pruitt: recipe < #12 Ada Pruitt +COMPLAINT
ZONING   Mr. Sloe, 3h each, lunch 12-13        next opening Mon 16:00
  < [#1 stranger] < #2 stranger
PERMITS  Ms. Finch, 1h each, lunch 13-15       next opening Mon 10:00

PAPER     AT       FEE  LASTS  NEEDS            YOURS EXPIRES
photo     Photos   $2   6h                      -
address   Records  $2   12h                     -
recipe    Health   $2   10h                     -
id        Photos   $3   14h    photo address    -
sidewalk  Zoning   $4   12h    address          -
tax       Records  $2   8h     id               -
sign      Permits  $3   6h     id sidewalk      -
lemons    Health   $3   5h     id recipe        -
permit    Permits  $5          tax sign lemons  -
Crabbs   $22  no valid papers
Pruitts  $22  no valid papers

You have $20 and 1 complaint form.
  GRAN  holds #4 at Records: called Mon 11:00, address stamped Mon 13:00
  UNCLE holds #5 at Records: called Mon 14:00, address stamped Mon 16:00
  KID   is at the Photos window: photo stamped Mon 12:00
> wait 3
Mon 11:00  GRAN pays Mrs. Dewey $2 for address.
Mon 12:00  KID gets a stamp: [PASSPORT PHOTO * expires Tue 10:00]

=== Mon 12:00 =================================================================
PHOTOS   Mr. Flash, 1h each, AT LUNCH 12-13    next opening Mon 14:00
  < #7 Bea Crabb: photo
RECORDS  Mrs. Dewey, 2h each, lunch 13-14      next opening Tue 12:00
  < [#4 GRAN: address] < #5 UNCLE: address < #8 Otto Crabb: address
  < #9 Hal Pruitt: address
HEALTH   Dr. Pith, 2h each, AT LUNCH 11-13     next opening Tue 14:00
  < [#10 Zed Crabb: recipe] < #11 Viv Pruitt: recipe
  < #12 Ada Pruitt +COMPLAINT
ZONING   Mr. Sloe, 3h each, AT LUNCH 12-13     next opening Mon 16:00
  < #2 stranger
PERMITS  Ms. Finch, 1h each, lunch 13-15       next opening Mon 12:00

PAPER     AT       FEE  LASTS  NEEDS            YOURS EXPIRES
photo     Photos   $2   6h                      Tue 10:00 (6h)
address   Records  $2   12h                     -
recipe    Health   $2   10h                     -
id        Photos   $3   14h    photo address    -
sidewalk  Zoning   $4   12h    address          -
tax       Records  $2   8h     id               -
sign      Permits  $3   6h     id sidewalk      -
lemons    Health   $3   5h     id recipe        -
permit    Permits  $5          tax sign lemons  -
Crabbs   $20  no valid papers
Pruitts  $22  no valid papers

You have $18 and 1 complaint form.
  GRAN  is at the Records window: address stamped Mon 13:00
  UNCLE holds #5 at Records: called Mon 14:00, address stamped Mon 16:00
  KID   is free
> wait
Mon 13:00  GRAN gets a stamp: [PROOF OF ADDRESS * expires Wed 9:00]

=== Mon 13:00 =================================================================
PHOTOS   Mr. Flash, 1h each, lunch 12-13       next opening Mon 14:00
  < #7 Bea Crabb: photo
RECORDS  Mrs. Dewey, 2h each, AT LUNCH 13-14   next opening Tue 12:00
  < #5 UNCLE: address < #8 Otto Crabb: address < #9 Hal Pruitt: address
HEALTH   Dr. Pith, 2h each, lunch 11-13        next opening Tue 14:00
  < [#10 Zed Crabb: recipe] < #11 Viv Pruitt: recipe
  < #12 Ada Pruitt +COMPLAINT
ZONING   Mr. Sloe, 3h each, lunch 12-13        next opening Mon 16:00
  < #2 stranger
PERMITS  Ms. Finch, 1h each, AT LUNCH 13-15    next opening Mon 15:00

PAPER     AT       FEE  LASTS  NEEDS            YOURS EXPIRES
photo     Photos   $2   6h                      Tue 10:00 (5h)
address   Records  $2   12h                     Wed 9:00 (12h)
recipe    Health   $2   10h                     -
id        Photos   $3   14h    photo address    -
sidewalk  Zoning   $4   12h    address          -
tax       Records  $2   8h     id               -
sign      Permits  $3   6h     id sidewalk      -
lemons    Health   $3   5h     id recipe        -
permit    Permits  $5          tax sign lemons  -
Crabbs   $20  no valid papers
Pruitts  $22  no valid papers

You have $18 and 1 complaint form.
  GRAN  is free
  UNCLE holds #5 at Records: called Mon 14:00, address stamped Mon 16:00
  KID   is free
