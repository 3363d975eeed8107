Game 460 of PLEASE TAKE A NUMBER

You are the Lemmons. You, the Crabbs and the Pruitts all want the same corner
for a lemonade stand, and the first family to get the permit has it. The
permit takes other papers, which take other papers, and all of them expire.

Type "gran address" to put Gran in line, and Enter alone to let an hour pass.
There's also "help", and "hint".

=== Mon 9:00 ==================================================================
PHOTOS   Mr. Flash, 1h each, lunch 12-13       next opening Mon 9:00
RECORDS  Mrs. Dewey, 2h each, lunch 13-14      next opening Mon 11:00
  < #2 stranger
HEALTH   Dr. Pith, 2h each, lunch 11-13        next opening Mon 9:00
ZONING   Mr. Sloe, 3h each, lunch 12-13        next opening Mon 16:00
  < #1 stranger < #3 stranger
PERMITS  Ms. Finch, 1h each, lunch 13-15       next opening Mon 9:00

PAPER     AT       FEE  LASTS  NEEDS            YOURS EXPIRES
photo     Photos   $2   6h                      -
address   Records  $2   12h                     -
recipe    Health   $2   10h                     -
id        Photos   $3   14h    photo address    -
sidewalk  Zoning   $4   12h    address          -
tax       Records  $2   8h     id               -
sign      Permits  $3   6h     id sidewalk      -
lemons    Health   $3   5h     id recipe        -
permit    Permits  $5          tax sign lemons  -
Crabbs   $22  no valid papers
Pruitts  $22  no valid papers

You have $22 and 2 complaint forms.
  GRAN  is free
  UNCLE is free
  KID   is free
> kid recipe
KID holds #4 at Health: called Mon 9:00, recipe stamped Mon 11:00.
> gran photo
GRAN holds #5 at Photos: called Mon 9:00, photo stamped Mon 10:00.
> uncle address
UNCLE holds #6 at Records: called Mon 11:00, address stamped Mon 13:00.
> wait 2
Mon 9:00   Bea Crabb takes a number at Photos, for photo.
Mon 9:00   Zed Crabb takes a number at Health, for recipe.
Mon 9:00   Otto Crabb takes a number at Records, for address.
Mon 9:00   Viv Pruitt takes a number at Health, for recipe.
Mon 9:00   Hal Pruitt takes a number at Records, for address.
Mon 9:00   GRAN pays Mr. Flash $2 for photo.
Mon 9:00   KID pays Dr. Pith $2 for recipe.
Mon 10:00  GRAN gets a stamp: [PASSPORT PHOTO * expires Mon 16:00]

=== Mon 10:00 =================================================================
PHOTOS   Mr. Flash, 1h each, lunch 12-13       next opening Mon 11:00
  < #7 Bea Crabb: photo
RECORDS  Mrs. Dewey, 2h each, lunch 13-14      next opening Tue 10:00
  < [#2 stranger] < #6 UNCLE: address < #9 Otto Crabb: address
  < #11 Hal Pruitt: address
HEALTH   Dr. Pith, 2h each, lunch 11-13        next opening Tue 9:00
  < [#4 KID: recipe] < #8 Zed Crabb: recipe < #10 Viv Pruitt: recipe
ZONING   Mr. Sloe, 3h each, lunch 12-13        next opening Mon 16:00
  < [#1 stranger] < #3 stranger
PERMITS  Ms. Finch, 1h each, lunch 13-15       next opening Mon 10:00

PAPER     AT       FEE  LASTS  NEEDS            YOURS EXPIRES
photo     Photos   $2   6h                      Mon 16:00 (6h)
address   Records  $2   12h                     -
recipe    Health   $2   10h                     -
id        Photos   $3   14h    photo address    -
sidewalk  Zoning   $4   12h    address          -
tax       Records  $2   8h     id               -
sign      Permits  $3   6h     id sidewalk      -
lemons    Health   $3   5h     id recipe        -
permit    Permits  $5          tax sign lemons  -
Crabbs   $22  no valid papers
Pruitts  $22  no valid papers

You have $18 and 2 complaint forms.
  GRAN  is free
  UNCLE holds #6 at Records: called Mon 11:00, address stamped Mon 13:00
  KID   is at the Health window: recipe stamped Mon 11:00
> wait
Mon 11:00  Bea Crabb gets a stamp: [PASSPORT PHOTO * expires Tue 9:00]
Mon 11:00  KID gets a stamp: [RECIPE DISCLOSURE * expires Tue 13:00]
Mon 11:00  Ada Pruitt has a COMPLAINT for Zoning, about the pen on the chain.

=== Mon 11:00 =================================================================
PHOTOS   Mr. Flash, 1h each, lunch 12-13       next opening Mon 11:00
RECORDS  Mrs. Dewey, 2h each, lunch 13-14      next opening Tue 10:00
  < #6 UNCLE: address < #9 Otto Crabb: address < #11 Hal Pruitt: address
HEALTH   Dr. Pith, 2h each, AT LUNCH 11-13     next opening Tue 9:00
  < #8 Zed Crabb: recipe < #10 Viv Pruitt: recipe
ZONING   Mr. Sloe, 3h each, lunch 12-13        next opening Wed 9:00
  < [#1 stranger] < #3 stranger < #12 stranger < #13 Ada Pruitt +COMPLAINT
PERMITS  Ms. Finch, 1h each, lunch 13-15       next opening Mon 11:00

PAPER     AT       FEE  LASTS  NEEDS            YOURS EXPIRES
photo     Photos   $2   6h                      Mon 16:00 (5h)
address   Records  $2   12h                     -
recipe    Health   $2   10h                     Tue 13:00 (10h)
id        Photos   $3   14h    photo address    -
sidewalk  Zoning   $4   12h    address          -
tax       Records  $2   8h     id               -
sign      Permits  $3   6h     id sidewalk      -
lemons    Health   $3   5h     id recipe        -
permit    Permits  $5          tax sign lemons  -
Crabbs   $20  photo (6h)
Pruitts  $22  no valid papers

You have $18 and 2 complaint forms.
  GRAN  is free
  UNCLE holds #6 at Records: called Mon 11:00, address stamped Mon 13:00
  KID   is free
> hint
Gran suggests: leave uncle, uncle address, kid recipe, wait
> leave uncle
UNCLE is free.
> uncle address
UNCLE holds #14 at Records: called Mon 16:00, address stamped Tue 10:00.
> kid recipe
KID holds #15 at Health: called Tue 9:00, recipe stamped Tue 11:00.
> hint
Gran suggests: wait
