Game 353 of PLEASE TAKE A NUMBER

You are the Lemmons. You, the Crabbs and the Pruitts all want the same corner
for a lemonade stand, and the first family to get the permit has it. The
permit takes other papers, which take other papers, and all of them expire.

Type "gran address" to put Gran in line, and Enter alone to let an hour pass.
There's also "help", and "hint".

=== Mon 9:00 ==================================================================
PHOTOS   Mr. Flash, 1h each, lunch 12-13       next opening Mon 9:00
RECORDS  Mrs. Dewey, 2h each, lunch 13-14      next opening Mon 9:00
HEALTH   Dr. Pith, 2h each, lunch 11-13        next opening Mon 15:00
  < #2 stranger < #3 stranger
ZONING   Mr. Sloe, 3h each, lunch 12-13        next opening Mon 9:00
PERMITS  Ms. Finch, 1h each, lunch 13-15       next opening Mon 10:00
  < #1 stranger

PAPER     AT       FEE  LASTS  NEEDS            YOURS EXPIRES
photo     Photos   $2   6h                      -
address   Records  $2   12h                     -
recipe    Health   $2   10h                     -
id        Photos   $3   14h    photo address    -
sidewalk  Zoning   $4   12h    address          -
tax       Records  $2   8h     id               -
sign      Permits  $3   6h     id sidewalk      -
lemons    Health   $3   5h     id recipe        -
permit    Permits  $5          tax sign lemons  -
Crabbs   $22  no valid papers
Pruitts  $22  no valid papers

You have $22 and 2 complaint forms.
  GRAN  is free
  UNCLE is free
  KID   is free
> uncle address
UNCLE holds #4 at Records: called Mon 9:00, address stamped Mon 11:00.
> gran photo
GRAN holds #5 at Photos: called Mon 9:00, photo stamped Mon 10:00.
> kid recipe
KID holds #6 at Health: called Mon 15:00, recipe stamped Tue 9:00.
> wait
Mon 9:00   Bea Crabb takes a number at Photos, for photo.
Mon 9:00   Otto Crabb takes a number at Records, for address.
Mon 9:00   Zed Crabb takes a number at Health, for recipe.
Mon 9:00   Ada Pruitt takes a number at Photos, for photo.
Mon 9:00   Hal Pruitt takes a number at Records, for address.
Mon 9:00   Viv Pruitt takes a number at Health, for recipe.
Mon 9:00   GRAN pays Mr. Flash $2 for photo.
Mon 9:00   UNCLE pays Mrs. Dewey $2 for address.
Mon 10:00  GRAN gets a stamp: [PASSPORT PHOTO * expires Mon 16:00]

=== Mon 10:00 =================================================================
PHOTOS   Mr. Flash, 1h each, lunch 12-13       next opening Mon 13:00
  < #7 Bea Crabb: photo < #10 Ada Pruitt: photo
RECORDS  Mrs. Dewey, 2h each, lunch 13-14      next opening Mon 16:00
  < [#4 UNCLE: address] < #8 Otto Crabb: address < #11 Hal Pruitt: address
HEALTH   Dr. Pith, 2h each, lunch 11-13        next opening Tue 15:00
  < [#2 stranger] < #3 stranger < #6 KID: recipe < #9 Zed Crabb: recipe
  < #12 Viv Pruitt: recipe
ZONING   Mr. Sloe, 3h each, lunch 12-13        next opening Mon 10:00
PERMITS  Ms. Finch, 1h each, lunch 13-15       next opening Mon 10:00

PAPER     AT       FEE  LASTS  NEEDS            YOURS EXPIRES
photo     Photos   $2   6h                      Mon 16:00 (6h)
address   Records  $2   12h                     -
recipe    Health   $2   10h                     -
id        Photos   $3   14h    photo address    -
sidewalk  Zoning   $4   12h    address          -
tax       Records  $2   8h     id               -
sign      Permits  $3   6h     id sidewalk      -
lemons    Health   $3   5h     id recipe        -
permit    Permits  $5          tax sign lemons  -
Crabbs   $22  no valid papers
Pruitts  $22  no valid papers

You have $18 and 2 complaint forms.
  GRAN  is free
  UNCLE is at the Records window: address stamped Mon 11:00
  KID   holds #6 at Health: called Mon 15:00, recipe stamped Tue 9:00
> gran id
GRAN holds #13 at Photos: called Mon 13:00, id stamped Mon 14:00.
> wait
Mon 11:00  Bea Crabb gets a stamp: [PASSPORT PHOTO * expires Tue 9:00]
Mon 11:00  UNCLE gets a stamp: [PROOF OF ADDRESS * expires Tue 15:00]

=== Mon 11:00 =================================================================
PHOTOS   Mr. Flash, 1h each, lunch 12-13       next opening Mon 14:00
  < #10 Ada Pruitt: photo < #13 GRAN: id
RECORDS  Mrs. Dewey, 2h each, lunch 13-14      next opening Mon 16:00
  < #8 Otto Crabb: address < #11 Hal Pruitt: address
HEALTH   Dr. Pith, 2h each, AT LUNCH 11-13     next opening Tue 15:00
  < #3 stranger < #6 KID: recipe < #9 Zed Crabb: recipe
  < #12 Viv Pruitt: recipe
ZONING   Mr. Sloe, 3h each, lunch 12-13        next opening Mon 11:00
PERMITS  Ms. Finch, 1h each, lunch 13-15       next opening Mon 11:00

PAPER     AT       FEE  LASTS  NEEDS            YOURS EXPIRES
photo     Photos   $2   6h                      Mon 16:00 (5h)
address   Records  $2   12h                     Tue 15:00 (12h)
recipe    Health   $2   10h                     -
id        Photos   $3   14h    photo address    -
sidewalk  Zoning   $4   12h    address          -
tax       Records  $2   8h     id               -
sign      Permits  $3   6h     id sidewalk      -
lemons    Health   $3   5h     id recipe        -
permit    Permits  $5          tax sign lemons  -
Crabbs   $20  photo (6h)
Pruitts  $22  no valid papers

You have $18 and 2 complaint forms.
  GRAN  holds #13 at Photos: called Mon 13:00, id stamped Mon 14:00
  UNCLE is free
  KID   holds #6 at Health: called Mon 15:00, recipe stamped Tue 9:00
> uncle sidewalk
UNCLE holds #14 at Zoning: called Mon 11:00, sidewalk stamped Mon 15:00.
> wait 3
Mon 11:00  Bea Crabb takes a number at Photos, for id.
Mon 11:00  UNCLE pays Mr. Sloe $4 for sidewalk.
Mon 12:00  Ada Pruitt gets a stamp: [PASSPORT PHOTO * expires Tue 10:00]
Mon 13:00  Otto Crabb gets a stamp: [PROOF OF ADDRESS * expires Wed 9:00]
Mon 13:00  Otto Crabb takes a number at Zoning, for sidewalk.
Mon 13:00  GRAN pays Mr. Flash $3 for id.
Mon 14:00  GRAN gets a stamp: [VENDOR ID * expires Wed 12:00]

=== Mon 14:00 =================================================================
PHOTOS   Mr. Flash, 1h each, lunch 12-13       next opening Mon 15:00
  < #15 Bea Crabb: id
RECORDS  Mrs. Dewey, 2h each, lunch 13-14      next opening Mon 16:00
  < #11 Hal Pruitt: address
HEALTH   Dr. Pith, 2h each, lunch 11-13        next opening Tue 15:00
  < [#3 stranger] < #6 KID: recipe < #9 Zed Crabb: recipe
  < #12 Viv Pruitt: recipe
ZONING   Mr. Sloe, 3h each, lunch 12-13        next opening Tue 10:00
  < [#14 UNCLE: sidewalk] < #16 Otto Crabb: sidewalk
PERMITS  Ms. Finch, 1h each, AT LUNCH 13-15    next opening Mon 15:00

PAPER     AT       FEE  LASTS  NEEDS            YOURS EXPIRES
photo     Photos   $2   6h                      Mon 16:00 (2h)
address   Records  $2   12h                     Tue 15:00 (9h)
recipe    Health   $2   10h                     -
id        Photos   $3   14h    photo address    Wed 12:00 (14h)
sidewalk  Zoning   $4   12h    address          -
tax       Records  $2   8h     id               -
sign      Permits  $3   6h     id sidewalk      -
lemons    Health   $3   5h     id recipe        -
permit    Permits  $5          tax sign lemons  -
Crabbs   $18  photo (3h) address (11h)
Pruitts  $20  photo (4h)

You have $11 and 2 complaint forms.
  GRAN  is free
  UNCLE is at the Zoning window: sidewalk stamped Mon 15:00
  KID   holds #6 at Health: called Mon 15:00, recipe stamped Tue 9:00
> gran tax
GRAN holds #17 at Records: called Mon 16:00, tax stamped Tue 10:00.
> wait 3
Mon 15:00  Bea Crabb gets a stamp: [VENDOR ID * expires Wed 13:00]
Mon 15:00  UNCLE gets a stamp: [SIDEWALK EASEMENT * expires Wed 11:00]

=== Mon 15:00 =================================================================
PHOTOS   Mr. Flash, 1h each, lunch 12-13       next opening Mon 15:00
RECORDS  Mrs. Dewey, 2h each, lunch 13-14      next opening Tue 10:00
  < [#11 Hal Pruitt: address] < #17 GRAN: tax
HEALTH   Dr. Pith, 2h each, lunch 11-13        next opening Tue 15:00
  < #6 KID: recipe < #9 Zed Crabb: recipe < #12 Viv Pruitt: recipe
ZONING   Mr. Sloe, 3h each, lunch 12-13        next opening Tue 14:00
  < #16 Otto Crabb: sidewalk < #18 stranger
PERMITS  Ms. Finch, 1h each, lunch 13-15       next opening Mon 15:00

PAPER     AT       FEE  LASTS  NEEDS            YOURS EXPIRES
photo     Photos   $2   6h                      Mon 16:00 (1h)
address   Records  $2   12h                     Tue 15:00 (8h)
recipe    Health   $2   10h                     -
id        Photos   $3   14h    photo address    Wed 12:00 (13h)
sidewalk  Zoning   $4   12h    address          Wed 11:00 (12h)
tax       Records  $2   8h     id               -
sign      Permits  $3   6h     id sidewalk      -
lemons    Health   $3   5h     id recipe        -
permit    Permits  $5          tax sign lemons  -
Crabbs   $15  photo (2h) address (10h) id (14h)
Pruitts  $18  photo (3h)

You have $11 and 2 complaint forms.
  GRAN  holds #17 at Records: called Mon 16:00, tax stamped Tue 10:00
  UNCLE is free
  KID   holds #6 at Health: called Mon 15:00, recipe stamped Tue 9:00
> wait 2
Mon 15:00  Bea Crabb takes a number at Records, for tax.
Mon 15:00  KID pays Dr. Pith $2 for recipe.
Mon 16:00  Hal Pruitt gets a stamp: [PROOF OF ADDRESS * expires Wed 12:00]
Mon 16:00  Your photo has EXPIRED.
Mon 16:00  Ada Pruitt takes a number at Photos, for id.
Mon 16:00  Hal Pruitt takes a number at Zoning, for sidewalk.

=== Mon 16:00 =================================================================
PHOTOS   Mr. Flash, 1h each, lunch 12-13       next opening Tue 9:00
  < #21 Ada Pruitt: id
RECORDS  Mrs. Dewey, 2h each, lunch 13-14      next opening Tue 12:00
  < #17 GRAN: tax < #19 Bea Crabb: tax
HEALTH   Dr. Pith, 2h each, lunch 11-13        next opening Tue 15:00
  < [#6 KID: recipe] < #9 Zed Crabb: recipe < #12 Viv Pruitt: recipe
ZONING   Mr. Sloe, 3h each, lunch 12-13        next opening Wed 13:00
  < [#16 Otto Crabb: sidewalk] < #18 stranger < #20 stranger
  < #22 Hal Pruitt: sidewalk
PERMITS  Ms. Finch, 1h each, lunch 13-15       next opening Mon 16:00

PAPER     AT       FEE  LASTS  NEEDS            YOURS EXPIRES
photo     Photos   $2   6h                      EXPIRED
address   Records  $2   12h                     Tue 15:00 (7h)
recipe    Health   $2   10h                     -
id        Photos   $3   14h    photo address    Wed 12:00 (12h)
sidewalk  Zoning   $4   12h    address          Wed 11:00 (11h)
tax       Records  $2   8h     id               -
sign      Permits  $3   6h     id sidewalk      -
lemons    Health   $3   5h     id recipe        -
permit    Permits  $5          tax sign lemons  -
Crabbs   $11  photo (1h) address (9h) id (13h)
Pruitts  $18  photo (2h) address (12h)

You have $9 and 2 complaint forms.
  GRAN  holds #17 at Records: called Mon 16:00, tax stamped Tue 10:00
  UNCLE is free
  KID   is at the Health window: recipe stamped Tue 9:00
> wait
Mon 16:00  GRAN pays Mrs. Dewey $2 for tax.
Tue 9:00   Ada Pruitt gets a stamp: [VENDOR ID * expires Wed 15:00]
Tue 9:00   KID gets a stamp: [RECIPE DISCLOSURE * expires Wed 11:00]
Tue 9:00   The Crabbs' photo has expired.
Tue 9:00   After a night on the floor, each family gets $5.
Tue 9:00   Ada Pruitt has a COMPLAINT for Health, about the wait.

=== Tue 9:00 ==================================================================
PHOTOS   Mr. Flash, 1h each, lunch 12-13       next opening Tue 9:00
RECORDS  Mrs. Dewey, 2h each, lunch 13-14      next opening Tue 12:00
  < [#17 GRAN: tax] < #19 Bea Crabb: tax
HEALTH   Dr. Pith, 2h each, lunch 11-13        next opening Wed 13:00
  < #9 Zed Crabb: recipe < #12 Viv Pruitt: recipe < #23 Ada Pruitt +COMPLAINT
ZONING   Mr. Sloe, 3h each, lunch 12-13        next opening Wed 13:00
  < [#16 Otto Crabb: sidewalk] < #18 stranger < #20 stranger
  < #22 Hal Pruitt: sidewalk
PERMITS  Ms. Finch, 1h each, lunch 13-15       next opening Tue 9:00

PAPER     AT       FEE  LASTS  NEEDS            YOURS EXPIRES
photo     Photos   $2   6h                      EXPIRED
address   Records  $2   12h                     Tue 15:00 (6h)
recipe    Health   $2   10h                     Wed 11:00 (10h)
id        Photos   $3   14h    photo address    Wed 12:00 (11h)
sidewalk  Zoning   $4   12h    address          Wed 11:00 (10h)
tax       Records  $2   8h     id               -
sign      Permits  $3   6h     id sidewalk      -
lemons    Health   $3   5h     id recipe        -
permit    Permits  $5          tax sign lemons  -
Crabbs   $16  address (8h) id (12h)
Pruitts  $20  photo (1h) address (11h) id (14h)

You have $12 and 2 complaint forms.
  GRAN  is at the Records window: tax stamped Tue 10:00
  UNCLE is free
  KID   is free
> uncle photo
UNCLE holds #24 at Photos: called Tue 9:00, photo stamped Tue 10:00.
> kid address
KID holds #25 at Records: called Tue 12:00, address stamped Tue 15:00.
> wait
Tue 9:00   Bea Crabb gives up a place at Records.
Tue 9:00   Zed Crabb gives up a place at Health.
Tue 9:00   Bea Crabb takes a number at Photos, for photo.
Tue 9:00   Zed Crabb takes a number at Health, for recipe.
Tue 9:00   UNCLE pays Mr. Flash $2 for photo.
Tue 9:00   Viv Pruitt checks the family's schedule, and won't pay for recipe.
Tue 10:00  UNCLE gets a stamp: [PASSPORT PHOTO * expires Tue 16:00]
Tue 10:00  GRAN gets a stamp: [TAX NUMBER * expires Wed 10:00]
Tue 10:00  Otto Crabb gets a stamp: [SIDEWALK EASEMENT * expires Wed 14:00]
Tue 10:00  The Pruitts' photo has expired.

=== Tue 10:00 =================================================================
PHOTOS   Mr. Flash, 1h each, lunch 12-13       next opening Tue 11:00
  < #26 Bea Crabb: photo
RECORDS  Mrs. Dewey, 2h each, lunch 13-14      next opening Tue 12:00
  < #25 KID: address
HEALTH   Dr. Pith, 2h each, lunch 11-13        next opening Wed 14:00
  < #23 Ada Pruitt +COMPLAINT < #27 Zed Crabb: recipe < #28 stranger
ZONING   Mr. Sloe, 3h each, lunch 12-13        next opening Wed 13:00
  < #18 stranger < #20 stranger < #22 Hal Pruitt: sidewalk
PERMITS  Ms. Finch, 1h each, lunch 13-15       next opening Tue 10:00

PAPER     AT       FEE  LASTS  NEEDS            YOURS EXPIRES
photo     Photos   $2   6h                      Tue 16:00 (6h)
address   Records  $2   12h                     Tue 15:00 (5h)
recipe    Health   $2   10h                     Wed 11:00 (9h)
id        Photos   $3   14h    photo address    Wed 12:00 (10h)
sidewalk  Zoning   $4   12h    address          Wed 11:00 (9h)
tax       Records  $2   8h     id               Wed 10:00 (8h)
sign      Permits  $3   6h     id sidewalk      -
lemons    Health   $3   5h     id recipe        -
permit    Permits  $5          tax sign lemons  -
Crabbs   $16  address (7h) id (11h) sidewalk (12h)
Pruitts  $20  address (10h) id (13h)

You have $10 and 2 complaint forms.
  GRAN  is free
  UNCLE is free
  KID   holds #25 at Records: called Tue 10:00, address stamped Tue 12:00
> hint
Gran suggests: gran recipe, wait
> gran recipe
GRAN holds #29 at Health: called Wed 14:00, recipe stamped Wed 16:00.
> hint
Gran suggests: wait
> uncle permit
UNCLE holds #30 at Permits: called Tue 10:00, BUT with no sign yet.
> hint
Gran suggests: leave uncle, wait
