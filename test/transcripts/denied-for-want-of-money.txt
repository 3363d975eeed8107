Game 113 of PLEASE TAKE A NUMBER

You are the Lemmons. You, the Crabbs and the Pruitts all want the same corner
for a lemonade stand, and the first family to get the permit has it. The
permit takes other papers, which take other papers, and all of them expire.

Type "gran address" to put Gran in line, and Enter alone to let an hour pass.
There's also "help", and "hint".

=== Mon 9:00 ==================================================================
PHOTOS   Mr. Flash, 1h each, lunch 12-13       next opening Mon 9:00
RECORDS  Mrs. Dewey, 2h each, lunch 13-14      next opening Mon 11:00
  < #1 stranger
HEALTH   Dr. Pith, 2h each, lunch 11-13        next opening Mon 13:00
  < #3 stranger
ZONING   Mr. Sloe, 3h each, lunch 12-13        next opening Mon 9:00
PERMITS  Ms. Finch, 1h each, lunch 13-15       next opening Mon 10:00
  < #2 stranger

PAPER     AT       FEE  LASTS  NEEDS            YOURS EXPIRES
photo     Photos   $2   6h                      -
address   Records  $2   12h                     -
recipe    Health   $2   10h                     -
id        Photos   $3   14h    photo address    -
sidewalk  Zoning   $4   12h    address          -
tax       Records  $2   8h     id               -
sign      Permits  $3   6h     id sidewalk      -
lemons    Health   $3   5h     id recipe        -
permit    Permits  $5          tax sign lemons  -
Crabbs   $22  no valid papers
Pruitts  $22  no valid papers

You have $22 and 2 complaint forms.
  GRAN  is free
  UNCLE is free
  KID   is free
> errands gran photo photo photo photo photo photo photo photo photo
GRAN's errands: photo, photo, photo, photo, photo, photo, photo, photo, photo.
> errands uncle address sidewalk address address address
UNCLE's errands: address, sidewalk, address, address, address.
> errands kid recipe recipe recipe recipe
KID's errands: recipe, recipe, recipe, recipe.
> wait 10
Mon 9:00   GRAN takes a number at Photos, for photo.
Mon 9:00   UNCLE takes a number at Records, for address.
Mon 9:00   KID takes a number at Health, for recipe.
Mon 9:00   Bea Crabb takes a number at Photos, for photo.
Mon 9:00   Otto Crabb takes a number at Records, for address.
Mon 9:00   Zed Crabb takes a number at Health, for recipe.
Mon 9:00   Hal Pruitt takes a number at Records, for address.
Mon 9:00   Viv Pruitt takes a number at Health, for recipe.
Mon 9:00   GRAN pays Mr. Flash $2 for photo.
Mon 10:00  GRAN gets a stamp: [PASSPORT PHOTO * expires Mon 16:00]
Mon 10:00  GRAN takes a number at Photos, for photo.
Mon 11:00  Bea Crabb gets a stamp: [PASSPORT PHOTO * expires Tue 9:00]
Mon 11:00  Ada Pruitt takes a number at Photos, for photo.
Mon 11:00  GRAN pays Mr. Flash $2 for photo.
Mon 11:00  UNCLE pays Mrs. Dewey $2 for address.
Mon 12:00  GRAN gets a stamp: [PASSPORT PHOTO * expires Tue 10:00]
Mon 12:00  GRAN takes a number at Photos, for photo.
Mon 13:00  UNCLE gets a stamp: [PROOF OF ADDRESS * expires Wed 9:00]
Mon 13:00  UNCLE takes a number at Zoning, for sidewalk.
Mon 13:00  KID pays Dr. Pith $2 for recipe.
Mon 13:00  UNCLE pays Mr. Sloe $4 for sidewalk.
Mon 14:00  Ada Pruitt gets a stamp: [PASSPORT PHOTO * expires Tue 12:00]
Mon 14:00  GRAN pays Mr. Flash $2 for photo.
Mon 15:00  GRAN gets a stamp: [PASSPORT PHOTO * expires Tue 13:00]
Mon 15:00  KID gets a stamp: [RECIPE DISCLOSURE * expires Wed 9:00]
Mon 15:00  GRAN takes a number at Photos, for photo.
Mon 15:00  KID takes a number at Health, for recipe.
Mon 15:00  Bea Crabb takes a number at Photos, for id.
Mon 15:00  GRAN pays Mr. Flash $2 for photo.
Mon 16:00  GRAN gets a stamp: [PASSPORT PHOTO * expires Tue 14:00]
Mon 16:00  Otto Crabb gets a stamp: [PROOF OF ADDRESS * expires Wed 12:00]
Mon 16:00  UNCLE gets a stamp: [SIDEWALK EASEMENT * expires Wed 12:00]
Mon 16:00  Otto Crabb takes a number at Zoning, for sidewalk.
Mon 16:00  GRAN takes a number at Photos, for photo.
Mon 16:00  UNCLE takes a number at Records, for address.
Tue 9:00   Bea Crabb gets a stamp: [VENDOR ID * expires Wed 15:00]
Tue 9:00   Zed Crabb gets a stamp: [RECIPE DISCLOSURE * expires Wed 11:00]
Tue 9:00   The Crabbs' photo has expired.
Tue 9:00   After a night on the floor, each family gets $5.
Tue 9:00   Ada Pruitt takes a number at Photos, for id.
Tue 9:00   Bea Crabb takes a number at Records, for tax.
Tue 9:00   Zed Crabb takes a number at Health, for lemons.
Tue 9:00   GRAN pays Mr. Flash $2 for photo.
Tue 10:00  GRAN gets a stamp: [PASSPORT PHOTO * expires Tue 16:00]
Tue 10:00  Hal Pruitt gets a stamp: [PROOF OF ADDRESS * expires Wed 14:00]
Tue 10:00  GRAN takes a number at Photos, for photo.
Tue 10:00  Hal Pruitt takes a number at Zoning, for sidewalk.
Tue 10:00  UNCLE pays Mrs. Dewey $2 for address.
Tue 11:00  Ada Pruitt gets a stamp: [VENDOR ID * expires Thu 9:00]
Tue 11:00  Viv Pruitt gets a stamp: [RECIPE DISCLOSURE * expires Wed 13:00]
Tue 11:00  Ada Pruitt takes a number at Records, for tax.

=== Tue 11:00 =================================================================
PHOTOS   Mr. Flash, 1h each, lunch 12-13       next opening Tue 13:00
  < #29 GRAN: photo
RECORDS  Mrs. Dewey, 2h each, lunch 13-14      next opening Wed 9:00
  < [#24 UNCLE: address] < #26 Bea Crabb: tax < #31 Ada Pruitt: tax
HEALTH   Dr. Pith, 2h each, AT LUNCH 11-13     next opening Wed 9:00
  < #19 KID: recipe < #27 Zed Crabb: lemons
ZONING   Mr. Sloe, 3h each, lunch 12-13        next opening Wed 14:00
  < #22 Otto Crabb: sidewalk < #28 stranger < #30 Hal Pruitt: sidewalk
PERMITS  Ms. Finch, 1h each, lunch 13-15       next opening Tue 11:00

PAPER     AT       FEE  LASTS  NEEDS            YOURS EXPIRES
photo     Photos   $2   6h                      Tue 16:00 (5h)
address   Records  $2   12h                     Wed 9:00 (6h)
recipe    Health   $2   10h                     Wed 9:00 (6h)
id        Photos   $3   14h    photo address    -
sidewalk  Zoning   $4   12h    address          Wed 12:00 (9h)
tax       Records  $2   8h     id               -
sign      Permits  $3   6h     id sidewalk      -
lemons    Health   $3   5h     id recipe        -
permit    Permits  $5          tax sign lemons  -
Crabbs   $18  address (9h) recipe (8h) id (12h)
Pruitts  $18  photo (1h) address (11h) recipe (10h) id (14h)

You have $7 and 2 complaint forms.
  GRAN  holds #29 at Photos: called Tue 11:00, photo stamped Tue 12:00
        then photo, photo, photo
  UNCLE is at the Records window: address stamped Tue 12:00
        then address, address
  KID   holds #19 at Health: called Tue 13:00, recipe stamped Tue 15:00
        then recipe, recipe
> wait 1
Tue 11:00  GRAN pays Mr. Flash $2 for photo.
Tue 12:00  GRAN gets a stamp: [PASSPORT PHOTO * expires Wed 10:00]
Tue 12:00  UNCLE gets a stamp: [PROOF OF ADDRESS * expires Wed 16:00]
Tue 12:00  The Pruitts' photo has expired.

=== Tue 12:00 =================================================================
PHOTOS   Mr. Flash, 1h each, AT LUNCH 12-13    next opening Tue 13:00
RECORDS  Mrs. Dewey, 2h each, lunch 13-14      next opening Wed 9:00
  < #26 Bea Crabb: tax < #31 Ada Pruitt: tax
HEALTH   Dr. Pith, 2h each, AT LUNCH 11-13     next opening Wed 9:00
  < #19 KID: recipe < #27 Zed Crabb: lemons
ZONING   Mr. Sloe, 3h each, AT LUNCH 12-13     next opening Wed 14:00
  < [#22 Otto Crabb: sidewalk] < #28 stranger < #30 Hal Pruitt: sidewalk
PERMITS  Ms. Finch, 1h each, lunch 13-15       next opening Tue 12:00

PAPER     AT       FEE  LASTS  NEEDS            YOURS EXPIRES
photo     Photos   $2   6h                      Wed 10:00 (6h)
address   Records  $2   12h                     Wed 16:00 (12h)
recipe    Health   $2   10h                     Wed 9:00 (5h)
id        Photos   $3   14h    photo address    -
sidewalk  Zoning   $4   12h    address          Wed 12:00 (8h)
tax       Records  $2   8h     id               -
sign      Permits  $3   6h     id sidewalk      -
lemons    Health   $3   5h     id recipe        -
permit    Permits  $5          tax sign lemons  -
Crabbs   $14  address (8h) recipe (7h) id (11h)
Pruitts  $18  address (10h) recipe (9h) id (13h)

You have $5 and 2 complaint forms.
  GRAN  is free
        then photo, photo, photo
  UNCLE is free
        then address, address
  KID   holds #19 at Health: called Tue 13:00, recipe stamped Tue 15:00
        then recipe, recipe
> wait 1
Tue 12:00  GRAN takes a number at Photos, for photo.
Tue 12:00  UNCLE takes a number at Records, for address.

=== Tue 13:00 =================================================================
PHOTOS   Mr. Flash, 1h each, lunch 12-13       next opening Tue 14:00
  < #32 GRAN: photo
RECORDS  Mrs. Dewey, 2h each, AT LUNCH 13-14   next opening Wed 11:00
  < [#26 Bea Crabb: tax] < #31 Ada Pruitt: tax < #33 UNCLE: address
HEALTH   Dr. Pith, 2h each, lunch 11-13        next opening Wed 9:00
  < #19 KID: recipe < #27 Zed Crabb: lemons
ZONING   Mr. Sloe, 3h each, lunch 12-13        next opening Wed 14:00
  < [#22 Otto Crabb: sidewalk] < #28 stranger < #30 Hal Pruitt: sidewalk
PERMITS  Ms. Finch, 1h each, AT LUNCH 13-15    next opening Tue 16:00
  < #34 stranger

PAPER     AT       FEE  LASTS  NEEDS            YOURS EXPIRES
photo     Photos   $2   6h                      Wed 10:00 (5h)
address   Records  $2   12h                     Wed 16:00 (11h)
recipe    Health   $2   10h                     Wed 9:00 (4h)
id        Photos   $3   14h    photo address    -
sidewalk  Zoning   $4   12h    address          Wed 12:00 (7h)
tax       Records  $2   8h     id               -
sign      Permits  $3   6h     id sidewalk      -
lemons    Health   $3   5h     id recipe        -
permit    Permits  $5          tax sign lemons  -
Crabbs   $12  address (7h) recipe (6h) id (10h)
Pruitts  $18  address (9h) recipe (8h) id (12h)

You have $5 and 2 complaint forms.
  GRAN  holds #32 at Photos: called Tue 13:00, photo stamped Tue 14:00
        then photo, photo
  UNCLE holds #33 at Records: called Wed 9:00, address stamped Wed 11:00
        then address
  KID   holds #19 at Health: called Tue 13:00, recipe stamped Tue 15:00
        then recipe, recipe
> wait 1
Tue 13:00  GRAN pays Mr. Flash $2 for photo.
Tue 13:00  KID pays Dr. Pith $2 for recipe.
Tue 14:00  GRAN gets a stamp: [PASSPORT PHOTO * expires Wed 12:00]

=== Tue 14:00 =================================================================
PHOTOS   Mr. Flash, 1h each, lunch 12-13       next opening Tue 14:00
RECORDS  Mrs. Dewey, 2h each, lunch 13-14      next opening Wed 11:00
  < [#26 Bea Crabb: tax] < #31 Ada Pruitt: tax < #33 UNCLE: address
HEALTH   Dr. Pith, 2h each, lunch 11-13        next opening Wed 9:00
  < [#19 KID: recipe] < #27 Zed Crabb: lemons
ZONING   Mr. Sloe, 3h each, lunch 12-13        next opening Wed 14:00
  < [#22 Otto Crabb: sidewalk] < #28 stranger < #30 Hal Pruitt: sidewalk
PERMITS  Ms. Finch, 1h each, AT LUNCH 13-15    next opening Wed 9:00
  < #34 stranger < #35 stranger

PAPER     AT       FEE  LASTS  NEEDS            YOURS EXPIRES
photo     Photos   $2   6h                      Wed 12:00 (6h)
address   Records  $2   12h                     Wed 16:00 (10h)
recipe    Health   $2   10h                     Wed 9:00 (3h)
id        Photos   $3   14h    photo address    -
sidewalk  Zoning   $4   12h    address          Wed 12:00 (6h)
tax       Records  $2   8h     id               -
sign      Permits  $3   6h     id sidewalk      -
lemons    Health   $3   5h     id recipe        -
permit    Permits  $5          tax sign lemons  -
Crabbs   $12  address (6h) recipe (5h) id (9h)
Pruitts  $18  address (8h) recipe (7h) id (11h)

You have $1 and 2 complaint forms.
  GRAN  is free
        then photo, photo
  UNCLE holds #33 at Records: called Wed 9:00, address stamped Wed 11:00
        then address
  KID   is at the Health window: recipe stamped Tue 15:00
        then recipe, recipe
> gran photo
GRAN holds #36 at Photos: called Tue 14:00, BUT short of the $2 fee.
> wait
Tue 14:00  GRAN is DENIED photo: "It's $2, and we don't take lemons."
Tue 15:00  GRAN is free again.
Tue 15:00  Bea Crabb gets a stamp: [TAX NUMBER * expires Wed 15:00]
Tue 15:00  KID gets a stamp: [RECIPE DISCLOSURE * expires Thu 9:00]
Tue 15:00  Otto Crabb gets a stamp: [SIDEWALK EASEMENT * expires Thu 11:00]

=== Tue 15:00 =================================================================
PHOTOS   Mr. Flash, 1h each, lunch 12-13       next opening Tue 15:00
RECORDS  Mrs. Dewey, 2h each, lunch 13-14      next opening Wed 11:00
  < #31 Ada Pruitt: tax < #33 UNCLE: address
HEALTH   Dr. Pith, 2h each, lunch 11-13        next opening Wed 9:00
  < #27 Zed Crabb: lemons
ZONING   Mr. Sloe, 3h each, lunch 12-13        next opening Thu 9:00
  < #28 stranger < #30 Hal Pruitt: sidewalk < #37 stranger
PERMITS  Ms. Finch, 1h each, lunch 13-15       next opening Wed 9:00
  < #34 stranger < #35 stranger

PAPER     AT       FEE  LASTS  NEEDS            YOURS EXPIRES
photo     Photos   $2   6h                      Wed 12:00 (5h)
address   Records  $2   12h                     Wed 16:00 (9h)
recipe    Health   $2   10h                     Thu 9:00 (10h)
id        Photos   $3   14h    photo address    -
sidewalk  Zoning   $4   12h    address          Wed 12:00 (5h)
tax       Records  $2   8h     id               -
sign      Permits  $3   6h     id sidewalk      -
lemons    Health   $3   5h     id recipe        -
permit    Permits  $5          tax sign lemons  -
Crabbs   $12  address (5h) recipe (4h) id (8h) sidewalk (12h) tax (8h)
Pruitts  $18  address (7h) recipe (6h) id (10h)

You have $1 and 2 complaint forms.
  GRAN  is free
        then photo, photo
  UNCLE holds #33 at Records: called Wed 9:00, address stamped Wed 11:00
        then address
  KID   is free
        then recipe, recipe
