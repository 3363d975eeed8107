Game 3 of PLEASE TAKE A NUMBER

You are the Lemmons. You, the Crabbs and the Pruitts all want the same corner
for a lemonade stand, and the first family to get the permit has it. The
permit takes other papers, which take other papers, and all of them expire.

Type "gran address" to put Gran in line, and Enter alone to let an hour pass.
There's also "help", and "hint".

=== Mon 9:00 ==================================================================
PHOTOS   Mr. Flash, 1h each, lunch 12-13       next opening Mon 9:00
RECORDS  Mrs. Dewey, 2h each, lunch 13-14      next opening Mon 11:00
  < #3 stranger
HEALTH   Dr. Pith, 2h each, lunch 11-13        next opening Mon 9:00
ZONING   Mr. Sloe, 3h each, lunch 12-13        next opening Mon 16:00
  < #1 stranger < #2 stranger
PERMITS  Ms. Finch, 1h each, lunch 13-15       next opening Mon 9:00

PAPER     AT       FEE  LASTS  NEEDS            YOURS EXPIRES
photo     Photos   $2   6h                      -
address   Records  $2   12h                     -
recipe    Health   $2   10h                     -
id        Photos   $3   14h    photo address    -
sidewalk  Zoning   $4   12h    address          -
tax       Records  $2   8h     id               -
sign      Permits  $3   6h     id sidewalk      -
lemons    Health   $3   5h     id recipe        -
permit    Permits  $5          tax sign lemons  -
Crabbs   $22  no valid papers
Pruitts  $22  no valid papers

You have $22 and 2 complaint forms.
  GRAN  is free
  UNCLE is free
  KID   is free
> gran photo
GRAN holds #4 at Photos: called Mon 9:00, photo stamped Mon 10:00.
> uncle address
UNCLE holds #5 at Records: called Mon 11:00, address stamped Mon 13:00.
> wait 7
Mon 9:00   Zed Crabb takes a number at Health, for recipe.
Mon 9:00   Bea Crabb takes a number at Photos, for photo.
Mon 9:00   Otto Crabb takes a number at Records, for address.
Mon 9:00   Viv Pruitt takes a number at Health, for recipe.
Mon 9:00   Hal Pruitt takes a number at Records, for address.
Mon 9:00   Ada Pruitt has a COMPLAINT for Health, about a neighbor's goose.
Mon 9:00   GRAN pays Mr. Flash $2 for photo.
Mon 9:00   Zed Crabb checks the family's schedule, and won't pay for recipe.
Mon 10:00  GRAN gets a stamp: [PASSPORT PHOTO * expires Mon 16:00]
Mon 10:00  Zed Crabb takes a number at Health, for recipe.

=== Mon 10:00 =================================================================
PHOTOS   Mr. Flash, 1h each, lunch 12-13       next opening Mon 11:00
  < #7 Bea Crabb: photo
RECORDS  Mrs. Dewey, 2h each, lunch 13-14      next opening Tue 10:00
  < [#3 stranger] < #5 UNCLE: address < #8 Otto Crabb: address
  < #10 Hal Pruitt: address
HEALTH   Dr. Pith, 2h each, lunch 11-13        next opening Tue 14:00
  < #9 Viv Pruitt: recipe < #11 Ada Pruitt +COMPLAINT < #12 Zed Crabb: recipe
ZONING   Mr. Sloe, 3h each, lunch 12-13        next opening Mon 16:00
  < [#1 stranger] < #2 stranger
PERMITS  Ms. Finch, 1h each, lunch 13-15       next opening Mon 10:00

PAPER     AT       FEE  LASTS  NEEDS            YOURS EXPIRES
photo     Photos   $2   6h                      Mon 16:00 (6h)
address   Records  $2   12h                     -
recipe    Health   $2   10h                     -
id        Photos   $3   14h    photo address    -
sidewalk  Zoning   $4   12h    address          -
tax       Records  $2   8h     id               -
sign      Permits  $3   6h     id sidewalk      -
lemons    Health   $3   5h     id recipe        -
permit    Permits  $5          tax sign lemons  -
Crabbs   $22  no valid papers
Pruitts  $22  no valid papers

You have $20 and 2 complaint forms.
  GRAN  is free
  UNCLE holds #5 at Records: called Mon 11:00, address stamped Mon 13:00
  KID   is free
> wait 6
Mon 11:00  Bea Crabb gets a stamp: [PASSPORT PHOTO * expires Tue 9:00]
Mon 11:00  Bea Crabb has a COMPLAINT for Health, about a draft.
Mon 11:00  UNCLE pays Mrs. Dewey $2 for address.

=== Mon 12:00 =================================================================
PHOTOS   Mr. Flash, 1h each, AT LUNCH 12-13    next opening Mon 13:00
RECORDS  Mrs. Dewey, 2h each, lunch 13-14      next opening Tue 10:00
  < [#5 UNCLE: address] < #8 Otto Crabb: address < #10 Hal Pruitt: address
HEALTH   Dr. Pith, 2h each, AT LUNCH 11-13     next opening Wed 10:00
  < [#9 Viv Pruitt: recipe] < #11 Ada Pruitt +COMPLAINT < #12 Zed Crabb: recipe
  < #13 Bea Crabb +COMPLAINT
ZONING   Mr. Sloe, 3h each, AT LUNCH 12-13     next opening Mon 16:00
  < #2 stranger
PERMITS  Ms. Finch, 1h each, lunch 13-15       next opening Mon 12:00

PAPER     AT       FEE  LASTS  NEEDS            YOURS EXPIRES
photo     Photos   $2   6h                      Mon 16:00 (4h)
address   Records  $2   12h                     -
recipe    Health   $2   10h                     -
id        Photos   $3   14h    photo address    -
sidewalk  Zoning   $4   12h    address          -
tax       Records  $2   8h     id               -
sign      Permits  $3   6h     id sidewalk      -
lemons    Health   $3   5h     id recipe        -
permit    Permits  $5          tax sign lemons  -
Crabbs   $20  photo (5h)
Pruitts  $20  no valid papers

You have $18 and 2 complaint forms.
  GRAN  is free
  UNCLE is at the Records window: address stamped Mon 13:00
  KID   is free
> wait 4
Mon 12:00  Bea Crabb stays in line, and will ask for lemons.
Mon 12:00  Ada Pruitt stays in line, and will ask for recipe.
Mon 13:00  UNCLE gets a stamp: [PROOF OF ADDRESS * expires Wed 9:00]

=== Mon 13:00 =================================================================
PHOTOS   Mr. Flash, 1h each, lunch 12-13       next opening Mon 13:00
RECORDS  Mrs. Dewey, 2h each, AT LUNCH 13-14   next opening Tue 10:00
  < #8 Otto Crabb: address < #10 Hal Pruitt: address
HEALTH   Dr. Pith, 2h each, lunch 11-13        next opening Wed 10:00
  < [#9 Viv Pruitt: recipe] < #11 Ada Pruitt: recipe +COMPLAINT
  < #12 Zed Crabb: recipe < #13 Bea Crabb: lemons +COMPLAINT
ZONING   Mr. Sloe, 3h each, lunch 12-13        next opening Mon 16:00
  < #2 stranger
PERMITS  Ms. Finch, 1h each, AT LUNCH 13-15    next opening Mon 15:00

PAPER     AT       FEE  LASTS  NEEDS            YOURS EXPIRES
photo     Photos   $2   6h                      Mon 16:00 (3h)
address   Records  $2   12h                     Wed 9:00 (12h)
recipe    Health   $2   10h                     -
id        Photos   $3   14h    photo address    -
sidewalk  Zoning   $4   12h    address          -
tax       Records  $2   8h     id               -
sign      Permits  $3   6h     id sidewalk      -
lemons    Health   $3   5h     id recipe        -
permit    Permits  $5          tax sign lemons  -
Crabbs   $20  photo (4h)
Pruitts  $20  no valid papers

You have $18 and 2 complaint forms.
  GRAN  is free
  UNCLE is free
  KID   is free
> wait 3
Mon 14:00  Viv Pruitt gets a stamp: [RECIPE DISCLOSURE * expires Tue 16:00]
Mon 14:00  Viv Pruitt takes a number at Photos, for photo.
Mon 15:00  Viv Pruitt gets a stamp: [PASSPORT PHOTO * expires Tue 13:00]
Mon 16:00  Otto Crabb gets a stamp: [PROOF OF ADDRESS * expires Wed 12:00]
Mon 16:00  Your photo has EXPIRED.
Mon 16:00  Otto Crabb takes a number at Photos, for id.

=== Mon 16:00 =================================================================
PHOTOS   Mr. Flash, 1h each, lunch 12-13       next opening Tue 9:00
  < #16 Otto Crabb: id
RECORDS  Mrs. Dewey, 2h each, lunch 13-14      next opening Tue 10:00
  < #10 Hal Pruitt: address
HEALTH   Dr. Pith, 2h each, lunch 11-13        next opening Wed 10:00
  < [#11 Ada Pruitt: recipe +COMPLAINT] < #12 Zed Crabb: recipe
  < #13 Bea Crabb: lemons +COMPLAINT
ZONING   Mr. Sloe, 3h each, lunch 12-13        next opening Mon 16:00
PERMITS  Ms. Finch, 1h each, lunch 13-15       next opening Mon 16:00

PAPER     AT       FEE  LASTS  NEEDS            YOURS EXPIRES
photo     Photos   $2   6h                      EXPIRED
address   Records  $2   12h                     Wed 9:00 (9h)
recipe    Health   $2   10h                     -
id        Photos   $3   14h    photo address    -
sidewalk  Zoning   $4   12h    address          -
tax       Records  $2   8h     id               -
sign      Permits  $3   6h     id sidewalk      -
lemons    Health   $3   5h     id recipe        -
permit    Permits  $5          tax sign lemons  -
Crabbs   $18  photo (1h) address (12h)
Pruitts  $16  photo (5h) recipe (8h)

You have $18 and 2 complaint forms.
  GRAN  is free
  UNCLE is free
  KID   is free
> kid id
KID holds #17 at Photos: called Tue 9:00, BUT with an expired photo.
> wait 2
Tue 9:00   Otto Crabb gets a stamp: [VENDOR ID * expires Wed 15:00]
Tue 9:00   The Crabbs' photo has expired.
Tue 9:00   After a night on the floor, each family gets $5.
Tue 9:00   Viv Pruitt takes a number at Photos, for id.
Tue 9:00   Otto Crabb takes a number at Zoning, for sidewalk.
Tue 9:00   KID is DENIED id: "This Passport Photo has expired."
Tue 10:00  KID is free again.
Tue 10:00  Hal Pruitt gets a stamp: [PROOF OF ADDRESS * expires Wed 14:00]
Tue 10:00  Ada Pruitt gets a stamp: [RECIPE DISCLOSURE * expires Wed 12:00]

=== Tue 10:00 =================================================================
PHOTOS   Mr. Flash, 1h each, lunch 12-13       next opening Tue 11:00
  < #18 Viv Pruitt: id
RECORDS  Mrs. Dewey, 2h each, lunch 13-14      next opening Tue 10:00
HEALTH   Dr. Pith, 2h each, lunch 11-13        next opening Wed 10:00
  < #12 Zed Crabb: recipe < #13 Bea Crabb: lemons +COMPLAINT
ZONING   Mr. Sloe, 3h each, lunch 12-13        next opening Tue 13:00
  < [#19 Otto Crabb: sidewalk]
PERMITS  Ms. Finch, 1h each, lunch 13-15       next opening Tue 10:00

PAPER     AT       FEE  LASTS  NEEDS            YOURS EXPIRES
photo     Photos   $2   6h                      EXPIRED
address   Records  $2   12h                     Wed 9:00 (7h)
recipe    Health   $2   10h                     -
id        Photos   $3   14h    photo address    -
sidewalk  Zoning   $4   12h    address          -
tax       Records  $2   8h     id               -
sign      Permits  $3   6h     id sidewalk      -
lemons    Health   $3   5h     id recipe        -
permit    Permits  $5          tax sign lemons  -
Crabbs   $16  address (10h) id (13h)
Pruitts  $19  photo (3h) address (12h) recipe (10h)

You have $23 and 2 complaint forms.
  GRAN  is free
  UNCLE is free
  KID   is free
