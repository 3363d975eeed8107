Game 12 of PLEASE TAKE A NUMBER

You are the Lemmons. You, the Crabbs and the Pruitts all want the same corner
for a lemonade stand, and the first family to get the permit has it. The
permit takes other papers, which take other papers, and all of them expire.

Type "gran address" to put Gran in line, and Enter alone to let an hour pass.
There's also "help", and "hint".

=== Mon 9:00 ==================================================================
PHOTOS   Mr. Flash, 1h each, lunch 12-13       next opening Mon 9:00
RECORDS  Mrs. Dewey, 2h each, lunch 13-14      next opening Mon 11:00
  < #1 stranger
HEALTH   Dr. Pith, 2h each, lunch 11-13        next opening Mon 9:00
ZONING   Mr. Sloe, 3h each, lunch 12-13        next opening Mon 9:00
PERMITS  Ms. Finch, 1h each, lunch 13-15       next opening Mon 11:00
  < #2 stranger < #3 stranger

PAPER     AT       FEE  LASTS  NEEDS            YOURS EXPIRES
photo     Photos   $2   6h                      -
address   Records  $2   12h                     -
recipe    Health   $2   10h                     -
id        Photos   $3   14h    photo address    -
sidewalk  Zoning   $4   12h    address          -
tax       Records  $2   8h     id               -
sign      Permits  $3   6h     id sidewalk      -
lemons    Health   $3   5h     id recipe        -
permit    Permits  $5          tax sign lemons  -
Crabbs   $22  no valid papers
Pruitts  $22  no valid papers

You have $22 and 2 complaint forms.
  GRAN  is free
  UNCLE is free
  KID   is free
> errands kid complain photos complain permits at tue 9 photo
KID's errands: complain photos, complain permits at Tue 9:00, photo.
> schedule
THE LEMMONS  PAPER  JOINS      CALLED     STAMPED    EXPIRES
KID          photo  Tue 12:00  Tue 13:00  Tue 14:00  Wed 12:00
You wouldn't open.
> wait 8
Mon 9:00   KID has a COMPLAINT for Photos, about a hedge, in 1987.
Mon 9:00   Zed Crabb takes a number at Health, for recipe.
Mon 9:00   Otto Crabb takes a number at Records, for address.
Mon 9:00   Bea Crabb takes a number at Photos, for photo.
Mon 9:00   Viv Pruitt takes a number at Health, for recipe.
Mon 9:00   Hal Pruitt takes a number at Records, for address.
Mon 9:00   Ada Pruitt takes a number at Photos, for photo.
Mon 11:00  Zed Crabb gets a stamp: [RECIPE DISCLOSURE * expires Tue 13:00]
Mon 11:00  Zed Crabb takes a number at Photos, for id.
Mon 12:00  KID is free again.

=== Mon 12:00 =================================================================
PHOTOS   Mr. Flash, 1h each, AT LUNCH 12-13    next opening Mon 16:00
  < #7 Bea Crabb: photo < #10 Ada Pruitt: photo < #12 Zed Crabb: id
RECORDS  Mrs. Dewey, 2h each, lunch 13-14      next opening Tue 10:00
  < [#6 Otto Crabb: address] < #9 Hal Pruitt: address < #11 stranger
HEALTH   Dr. Pith, 2h each, AT LUNCH 11-13     next opening Mon 15:00
  < #8 Viv Pruitt: recipe
ZONING   Mr. Sloe, 3h each, AT LUNCH 12-13     next opening Mon 13:00
PERMITS  Ms. Finch, 1h each, lunch 13-15       next opening Mon 12:00

PAPER     AT       FEE  LASTS  NEEDS            YOURS EXPIRES
photo     Photos   $2   6h                      -
address   Records  $2   12h                     -
recipe    Health   $2   10h                     -
id        Photos   $3   14h    photo address    -
sidewalk  Zoning   $4   12h    address          -
tax       Records  $2   8h     id               -
sign      Permits  $3   6h     id sidewalk      -
lemons    Health   $3   5h     id recipe        -
permit    Permits  $5          tax sign lemons  -
Crabbs   $18  recipe (9h)
Pruitts  $22  no valid papers

You have $22 and 1 complaint form.
  GRAN  is free
  UNCLE is free
  KID   is free
        then complain permits at Tue 9:00, photo
> wait 8
Mon 13:00  Otto Crabb gets a stamp: [PROOF OF ADDRESS * expires Wed 9:00]
Mon 13:00  Otto Crabb takes a number at Zoning, for sidewalk.
Mon 14:00  Bea Crabb gets a stamp: [PASSPORT PHOTO * expires Tue 12:00]
Mon 14:00  Bea Crabb takes a number at Records, for tax.
Mon 15:00  Ada Pruitt gets a stamp: [PASSPORT PHOTO * expires Tue 13:00]
Mon 15:00  Viv Pruitt gets a stamp: [RECIPE DISCLOSURE * expires Wed 9:00]
Mon 15:00  Viv Pruitt takes a number at Zoning, for sidewalk.
Mon 15:00  Ada Pruitt takes a number at Photos, for id.
Mon 16:00  Zed Crabb gets a stamp: [VENDOR ID * expires Wed 14:00]
Mon 16:00  Hal Pruitt gets a stamp: [PROOF OF ADDRESS * expires Wed 12:00]
Mon 16:00  Otto Crabb gets a stamp: [SIDEWALK EASEMENT * expires Wed 12:00]
Mon 16:00  Zed Crabb takes a number at Health, for lemons.
Mon 16:00  Otto Crabb takes a number at Permits, for sign.
Mon 16:00  Hal Pruitt takes a number at Records, for tax.
Tue 9:00   Ada Pruitt gets a stamp: [VENDOR ID * expires Wed 15:00]
Tue 9:00   Otto Crabb gets a stamp: [SIGN APPROVAL * expires Tue 15:00]
Tue 9:00   After a night on the floor, each family gets $5.
Tue 9:00   Ada Pruitt takes a number at Health, for lemons.
Tue 9:00   KID has a COMPLAINT for Permits, about the complaint form.
Tue 9:00   Otto Crabb takes a number at Permits, for permit.
Tue 10:00  Zed Crabb gets a stamp: [LEMON INSPECTION * expires Tue 15:00]
Tue 11:00  Viv Pruitt gets a stamp: [SIDEWALK EASEMENT * expires Wed 15:00]
Tue 11:00  Viv Pruitt takes a number at Permits, for sign.
Tue 12:00  Bea Crabb gets a stamp: [TAX NUMBER * expires Wed 12:00]
Tue 12:00  KID is free again.
Tue 12:00  The Crabbs' photo has expired.

=== Tue 12:00 =================================================================
PHOTOS   Mr. Flash, 1h each, AT LUNCH 12-13    next opening Tue 14:00
  < #27 stranger
RECORDS  Mrs. Dewey, 2h each, lunch 13-14      next opening Tue 15:00
  < #19 Hal Pruitt: tax
HEALTH   Dr. Pith, 2h each, AT LUNCH 11-13     next opening Tue 14:00
  < [#21 Ada Pruitt: lemons]
ZONING   Mr. Sloe, 3h each, AT LUNCH 12-13     next opening Wed 14:00
  < [#20 stranger] < #24 stranger < #25 stranger
PERMITS  Ms. Finch, 1h each, lunch 13-15       next opening Tue 16:00
  < #23 Otto Crabb: permit < #26 Viv Pruitt: sign

PAPER     AT       FEE  LASTS  NEEDS            YOURS EXPIRES
photo     Photos   $2   6h                      -
address   Records  $2   12h                     -
recipe    Health   $2   10h                     -
id        Photos   $3   14h    photo address    -
sidewalk  Zoning   $4   12h    address          -
tax       Records  $2   8h     id               -
sign      Permits  $3   6h     id sidewalk      -
lemons    Health   $3   5h     id recipe        -
permit    Permits  $5          tax sign lemons  -
Crabbs   $6   address (5h) recipe (1h) id (10h) sidewalk (8h) tax (8h) sign (3h) lemons (3h)
Pruitts  $11  photo (1h) address (8h) recipe (5h) id (11h) sidewalk (11h)

You have $27 and 0 complaint forms.
  GRAN  is free
  UNCLE is free
  KID   is free
        then photo
> wait 8
Tue 12:00  KID takes a number at Photos, for photo.
Tue 13:00  Otto Crabb gets a stamp: [LEMONADE STAND PERMIT * APPROVED]
Tue 13:00  The Crabbs' recipe has expired.
Tue 13:00  The Pruitts' photo has expired.

   /\/\/\/\/\/\/\/\/\/\/\/\
  |  CRABB LEMONADE        |
  |  OPEN FOR BUSINESS     |
  |    \_/  \_/  \_/  (_)> |
  |========================|
The Crabbs open their stand on Tue 13:00. You lose. A cup is 50 cents.
> wait 8
