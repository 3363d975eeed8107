Game 28 of PLEASE TAKE A NUMBER

You are the Lemmons. You, the Crabbs and the Pruitts all want the same corner
for a lemonade stand, and the first family to get the permit has it. The
permit takes other papers, which take other papers, and all of them expire.

Type "gran address" to put Gran in line, and Enter alone to let an hour pass.
There's also "help", and "hint".

=== Mon 9:00 ==================================================================
PHOTOS   Mr. Flash, 1h each, lunch 12-13       next opening Mon 10:00
  < #3 stranger
RECORDS  Mrs. Dewey, 2h each, lunch 13-14      next opening Mon 11:00
  < #1 stranger
HEALTH   Dr. Pith, 2h each, lunch 11-13        next opening Mon 13:00
  < #2 stranger
ZONING   Mr. Sloe, 3h each, lunch 12-13        next opening Mon 9:00
PERMITS  Ms. Finch, 1h each, lunch 13-15       next opening Mon 9:00

PAPER     AT       FEE  LASTS  NEEDS            YOURS EXPIRES
photo     Photos   $2   6h                      -
address   Records  $2   12h                     -
recipe    Health   $2   10h                     -
id        Photos   $3   14h    photo address    -
sidewalk  Zoning   $4   12h    address          -
tax       Records  $2   8h     id               -
sign      Permits  $3   6h     id sidewalk      -
lemons    Health   $3   5h     id recipe        -
permit    Permits  $5          tax sign lemons  -
Crabbs   $22  no valid papers
Pruitts  $22  no valid papers

You have $22 and 2 complaint forms.
  GRAN  is free
  UNCLE is free
  KID   is free
> errands gran photo id tax permit
GRAN's errands: photo, id, tax, permit.
GRAN is STUCK at id.
> errands uncle address sidewalk sign
UNCLE's errands: address, sidewalk, sign.
GRAN is STUCK at permit.
> errands kid recipe lemons
KID's errands: recipe, lemons.
> schedule
THE LEMMONS  PAPER     JOINS      CALLED     STAMPED    EXPIRES
GRAN         photo     Mon 9:00   Mon 10:00  Mon 11:00  Tue 9:00
UNCLE        address   Mon 9:00   Mon 11:00  Mon 13:00  Wed 9:00
GRAN         id        Mon 12:00  Mon 13:00  Mon 14:00  Wed 12:00
UNCLE        sidewalk  Mon 13:00  Mon 13:00  Mon 16:00  Wed 12:00
KID          recipe    Mon 9:00   Mon 13:00  Mon 15:00  Wed 9:00
GRAN         tax       Mon 14:00  Mon 14:00  Mon 16:00  Tue 16:00
KID          lemons    Mon 15:00  Mon 15:00  Tue 9:00   Tue 14:00
UNCLE        sign      Mon 16:00  Mon 16:00  Tue 9:00   Tue 15:00
GRAN         permit    Tue 9:00   Tue 9:00   Tue 10:00
You would open on Tue 10:00.
> wait 40
Mon 9:00   GRAN takes a number at Photos, for photo.
Mon 9:00   UNCLE takes a number at Records, for address.
Mon 9:00   KID takes a number at Health, for recipe.
Mon 9:00   Bea Crabb takes a number at Photos, for photo.
Mon 9:00   Otto Crabb takes a number at Records, for address.
Mon 9:00   Zed Crabb takes a number at Health, for recipe.
Mon 9:00   Ada Pruitt takes a number at Photos, for photo.
Mon 9:00   Hal Pruitt takes a number at Records, for address.
Mon 9:00   Viv Pruitt takes a number at Health, for recipe.
Mon 10:00  GRAN pays Mr. Flash $2 for photo.
Mon 11:00  GRAN gets a stamp: [PASSPORT PHOTO * expires Tue 9:00]
Mon 11:00  GRAN takes a number at Photos, for id.
Mon 11:00  UNCLE pays Mrs. Dewey $2 for address.
Mon 12:00  Bea Crabb gets a stamp: [PASSPORT PHOTO * expires Tue 10:00]
Mon 13:00  UNCLE gets a stamp: [PROOF OF ADDRESS * expires Wed 9:00]
Mon 13:00  UNCLE takes a number at Zoning, for sidewalk.
Mon 13:00  KID pays Dr. Pith $2 for recipe.
Mon 14:00  Ada Pruitt gets a stamp: [PASSPORT PHOTO * expires Tue 12:00]
Mon 14:00  GRAN pays Mr. Flash $3 for id.
Mon 14:00  UNCLE pays Mr. Sloe $4 for sidewalk.
Mon 15:00  GRAN gets a stamp: [VENDOR ID * expires Wed 13:00]
Mon 15:00  KID gets a stamp: [RECIPE DISCLOSURE * expires Wed 9:00]
Mon 15:00  GRAN takes a number at Records, for tax.
Mon 15:00  KID takes a number at Health, for lemons.
Mon 16:00  Otto Crabb gets a stamp: [PROOF OF ADDRESS * expires Wed 12:00]
Mon 16:00  Bea Crabb takes a number at Photos, for id.
Mon 16:00  Otto Crabb takes a number at Zoning, for sidewalk.
Tue 9:00   Bea Crabb gets a stamp: [VENDOR ID * expires Wed 15:00]
Tue 9:00   Zed Crabb gets a stamp: [RECIPE DISCLOSURE * expires Wed 11:00]
Tue 9:00   UNCLE gets a stamp: [SIDEWALK EASEMENT * expires Wed 13:00]
Tue 9:00   Your photo has EXPIRED.
Tue 9:00   After a night on the floor, each family gets $5.

=== Tue 9:00 ==================================================================
PHOTOS   Mr. Flash, 1h each, lunch 12-13       next opening Tue 9:00
RECORDS  Mrs. Dewey, 2h each, lunch 13-14      next opening Tue 12:00
  < [#11 Hal Pruitt: address] < #16 GRAN: tax
HEALTH   Dr. Pith, 2h each, lunch 11-13        next opening Tue 15:00
  < #12 Viv Pruitt: recipe < #17 KID: lemons
ZONING   Mr. Sloe, 3h each, lunch 12-13        next opening Tue 13:00
  < #19 Otto Crabb: sidewalk
PERMITS  Ms. Finch, 1h each, lunch 13-15       next opening Tue 9:00

PAPER     AT       FEE  LASTS  NEEDS            YOURS EXPIRES
photo     Photos   $2   6h                      EXPIRED
address   Records  $2   12h                     Wed 9:00 (8h)
recipe    Health   $2   10h                     Wed 9:00 (8h)
id        Photos   $3   14h    photo address    Wed 13:00 (12h)
sidewalk  Zoning   $4   12h    address          Wed 13:00 (12h)
tax       Records  $2   8h     id               -
sign      Permits  $3   6h     id sidewalk      -
lemons    Health   $3   5h     id recipe        -
permit    Permits  $5          tax sign lemons  -
Crabbs   $18  photo (1h) address (11h) recipe (10h) id (14h)
Pruitts  $23  photo (3h)

You have $14 and 2 complaint forms.
  GRAN  holds #16 at Records: called Tue 10:00, tax stamped Tue 12:00
        then permit
  UNCLE is free
        then sign
  KID   holds #17 at Health: called Tue 13:00, lemons stamped Tue 15:00
> wait 40
Tue 9:00   UNCLE takes a number at Permits, for sign.
Tue 9:00   Bea Crabb takes a number at Records, for tax.
Tue 9:00   UNCLE pays Ms. Finch $3 for sign.
Tue 10:00  Hal Pruitt gets a stamp: [PROOF OF ADDRESS * expires Wed 14:00]
Tue 10:00  UNCLE gets a stamp: [SIGN APPROVAL * expires Tue 16:00]
Tue 10:00  The Crabbs' photo has expired.

=== Tue 10:00 =================================================================
PHOTOS   Mr. Flash, 1h each, lunch 12-13       next opening Tue 10:00
RECORDS  Mrs. Dewey, 2h each, lunch 13-14      next opening Tue 15:00
  < #16 GRAN: tax < #21 Bea Crabb: tax
HEALTH   Dr. Pith, 2h each, lunch 11-13        next opening Tue 15:00
  < [#12 Viv Pruitt: recipe] < #17 KID: lemons
ZONING   Mr. Sloe, 3h each, lunch 12-13        next opening Tue 13:00
  < [#19 Otto Crabb: sidewalk]
PERMITS  Ms. Finch, 1h each, lunch 13-15       next opening Tue 10:00

PAPER     AT       FEE  LASTS  NEEDS            YOURS EXPIRES
photo     Photos   $2   6h                      EXPIRED
address   Records  $2   12h                     Wed 9:00 (7h)
recipe    Health   $2   10h                     Wed 9:00 (7h)
id        Photos   $3   14h    photo address    Wed 13:00 (11h)
sidewalk  Zoning   $4   12h    address          Wed 13:00 (11h)
tax       Records  $2   8h     id               -
sign      Permits  $3   6h     id sidewalk      Tue 16:00 (6h)
lemons    Health   $3   5h     id recipe        -
permit    Permits  $5          tax sign lemons  -
Crabbs   $14  address (10h) recipe (9h) id (13h)
Pruitts  $21  photo (2h) address (12h)

You have $11 and 2 complaint forms.
  GRAN  holds #16 at Records: called Tue 10:00, tax stamped Tue 12:00
        then permit
  UNCLE is free
  KID   holds #17 at Health: called Tue 13:00, lemons stamped Tue 15:00
> wait 40
Tue 10:00  Zed Crabb takes a number at Health, for lemons.
Tue 10:00  Ada Pruitt takes a number at Photos, for id.
Tue 10:00  Hal Pruitt takes a number at Zoning, for sidewalk.
Tue 10:00  GRAN pays Mrs. Dewey $2 for tax.
Tue 11:00  Ada Pruitt gets a stamp: [VENDOR ID * expires Thu 9:00]
Tue 11:00  Viv Pruitt gets a stamp: [RECIPE DISCLOSURE * expires Wed 13:00]
Tue 11:00  Ada Pruitt takes a number at Records, for tax.
Tue 12:00  GRAN gets a stamp: [TAX NUMBER * expires Wed 12:00]
Tue 12:00  Otto Crabb gets a stamp: [SIDEWALK EASEMENT * expires Wed 16:00]
Tue 12:00  The Pruitts' photo has expired.
Tue 12:00  Otto Crabb takes a number at Permits, for sign.
Tue 13:00  Otto Crabb gets a stamp: [SIGN APPROVAL * expires Wed 11:00]
Tue 13:00  GRAN takes a number at Permits, for permit.
Tue 13:00  Viv Pruitt takes a number at Permits, for sign.
Tue 13:00  KID pays Dr. Pith $3 for lemons.
Tue 14:00  Otto Crabb takes a number at Permits, for permit.
Tue 15:00  Bea Crabb gets a stamp: [TAX NUMBER * expires Wed 15:00]
Tue 15:00  KID gets a stamp: [LEMON INSPECTION * expires Wed 12:00]

=== Tue 15:00 =================================================================
PHOTOS   Mr. Flash, 1h each, lunch 12-13       next opening Tue 15:00
RECORDS  Mrs. Dewey, 2h each, lunch 13-14      next opening Wed 9:00
  < #25 Ada Pruitt: tax
HEALTH   Dr. Pith, 2h each, lunch 11-13        next opening Wed 9:00
  < #22 Zed Crabb: lemons
ZONING   Mr. Sloe, 3h each, lunch 12-13        next opening Tue 16:00
  < [#24 Hal Pruitt: sidewalk]
PERMITS  Ms. Finch, 1h each, lunch 13-15       next opening Wed 10:00
  < #27 GRAN: permit < #28 Viv Pruitt: sign < #29 Otto Crabb: permit

PAPER     AT       FEE  LASTS  NEEDS            YOURS EXPIRES
photo     Photos   $2   6h                      EXPIRED
address   Records  $2   12h                     Wed 9:00 (2h)
recipe    Health   $2   10h                     Wed 9:00 (2h)
id        Photos   $3   14h    photo address    Wed 13:00 (6h)
sidewalk  Zoning   $4   12h    address          Wed 13:00 (6h)
tax       Records  $2   8h     id               Wed 12:00 (5h)
sign      Permits  $3   6h     id sidewalk      Tue 16:00 (1h)
lemons    Health   $3   5h     id recipe        Wed 12:00 (5h)
permit    Permits  $5          tax sign lemons  -
Crabbs   $9   address (5h) recipe (4h) id (8h) sidewalk (9h) tax (8h) sign (4h)
Pruitts  $14  address (7h) recipe (6h) id (10h)

You have $6 and 2 complaint forms.
  GRAN  holds #27 at Permits: called Tue 15:00, permit stamped Tue 16:00
  UNCLE is free
  KID   is free
> wait 40
Tue 15:00  GRAN pays Ms. Finch $5 for permit.
Tue 16:00  Hal Pruitt gets a stamp: [SIDEWALK EASEMENT * expires Thu 12:00]
Tue 16:00  GRAN gets a stamp: [LEMONADE STAND PERMIT * APPROVED]
Tue 16:00  Your sign has EXPIRED.

   /\/\/\/\/\/\/\/\/\/\/\/\
  |  LEMMON LEMONADE       |
  |  OPEN FOR BUSINESS     |
  |    \_/  \_/  \_/  (_)> |
  |========================|
The Lemmons open their stand on Tue 16:00. You win!
