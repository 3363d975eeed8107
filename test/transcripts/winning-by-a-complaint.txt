Game 21 of PLEASE TAKE A NUMBER

You are the Lemmons. You, the Crabbs and the Pruitts all want the same corner
for a lemonade stand, and the first family to get the permit has it. The
permit takes other papers, which take other papers, and all of them expire.

Type "gran address" to put Gran in line, and Enter alone to let an hour pass.
There's also "help", and "hint".

=== Mon 9:00 ==================================================================
PHOTOS   Mr. Flash, 1h each, lunch 12-13       next opening Mon 10:00
  < #1 stranger
RECORDS  Mrs. Dewey, 2h each, lunch 13-14      next opening Mon 9:00
HEALTH   Dr. Pith, 2h each, lunch 11-13        next opening Mon 9:00
ZONING   Mr. Sloe, 3h each, lunch 12-13        next opening Mon 13:00
  < #3 stranger
PERMITS  Ms. Finch, 1h each, lunch 13-15       next opening Mon 10:00
  < #2 stranger

PAPER     AT       FEE  LASTS  NEEDS            YOURS EXPIRES
photo     Photos   $2   6h                      -
address   Records  $2   12h                     -
recipe    Health   $2   10h                     -
id        Photos   $3   14h    photo address    -
sidewalk  Zoning   $4   12h    address          -
tax       Records  $2   8h     id               -
sign      Permits  $3   6h     id sidewalk      -
lemons    Health   $3   5h     id recipe        -
permit    Permits  $5          tax sign lemons  -
Crabbs   $22  no valid papers
Pruitts  $22  no valid papers

You have $22 and 2 complaint forms.
  GRAN  is free
  UNCLE is free
  KID   is free
> errands gran photo id tax permit
GRAN's errands: photo, id, tax, permit.
GRAN is STUCK at id.
> errands uncle address sidewalk sign
UNCLE's errands: address, sidewalk, sign.
GRAN is STUCK at permit.
> errands kid recipe complain photos lemons
KID's errands: recipe, complain photos, lemons.
> schedule
THE LEMMONS  PAPER     JOINS      CALLED     STAMPED    EXPIRES
UNCLE        address   Mon 9:00   Mon 9:00   Mon 11:00  Tue 15:00
KID          recipe    Mon 9:00   Mon 9:00   Mon 11:00  Tue 13:00
GRAN         photo     Mon 9:00   Mon 10:00  Mon 11:00  Tue 9:00
GRAN         id        Mon 11:00  Mon 11:00  Mon 12:00  Wed 10:00
GRAN         tax       Mon 12:00  Mon 12:00  Mon 15:00  Tue 15:00
UNCLE        sidewalk  Mon 11:00  Mon 13:00  Mon 16:00  Wed 12:00
UNCLE        sign      Mon 16:00  Mon 16:00  Tue 9:00   Tue 15:00
KID          lemons    Mon 16:00  Mon 16:00  Tue 10:00  Tue 15:00
GRAN         permit    Tue 10:00  Tue 10:00  Tue 11:00
You would open on Tue 11:00.
> wait 8
Mon 9:00   GRAN takes a number at Photos, for photo.
Mon 9:00   UNCLE takes a number at Records, for address.
Mon 9:00   KID takes a number at Health, for recipe.
Mon 9:00   Otto Crabb takes a number at Records, for address.
Mon 9:00   Bea Crabb takes a number at Photos, for photo.
Mon 9:00   Zed Crabb takes a number at Health, for recipe.
Mon 9:00   Ada Pruitt takes a number at Photos, for photo.
Mon 9:00   Hal Pruitt takes a number at Records, for address.
Mon 9:00   Viv Pruitt takes a number at Health, for recipe.
Mon 9:00   UNCLE pays Mrs. Dewey $2 for address.
Mon 9:00   KID pays Dr. Pith $2 for recipe.
Mon 10:00  GRAN pays Mr. Flash $2 for photo.
Mon 11:00  GRAN gets a stamp: [PASSPORT PHOTO * expires Tue 9:00]
Mon 11:00  UNCLE gets a stamp: [PROOF OF ADDRESS * expires Tue 15:00]
Mon 11:00  KID gets a stamp: [RECIPE DISCLOSURE * expires Tue 13:00]
Mon 11:00  GRAN takes a number at Photos, for id.
Mon 11:00  UNCLE takes a number at Zoning, for sidewalk.
Mon 11:00  KID has a COMPLAINT for Photos, about the font on the tickets.
Mon 11:00  Bea Crabb gives up a place at Photos.
Mon 11:00  Bea Crabb takes a number at Photos, for photo.
Mon 11:00  Ada Pruitt checks the family's schedule, and won't pay for photo.
Mon 12:00  Ada Pruitt takes a number at Photos, for photo.
Mon 13:00  Otto Crabb gets a stamp: [PROOF OF ADDRESS * expires Wed 9:00]
Mon 13:00  Otto Crabb takes a number at Photos, for id.
Mon 13:00  GRAN pays Mr. Flash $3 for id.
Mon 14:00  GRAN gets a stamp: [VENDOR ID * expires Wed 12:00]
Mon 14:00  GRAN takes a number at Records, for tax.
Mon 15:00  Zed Crabb gets a stamp: [RECIPE DISCLOSURE * expires Wed 9:00]
Mon 15:00  Zed Crabb takes a number at Zoning, for sidewalk.
Mon 16:00  Hal Pruitt gets a stamp: [PROOF OF ADDRESS * expires Wed 12:00]
Mon 16:00  Hal Pruitt takes a number at Photos, for id.
Mon 16:00  UNCLE pays Mr. Sloe $4 for sidewalk.
Tue 9:00   KID is free again.
Tue 9:00   Viv Pruitt gets a stamp: [RECIPE DISCLOSURE * expires Wed 11:00]
Tue 9:00   Your photo has EXPIRED.
Tue 9:00   After a night on the floor, each family gets $5.
Tue 9:00   Viv Pruitt takes a number at Zoning, for sidewalk.

=== Tue 9:00 ==================================================================
PHOTOS   Mr. Flash, 1h each, lunch 12-13       next opening Tue 14:00
  < #18 Bea Crabb: photo < #19 Ada Pruitt: photo < #20 Otto Crabb: id
  < #24 Hal Pruitt: id
RECORDS  Mrs. Dewey, 2h each, lunch 13-14      next opening Tue 12:00
  < [#21 stranger] < #22 GRAN: tax
HEALTH   Dr. Pith, 2h each, lunch 11-13        next opening Tue 9:00
ZONING   Mr. Sloe, 3h each, lunch 12-13        next opening Wed 10:00
  < [#16 UNCLE: sidewalk] < #23 Zed Crabb: sidewalk < #25 Viv Pruitt: sidewalk
PERMITS  Ms. Finch, 1h each, lunch 13-15       next opening Tue 9:00

PAPER     AT       FEE  LASTS  NEEDS            YOURS EXPIRES
photo     Photos   $2   6h                      EXPIRED
address   Records  $2   12h                     Tue 15:00 (6h)
recipe    Health   $2   10h                     Tue 13:00 (4h)
id        Photos   $3   14h    photo address    Wed 12:00 (11h)
sidewalk  Zoning   $4   12h    address          -
tax       Records  $2   8h     id               -
sign      Permits  $3   6h     id sidewalk      -
lemons    Health   $3   5h     id recipe        -
permit    Permits  $5          tax sign lemons  -
Crabbs   $23  address (8h) recipe (8h)
Pruitts  $23  address (11h) recipe (10h)

You have $14 and 1 complaint form.
  GRAN  holds #22 at Records: called Tue 10:00, tax stamped Tue 12:00
        then permit
  UNCLE is at the Zoning window: sidewalk stamped Tue 11:00
        then sign
  KID   is free
        then lemons
> wait 8
Tue 9:00   KID takes a number at Health, for lemons.
Tue 9:00   KID pays Dr. Pith $3 for lemons.
Tue 10:00  Bea Crabb gets a stamp: [PASSPORT PHOTO * expires Tue 16:00]
Tue 10:00  Bea Crabb takes a number at Records, for tax.
Tue 10:00  GRAN pays Mrs. Dewey $2 for tax.
Tue 11:00  Ada Pruitt gets a stamp: [PASSPORT PHOTO * expires Wed 9:00]
Tue 11:00  KID gets a stamp: [LEMON INSPECTION * expires Tue 16:00]
Tue 11:00  UNCLE gets a stamp: [SIDEWALK EASEMENT * expires Wed 15:00]
Tue 11:00  Ada Pruitt takes a number at Records, for tax.

=== Tue 11:00 =================================================================
PHOTOS   Mr. Flash, 1h each, lunch 12-13       next opening Tue 14:00
  < #20 Otto Crabb: id < #24 Hal Pruitt: id
RECORDS  Mrs. Dewey, 2h each, lunch 13-14      next opening Wed 9:00
  < [#22 GRAN: tax] < #28 Bea Crabb: tax < #29 Ada Pruitt: tax
HEALTH   Dr. Pith, 2h each, AT LUNCH 11-13     next opening Tue 15:00
  < #27 stranger
ZONING   Mr. Sloe, 3h each, lunch 12-13        next opening Wed 10:00
  < #23 Zed Crabb: sidewalk < #25 Viv Pruitt: sidewalk
PERMITS  Ms. Finch, 1h each, lunch 13-15       next opening Tue 11:00

PAPER     AT       FEE  LASTS  NEEDS            YOURS EXPIRES
photo     Photos   $2   6h                      EXPIRED
address   Records  $2   12h                     Tue 15:00 (4h)
recipe    Health   $2   10h                     Tue 13:00 (2h)
id        Photos   $3   14h    photo address    Wed 12:00 (9h)
sidewalk  Zoning   $4   12h    address          Wed 15:00 (12h)
tax       Records  $2   8h     id               -
sign      Permits  $3   6h     id sidewalk      -
lemons    Health   $3   5h     id recipe        Tue 16:00 (5h)
permit    Permits  $5          tax sign lemons  -
Crabbs   $21  photo (5h) address (6h) recipe (6h)
Pruitts  $21  photo (6h) address (9h) recipe (8h)

You have $9 and 1 complaint form.
  GRAN  is at the Records window: tax stamped Tue 12:00
        then permit
  UNCLE is free
        then sign
  KID   is free
> wait 8
Tue 11:00  UNCLE takes a number at Permits, for sign.
Tue 11:00  UNCLE pays Ms. Finch $3 for sign.
Tue 12:00  Otto Crabb gets a stamp: [VENDOR ID * expires Thu 10:00]
Tue 12:00  GRAN gets a stamp: [TAX NUMBER * expires Wed 12:00]
Tue 12:00  UNCLE gets a stamp: [SIGN APPROVAL * expires Wed 10:00]

=== Tue 12:00 =================================================================
PHOTOS   Mr. Flash, 1h each, AT LUNCH 12-13    next opening Tue 14:00
  < #24 Hal Pruitt: id
RECORDS  Mrs. Dewey, 2h each, lunch 13-14      next opening Wed 9:00
  < #28 Bea Crabb: tax < #29 Ada Pruitt: tax
HEALTH   Dr. Pith, 2h each, AT LUNCH 11-13     next opening Tue 15:00
  < #27 stranger
ZONING   Mr. Sloe, 3h each, AT LUNCH 12-13     next opening Wed 10:00
  < [#23 Zed Crabb: sidewalk] < #25 Viv Pruitt: sidewalk
PERMITS  Ms. Finch, 1h each, lunch 13-15       next opening Tue 12:00

PAPER     AT       FEE  LASTS  NEEDS            YOURS EXPIRES
photo     Photos   $2   6h                      EXPIRED
address   Records  $2   12h                     Tue 15:00 (3h)
recipe    Health   $2   10h                     Tue 13:00 (1h)
id        Photos   $3   14h    photo address    Wed 12:00 (8h)
sidewalk  Zoning   $4   12h    address          Wed 15:00 (11h)
tax       Records  $2   8h     id               Wed 12:00 (8h)
sign      Permits  $3   6h     id sidewalk      Wed 10:00 (6h)
lemons    Health   $3   5h     id recipe        Tue 16:00 (4h)
permit    Permits  $5          tax sign lemons  -
Crabbs   $14  photo (4h) address (5h) recipe (5h) id (14h)
Pruitts  $21  photo (5h) address (8h) recipe (7h)

You have $6 and 1 complaint form.
  GRAN  is free
        then permit
  UNCLE is free
  KID   is free
> wait 8
Tue 12:00  GRAN takes a number at Permits, for permit.
Tue 12:00  Otto Crabb takes a number at Permits, for sign.
Tue 12:00  GRAN pays Ms. Finch $5 for permit.
Tue 13:00  GRAN gets a stamp: [LEMONADE STAND PERMIT * APPROVED]
Tue 13:00  Your recipe has EXPIRED.

   /\/\/\/\/\/\/\/\/\/\/\/\
  |  LEMMON LEMONADE       |
  |  OPEN FOR BUSINESS     |
  |    \_/  \_/  \_/  (_)> |
  |========================|
The Lemmons open their stand on Tue 13:00. You win!
