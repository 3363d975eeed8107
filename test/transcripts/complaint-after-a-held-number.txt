Game 9 of PLEASE TAKE A NUMBER

You are the Lemmons. You, the Crabbs and the Pruitts all want the same corner
for a lemonade stand, and the first family to get the permit has it. The
permit takes other papers, which take other papers, and all of them expire.

Type "gran address" to put Gran in line, and Enter alone to let an hour pass.
There's also "help", and "hint".

=== Mon 9:00 ==================================================================
PHOTOS   Mr. Flash, 1h each, lunch 12-13       next opening Mon 11:00
  < #1 stranger < #3 stranger
RECORDS  Mrs. Dewey, 2h each, lunch 13-14      next opening Mon 11:00
  < #2 stranger
HEALTH   Dr. Pith, 2h each, lunch 11-13        next opening Mon 9:00
ZONING   Mr. Sloe, 3h each, lunch 12-13        next opening Mon 9:00
PERMITS  Ms. Finch, 1h each, lunch 13-15       next opening Mon 9:00

PAPER     AT       FEE  LASTS  NEEDS            YOURS EXPIRES
photo     Photos   $2   6h                      -
address   Records  $2   12h                     -
recipe    Health   $2   10h                     -
id        Photos   $3   14h    photo address    -
sidewalk  Zoning   $4   12h    address          -
tax       Records  $2   8h     id               -
sign      Permits  $3   6h     id sidewalk      -
lemons    Health   $3   5h     id recipe        -
permit    Permits  $5          tax sign lemons  -
Crabbs   $22  no valid papers
Pruitts  $22  no valid papers

You have $22 and 2 complaint forms.
  GRAN  is free
  UNCLE is free
  KID   is free
> gran address
GRAN holds #4 at Records: called Mon 11:00, address stamped Mon 13:00.
> errands gran complain records at mon 10 photo
GRAN's errands: complain records at Mon 10:00, photo.
> schedule
THE LEMMONS  PAPER    JOINS      CALLED     STAMPED    EXPIRES
GRAN         address  in line    Mon 11:00  Mon 13:00  Wed 9:00
GRAN         photo    Tue 10:00  Tue 10:00  Tue 11:00  Wed 9:00
You wouldn't open.
> wait 8
Mon 9:00   Zed Crabb takes a number at Health, for recipe.
Mon 9:00   Bea Crabb takes a number at Photos, for photo.
Mon 9:00   Otto Crabb takes a number at Records, for address.
Mon 9:00   Viv Pruitt takes a number at Health, for recipe.
Mon 9:00   Ada Pruitt takes a number at Photos, for photo.
Mon 9:00   Hal Pruitt takes a number at Records, for address.
Mon 11:00  Zed Crabb gets a stamp: [RECIPE DISCLOSURE * expires Tue 13:00]
Mon 11:00  GRAN pays Mrs. Dewey $2 for address.
Mon 12:00  Bea Crabb gets a stamp: [PASSPORT PHOTO * expires Tue 10:00]
Mon 13:00  GRAN gets a stamp: [PROOF OF ADDRESS * expires Wed 9:00]
Mon 13:00  GRAN has a COMPLAINT for Records, about the font on the tickets.
Mon 14:00  Ada Pruitt gets a stamp: [PASSPORT PHOTO * expires Tue 12:00]
Mon 14:00  Ada Pruitt has a COMPLAINT for Photos, about the font on the tickets.

=== Mon 14:00 =================================================================
PHOTOS   Mr. Flash, 1h each, lunch 12-13       next opening Tue 9:00
  < #12 Ada Pruitt +COMPLAINT
RECORDS  Mrs. Dewey, 2h each, lunch 13-14      next opening Tue 15:00
  < #7 Otto Crabb: address < #10 Hal Pruitt: address < #11 GRAN +COMPLAINT
HEALTH   Dr. Pith, 2h each, lunch 11-13        next opening Mon 15:00
  < [#8 Viv Pruitt: recipe]
ZONING   Mr. Sloe, 3h each, lunch 12-13        next opening Mon 14:00
PERMITS  Ms. Finch, 1h each, AT LUNCH 13-15    next opening Mon 15:00

PAPER     AT       FEE  LASTS  NEEDS            YOURS EXPIRES
photo     Photos   $2   6h                      -
address   Records  $2   12h                     Wed 9:00 (11h)
recipe    Health   $2   10h                     -
id        Photos   $3   14h    photo address    -
sidewalk  Zoning   $4   12h    address          -
tax       Records  $2   8h     id               -
sign      Permits  $3   6h     id sidewalk      -
lemons    Health   $3   5h     id recipe        -
permit    Permits  $5          tax sign lemons  -
Crabbs   $18  photo (4h) recipe (7h)
Pruitts  $18  photo (6h)

You have $20 and 1 complaint form.
  GRAN  holds #11 at Records: called Tue 10:00, free Tue 15:00
        then photo
  UNCLE is free
  KID   is free
> wait 8
Mon 14:00  Bea Crabb takes a number at Photos, for id.
Mon 15:00  Viv Pruitt gets a stamp: [RECIPE DISCLOSURE * expires Wed 9:00]
Mon 15:00  Zed Crabb takes a number at Health, for recipe.
Mon 15:00  Viv Pruitt takes a number at Photos, for id.
Mon 16:00  Otto Crabb gets a stamp: [PROOF OF ADDRESS * expires Wed 12:00]
Mon 16:00  Otto Crabb takes a number at Zoning, for sidewalk.
Tue 9:00   After a night on the floor, each family gets $5.
Tue 9:00   Ada Pruitt takes a number at Zoning, for sidewalk.
Tue 10:00  Bea Crabb gets a stamp: [VENDOR ID * expires Wed 16:00]
Tue 10:00  Hal Pruitt gets a stamp: [PROOF OF ADDRESS * expires Wed 14:00]
Tue 10:00  The Crabbs' photo has expired.
Tue 10:00  Bea Crabb takes a number at Records, for tax.
Tue 10:00  Hal Pruitt takes a number at Records, for tax.
Tue 11:00  Viv Pruitt gets a stamp: [VENDOR ID * expires Thu 9:00]
Tue 11:00  Zed Crabb gets a stamp: [RECIPE DISCLOSURE * expires Wed 13:00]
Tue 11:00  Otto Crabb gets a stamp: [SIDEWALK EASEMENT * expires Wed 15:00]
Tue 11:00  Otto Crabb takes a number at Permits, for sign.
Tue 11:00  Zed Crabb takes a number at Health, for lemons.
Tue 12:00  Otto Crabb gets a stamp: [SIGN APPROVAL * expires Wed 10:00]
Tue 12:00  The Pruitts' photo has expired.
Tue 12:00  Viv Pruitt takes a number at Health, for lemons.

=== Tue 14:00 =================================================================
PHOTOS   Mr. Flash, 1h each, lunch 12-13       next opening Tue 14:00
RECORDS  Mrs. Dewey, 2h each, lunch 13-14      next opening Wed 11:00
  < [#11 GRAN +COMPLAINT] < #20 Bea Crabb: tax < #21 Hal Pruitt: tax
HEALTH   Dr. Pith, 2h each, lunch 11-13        next opening Wed 13:00
  < [#23 Zed Crabb: lemons] < #24 Viv Pruitt: lemons < #25 stranger
ZONING   Mr. Sloe, 3h each, lunch 12-13        next opening Wed 10:00
  < [#18 Ada Pruitt: sidewalk] < #19 stranger
PERMITS  Ms. Finch, 1h each, AT LUNCH 13-15    next opening Tue 15:00

PAPER     AT       FEE  LASTS  NEEDS            YOURS EXPIRES
photo     Photos   $2   6h                      -
address   Records  $2   12h                     Wed 9:00 (3h)
recipe    Health   $2   10h                     -
id        Photos   $3   14h    photo address    -
sidewalk  Zoning   $4   12h    address          -
tax       Records  $2   8h     id               -
sign      Permits  $3   6h     id sidewalk      -
lemons    Health   $3   5h     id recipe        -
permit    Permits  $5          tax sign lemons  -
Crabbs   $6   address (6h) recipe (7h) id (10h) sidewalk (9h) sign (4h)
Pruitts  $14  address (8h) recipe (3h) id (11h)

You have $25 and 1 complaint form.
  GRAN  is at the Records window: free Tue 15:00
        then photo
  UNCLE is free
  KID   is free
> wait 8
Tue 15:00  GRAN is free again.
Tue 15:00  Zed Crabb gets a stamp: [LEMON INSPECTION * expires Wed 12:00]
Tue 15:00  Ada Pruitt gets a stamp: [SIDEWALK EASEMENT * expires Thu 11:00]
Tue 15:00  Ada Pruitt takes a number at Permits, for sign.

=== Tue 15:00 =================================================================
PHOTOS   Mr. Flash, 1h each, lunch 12-13       next opening Tue 15:00
RECORDS  Mrs. Dewey, 2h each, lunch 13-14      next opening Wed 11:00
  < #20 Bea Crabb: tax < #21 Hal Pruitt: tax
HEALTH   Dr. Pith, 2h each, lunch 11-13        next opening Wed 13:00
  < #24 Viv Pruitt: lemons < #25 stranger
ZONING   Mr. Sloe, 3h each, lunch 12-13        next opening Wed 10:00
  < #19 stranger
PERMITS  Ms. Finch, 1h each, lunch 13-15       next opening Tue 16:00
  < #26 Ada Pruitt: sign

PAPER     AT       FEE  LASTS  NEEDS            YOURS EXPIRES
photo     Photos   $2   6h                      -
address   Records  $2   12h                     Wed 9:00 (2h)
recipe    Health   $2   10h                     -
id        Photos   $3   14h    photo address    -
sidewalk  Zoning   $4   12h    address          -
tax       Records  $2   8h     id               -
sign      Permits  $3   6h     id sidewalk      -
lemons    Health   $3   5h     id recipe        -
permit    Permits  $5          tax sign lemons  -
Crabbs   $6   address (5h) recipe (6h) id (9h) sidewalk (8h) sign (3h) lemons (5h)
Pruitts  $14  address (7h) recipe (2h) id (10h) sidewalk (12h)

You have $25 and 1 complaint form.
  GRAN  is free
        then photo
  UNCLE is free
  KID   is free
