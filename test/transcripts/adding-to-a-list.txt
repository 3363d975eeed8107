Game 3 of PLEASE TAKE A NUMBER

You are the Lemmons. You, the Crabbs and the Pruitts all want the same corner
for a lemonade stand, and the first family to get the permit has it. The
permit takes other papers, which take other papers, and all of them expire.

Type "gran address" to put Gran in line, and Enter alone to let an hour pass.
There's also "help", and "hint".

=== Mon 9:00 ==================================================================
PHOTOS   Mr. Flash, 1h each, lunch 12-13       next opening Mon 9:00
RECORDS  Mrs. Dewey, 2h each, lunch 13-14      next opening Mon 11:00
  < #3 stranger
HEALTH   Dr. Pith, 2h each, lunch 11-13        next opening Mon 9:00
ZONING   Mr. Sloe, 3h each, lunch 12-13        next opening Mon 16:00
  < #1 stranger < #2 stranger
PERMITS  Ms. Finch, 1h each, lunch 13-15       next opening Mon 9:00

PAPER     AT       FEE  LASTS  NEEDS            YOURS EXPIRES
photo     Photos   $2   6h                      -
address   Records  $2   12h                     -
recipe    Health   $2   10h                     -
id        Photos   $3   14h    photo address    -
sidewalk  Zoning   $4   12h    address          -
tax       Records  $2   8h     id               -
sign      Permits  $3   6h     id sidewalk      -
lemons    Health   $3   5h     id recipe        -
permit    Permits  $5          tax sign lemons  -
Crabbs   $22  no valid papers
Pruitts  $22  no valid papers

You have $22 and 2 complaint forms.
  GRAN  is free
  UNCLE is free
  KID   is free
> gran address
GRAN holds #4 at Records: called Mon 11:00, address stamped Mon 13:00.
> errands gran photo at mon 10 id
GRAN's errands: photo at Mon 10:00, id.
> wait
Mon 9:00   Zed Crabb takes a number at Health, for recipe.
Mon 9:00   Otto Crabb takes a number at Records, for address.
Mon 9:00   Bea Crabb has a COMPLAINT for Health, about the complaint form.
Mon 9:00   Hal Pruitt takes a number at Records, for address.
Mon 9:00   Viv Pruitt takes a number at Health, for recipe.
Mon 9:00   Zed Crabb checks the family's schedule, and won't pay for recipe.
Mon 10:00  Bea Crabb stays in line, and will ask for recipe.
Mon 10:00  Zed Crabb takes a number at Photos, for photo.
Mon 10:00  Ada Pruitt has a COMPLAINT for Health, about the wait.

=== Mon 10:00 =================================================================
PHOTOS   Mr. Flash, 1h each, lunch 12-13       next opening Mon 11:00
  < #10 Zed Crabb: photo
RECORDS  Mrs. Dewey, 2h each, lunch 13-14      next opening Tue 10:00
  < [#3 stranger] < #4 GRAN: address < #6 Otto Crabb: address
  < #8 Hal Pruitt: address
HEALTH   Dr. Pith, 2h each, lunch 11-13        next opening Tue 16:00
  < #7 Bea Crabb: recipe +COMPLAINT < #9 Viv Pruitt: recipe
  < #11 Ada Pruitt +COMPLAINT
ZONING   Mr. Sloe, 3h each, lunch 12-13        next opening Mon 16:00
  < [#1 stranger] < #2 stranger
PERMITS  Ms. Finch, 1h each, lunch 13-15       next opening Mon 10:00

PAPER     AT       FEE  LASTS  NEEDS            YOURS EXPIRES
photo     Photos   $2   6h                      -
address   Records  $2   12h                     -
recipe    Health   $2   10h                     -
id        Photos   $3   14h    photo address    -
sidewalk  Zoning   $4   12h    address          -
tax       Records  $2   8h     id               -
sign      Permits  $3   6h     id sidewalk      -
lemons    Health   $3   5h     id recipe        -
permit    Permits  $5          tax sign lemons  -
Crabbs   $22  no valid papers
Pruitts  $22  no valid papers

You have $22 and 2 complaint forms.
  GRAN  holds #4 at Records: called Mon 11:00, address stamped Mon 13:00
        then photo at Mon 10:00, id
  UNCLE is free
  KID   is free
> wait
Mon 11:00  Zed Crabb gets a stamp: [PASSPORT PHOTO * expires Tue 9:00]
Mon 11:00  Viv Pruitt gives up a place at Health.
Mon 11:00  Ada Pruitt stays in line, and will ask for recipe.

=== Mon 11:00 =================================================================
PHOTOS   Mr. Flash, 1h each, lunch 12-13       next opening Mon 11:00
RECORDS  Mrs. Dewey, 2h each, lunch 13-14      next opening Tue 10:00
  < #4 GRAN: address < #6 Otto Crabb: address < #8 Hal Pruitt: address
HEALTH   Dr. Pith, 2h each, AT LUNCH 11-13     next opening Tue 14:00
  < [#7 Bea Crabb: recipe +COMPLAINT] < #11 Ada Pruitt: recipe +COMPLAINT
ZONING   Mr. Sloe, 3h each, lunch 12-13        next opening Mon 16:00
  < [#1 stranger] < #2 stranger
PERMITS  Ms. Finch, 1h each, lunch 13-15       next opening Mon 11:00

PAPER     AT       FEE  LASTS  NEEDS            YOURS EXPIRES
photo     Photos   $2   6h                      -
address   Records  $2   12h                     -
recipe    Health   $2   10h                     -
id        Photos   $3   14h    photo address    -
sidewalk  Zoning   $4   12h    address          -
tax       Records  $2   8h     id               -
sign      Permits  $3   6h     id sidewalk      -
lemons    Health   $3   5h     id recipe        -
permit    Permits  $5          tax sign lemons  -
Crabbs   $18  photo (6h)
Pruitts  $22  no valid papers

You have $22 and 2 complaint forms.
  GRAN  holds #4 at Records: called Mon 11:00, address stamped Mon 13:00
        then photo at Mon 10:00, id
  UNCLE is free
  KID   is free
> errands gran photo at mon 10 id tax
GRAN's errands: photo at Mon 10:00, id, tax.
> schedule
THE LEMMONS  PAPER    JOINS      CALLED     STAMPED    EXPIRES
GRAN         address  in line    Mon 11:00  Mon 13:00  Wed 9:00
GRAN         photo    Mon 13:00  Mon 13:00  Mon 14:00  Tue 12:00
GRAN         id       Mon 14:00  Mon 14:00  Mon 15:00  Wed 13:00
GRAN         tax      Mon 15:00  Tue 10:00  Tue 12:00  Wed 12:00
You wouldn't open.
> wait 8
Mon 11:00  Zed Crabb takes a number at Zoning, for sidewalk.
Mon 11:00  GRAN pays Mrs. Dewey $2 for address.
Mon 12:00  Viv Pruitt takes a number at Photos, for photo.
Mon 13:00  GRAN gets a stamp: [PROOF OF ADDRESS * expires Wed 9:00]
Mon 13:00  GRAN takes a number at Photos, for photo.
Mon 14:00  Viv Pruitt gets a stamp: [PASSPORT PHOTO * expires Tue 12:00]
Mon 14:00  GRAN pays Mr. Flash $2 for photo.
Mon 15:00  GRAN gets a stamp: [PASSPORT PHOTO * expires Tue 13:00]
Mon 15:00  GRAN takes a number at Photos, for id.
Mon 15:00  GRAN pays Mr. Flash $3 for id.
Mon 16:00  GRAN gets a stamp: [VENDOR ID * expires Wed 14:00]
Mon 16:00  Otto Crabb gets a stamp: [PROOF OF ADDRESS * expires Wed 12:00]
Mon 16:00  Bea Crabb gets a stamp: [RECIPE DISCLOSURE * expires Wed 10:00]
Mon 16:00  Bea Crabb takes a number at Photos, for id.
Mon 16:00  Otto Crabb takes a number at Records, for tax.
Mon 16:00  GRAN takes a number at Records, for tax.
Tue 9:00   Bea Crabb gets a stamp: [VENDOR ID * expires Wed 15:00]
Tue 9:00   The Crabbs' photo has expired.
Tue 9:00   After a night on the floor, each family gets $5.
Tue 9:00   Viv Pruitt takes a number at Zoning, for sidewalk.
Tue 9:00   Bea Crabb has a COMPLAINT for Zoning, about the font on the tickets.
Tue 10:00  Hal Pruitt gets a stamp: [PROOF OF ADDRESS * expires Wed 14:00]

=== Tue 10:00 =================================================================
PHOTOS   Mr. Flash, 1h each, lunch 12-13       next opening Tue 10:00
RECORDS  Mrs. Dewey, 2h each, lunch 13-14      next opening Tue 15:00
  < #18 Otto Crabb: tax < #19 GRAN: tax
HEALTH   Dr. Pith, 2h each, lunch 11-13        next opening Tue 14:00
  < [#11 Ada Pruitt: recipe +COMPLAINT]
ZONING   Mr. Sloe, 3h each, lunch 12-13        next opening Wed 13:00
  < [#12 Zed Crabb: sidewalk] < #20 Viv Pruitt: sidewalk
  < #21 Bea Crabb +COMPLAINT
PERMITS  Ms. Finch, 1h each, lunch 13-15       next opening Tue 10:00

PAPER     AT       FEE  LASTS  NEEDS            YOURS EXPIRES
photo     Photos   $2   6h                      Tue 13:00 (3h)
address   Records  $2   12h                     Wed 9:00 (7h)
recipe    Health   $2   10h                     -
id        Photos   $3   14h    photo address    Wed 14:00 (12h)
sidewalk  Zoning   $4   12h    address          -
tax       Records  $2   8h     id               -
sign      Permits  $3   6h     id sidewalk      -
lemons    Health   $3   5h     id recipe        -
permit    Permits  $5          tax sign lemons  -
Crabbs   $14  address (10h) recipe (8h) id (13h)
Pruitts  $21  photo (2h) address (12h)

You have $20 and 2 complaint forms.
  GRAN  holds #19 at Records: called Tue 12:00, tax stamped Tue 15:00
  UNCLE is free
  KID   is free
