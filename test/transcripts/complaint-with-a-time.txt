Game 4 of PLEASE TAKE A NUMBER

You are the Lemmons. You, the Crabbs and the Pruitts all want the same corner
for a lemonade stand, and the first family to get the permit has it. The
permit takes other papers, which take other papers, and all of them expire.

Type "gran address" to put Gran in line, and Enter alone to let an hour pass.
There's also "help", and "hint".

=== Mon 9:00 ==================================================================
PHOTOS   Mr. Flash, 1h each, lunch 12-13       next opening Mon 9:00
RECORDS  Mrs. Dewey, 2h each, lunch 13-14      next opening Mon 11:00
  < #1 stranger
HEALTH   Dr. Pith, 2h each, lunch 11-13        next opening Mon 13:00
  < #3 stranger
ZONING   Mr. Sloe, 3h each, lunch 12-13        next opening Mon 9:00
PERMITS  Ms. Finch, 1h each, lunch 13-15       next opening Mon 10:00
  < #2 stranger

PAPER     AT       FEE  LASTS  NEEDS            YOURS EXPIRES
photo     Photos   $2   6h                      -
address   Records  $2   12h                     -
recipe    Health   $2   10h                     -
id        Photos   $3   14h    photo address    -
sidewalk  Zoning   $4   12h    address          -
tax       Records  $2   8h     id               -
sign      Permits  $3   6h     id sidewalk      -
lemons    Health   $3   5h     id recipe        -
permit    Permits  $5          tax sign lemons  -
Crabbs   $22  no valid papers
Pruitts  $22  no valid papers

You have $22 and 2 complaint forms.
  GRAN  is free
  UNCLE is free
  KID   is free
> errands kid complain zoning at mon 11 recipe
KID's errands: complain zoning at Mon 11:00, recipe.
> errands uncle address sidewalk
UNCLE's errands: address, sidewalk.
> schedule
THE LEMMONS  PAPER     JOINS      CALLED     STAMPED    EXPIRES
UNCLE        address   Mon 9:00   Mon 11:00  Mon 13:00  Wed 9:00
UNCLE        sidewalk  Mon 13:00  Tue 9:00   Tue 12:00  Wed 16:00
KID          recipe    Tue 9:00   Tue 9:00   Tue 11:00  Wed 13:00
You wouldn't open.
> wait 8
Mon 9:00   UNCLE takes a number at Records, for address.
Mon 9:00   Zed Crabb takes a number at Health, for recipe.
Mon 9:00   Otto Crabb takes a number at Records, for address.
Mon 9:00   Bea Crabb has a COMPLAINT for Health, about the complaint form.
Mon 9:00   Hal Pruitt takes a number at Records, for address.
Mon 9:00   Viv Pruitt takes a number at Health, for recipe.
Mon 10:00  Zed Crabb gives up a place at Health.
Mon 10:00  Zed Crabb takes a number at Photos, for photo.
Mon 10:00  Bea Crabb stays in line, and will ask for recipe.

=== Mon 10:00 =================================================================
PHOTOS   Mr. Flash, 1h each, lunch 12-13       next opening Mon 11:00
  < #10 Zed Crabb: photo
RECORDS  Mrs. Dewey, 2h each, lunch 13-14      next opening Tue 10:00
  < [#1 stranger] < #4 UNCLE: address < #6 Otto Crabb: address
  < #8 Hal Pruitt: address
HEALTH   Dr. Pith, 2h each, lunch 11-13        next opening Tue 13:00
  < [#3 stranger] < #7 Bea Crabb: recipe +COMPLAINT < #9 Viv Pruitt: recipe
ZONING   Mr. Sloe, 3h each, lunch 12-13        next opening Mon 10:00
PERMITS  Ms. Finch, 1h each, lunch 13-15       next opening Mon 10:00

PAPER     AT       FEE  LASTS  NEEDS            YOURS EXPIRES
photo     Photos   $2   6h                      -
address   Records  $2   12h                     -
recipe    Health   $2   10h                     -
id        Photos   $3   14h    photo address    -
sidewalk  Zoning   $4   12h    address          -
tax       Records  $2   8h     id               -
sign      Permits  $3   6h     id sidewalk      -
lemons    Health   $3   5h     id recipe        -
permit    Permits  $5          tax sign lemons  -
Crabbs   $22  no valid papers
Pruitts  $22  no valid papers

You have $22 and 2 complaint forms.
  GRAN  is free
  UNCLE holds #4 at Records: called Mon 11:00, address stamped Mon 13:00
        then sidewalk
  KID   is free
        then complain zoning at Mon 11:00, recipe
> wait 8
Mon 11:00  Zed Crabb gets a stamp: [PASSPORT PHOTO * expires Tue 9:00]
Mon 11:00  KID has a COMPLAINT for Zoning, about the font on the tickets.
Mon 11:00  UNCLE pays Mrs. Dewey $2 for address.
Mon 12:00  Ada Pruitt takes a number at Photos, for photo.
Mon 13:00  UNCLE gets a stamp: [PROOF OF ADDRESS * expires Wed 9:00]
Mon 13:00  UNCLE takes a number at Zoning, for sidewalk.
Mon 14:00  Ada Pruitt gets a stamp: [PASSPORT PHOTO * expires Tue 12:00]
Mon 14:00  Ada Pruitt has a COMPLAINT for Health, about the font on the tickets.

=== Mon 14:00 =================================================================
PHOTOS   Mr. Flash, 1h each, lunch 12-13       next opening Mon 14:00
RECORDS  Mrs. Dewey, 2h each, lunch 13-14      next opening Tue 12:00
  < #6 Otto Crabb: address < #8 Hal Pruitt: address < #15 stranger
HEALTH   Dr. Pith, 2h each, lunch 11-13        next opening Wed 9:00
  < [#7 Bea Crabb: recipe +COMPLAINT] < #9 Viv Pruitt: recipe
  < #16 Ada Pruitt +COMPLAINT
ZONING   Mr. Sloe, 3h each, lunch 12-13        next opening Tue 16:00
  < [#11 stranger] < #12 KID +COMPLAINT < #14 UNCLE: sidewalk
PERMITS  Ms. Finch, 1h each, AT LUNCH 13-15    next opening Mon 15:00

PAPER     AT       FEE  LASTS  NEEDS            YOURS EXPIRES
photo     Photos   $2   6h                      -
address   Records  $2   12h                     Wed 9:00 (11h)
recipe    Health   $2   10h                     -
id        Photos   $3   14h    photo address    -
sidewalk  Zoning   $4   12h    address          -
tax       Records  $2   8h     id               -
sign      Permits  $3   6h     id sidewalk      -
lemons    Health   $3   5h     id recipe        -
permit    Permits  $5          tax sign lemons  -
Crabbs   $18  photo (3h)
Pruitts  $20  photo (6h)

You have $20 and 1 complaint form.
  GRAN  is free
  UNCLE holds #14 at Zoning: called Tue 13:00, sidewalk stamped Tue 16:00
  KID   holds #12 at Zoning: called Mon 15:00, free Tue 12:00
        then recipe
> schedule
THE LEMMONS  PAPER     JOINS      CALLED     STAMPED    EXPIRES
UNCLE        sidewalk  in line    Tue 13:00  Tue 16:00  Thu 12:00
KID          recipe    Tue 12:00  Wed 9:00   Wed 11:00  Thu 13:00
You wouldn't open.
