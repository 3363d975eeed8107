Game 3 of PLEASE TAKE A NUMBER

You are the Lemmons. You, the Crabbs and the Pruitts all want the same corner
for a lemonade stand, and the first family to get the permit has it. The
permit takes other papers, which take other papers, and all of them expire.

Type "gran address" to put Gran in line, and Enter alone to let an hour pass.
There's also "help", and "hint".

=== Mon 9:00 ==================================================================
PHOTOS   Mr. Flash, 1h each, lunch 12-13       next opening Mon 9:00
RECORDS  Mrs. Dewey, 2h each, lunch 13-14      next opening Mon 11:00
  < #3 stranger
HEALTH   Dr. Pith, 2h each, lunch 11-13        next opening Mon 9:00
ZONING   Mr. Sloe, 3h each, lunch 12-13        next opening Mon 16:00
  < #1 stranger < #2 stranger
PERMITS  Ms. Finch, 1h each, lunch 13-15       next opening Mon 9:00

PAPER     AT       FEE  LASTS  NEEDS            YOURS EXPIRES
photo     Photos   $2   6h                      -
address   Records  $2   12h                     -
recipe    Health   $2   10h                     -
id        Photos   $3   14h    photo address    -
sidewalk  Zoning   $4   12h    address          -
tax       Records  $2   8h     id               -
sign      Permits  $3   6h     id sidewalk      -
lemons    Health   $3   5h     id recipe        -
permit    Permits  $5          tax sign lemons  -
Crabbs   $22  no valid papers
Pruitts  $22  no valid papers

You have $22 and 2 complaint forms.
  GRAN  is free
  UNCLE is free
  KID   is free
> kid sidewalk
KID holds #4 at Zoning: called Mon 16:00, BUT with no address yet.
> complain gran zoning
GRAN holds #5 at Zoning: called Tue 9:00, free Tue 15:00.
> uncle recipe
UNCLE holds #6 at Health: called Mon 9:00, recipe stamped Mon 11:00.
> wait
Mon 9:00   Bea Crabb takes a number at Photos, for photo.
Mon 9:00   Zed Crabb takes a number at Zoning, for sidewalk.
Mon 9:00   Otto Crabb has a COMPLAINT for Records, about the font on the tickets.
Mon 9:00   Hal Pruitt takes a number at Records, for address.
Mon 9:00   Viv Pruitt takes a number at Zoning, for sidewalk.
Mon 9:00   Bea Crabb checks the family's schedule, and won't pay for photo.
Mon 9:00   UNCLE pays Dr. Pith $2 for recipe.
Mon 10:00  Bea Crabb takes a number at Photos, for photo.
Mon 10:00  Otto Crabb stays in line, and will ask for address.

=== Mon 10:00 =================================================================
PHOTOS   Mr. Flash, 1h each, lunch 12-13       next opening Mon 11:00
  < #12 Bea Crabb: photo
RECORDS  Mrs. Dewey, 2h each, lunch 13-14      next opening Tue 10:00
  < [#3 stranger] < #9 Otto Crabb: address +COMPLAINT < #10 Hal Pruitt: address
HEALTH   Dr. Pith, 2h each, lunch 11-13        next opening Mon 13:00
  < [#6 UNCLE: recipe]
ZONING   Mr. Sloe, 3h each, lunch 12-13        next opening Wed 16:00
  < [#1 stranger] < #2 stranger < #4 KID: sidewalk < #5 GRAN +COMPLAINT
  < #8 Zed Crabb: sidewalk < #11 Viv Pruitt: sidewalk
PERMITS  Ms. Finch, 1h each, lunch 13-15       next opening Mon 10:00

PAPER     AT       FEE  LASTS  NEEDS            YOURS EXPIRES
photo     Photos   $2   6h                      -
address   Records  $2   12h                     -
recipe    Health   $2   10h                     -
id        Photos   $3   14h    photo address    -
sidewalk  Zoning   $4   12h    address          -
tax       Records  $2   8h     id               -
sign      Permits  $3   6h     id sidewalk      -
lemons    Health   $3   5h     id recipe        -
permit    Permits  $5          tax sign lemons  -
Crabbs   $22  no valid papers
Pruitts  $22  no valid papers

You have $20 and 1 complaint form.
  GRAN  holds #5 at Zoning: called Tue 9:00, free Tue 15:00
  UNCLE is at the Health window: recipe stamped Mon 11:00
  KID   holds #4 at Zoning: called Mon 16:00, BUT with no address yet
> leave uncle
UNCLE is at the window, and the clerk hasn't finished.
> uncle lemons
UNCLE is at the window, and the clerk hasn't finished.
> wait 7
Mon 11:00  Bea Crabb gets a stamp: [PASSPORT PHOTO * expires Tue 9:00]
Mon 11:00  UNCLE gets a stamp: [RECIPE DISCLOSURE * expires Tue 13:00]

=== Mon 11:00 =================================================================
PHOTOS   Mr. Flash, 1h each, lunch 12-13       next opening Mon 11:00
RECORDS  Mrs. Dewey, 2h each, lunch 13-14      next opening Tue 10:00
  < #9 Otto Crabb: address +COMPLAINT < #10 Hal Pruitt: address
HEALTH   Dr. Pith, 2h each, AT LUNCH 11-13     next opening Mon 13:00
ZONING   Mr. Sloe, 3h each, lunch 12-13        next opening Wed 16:00
  < [#1 stranger] < #2 stranger < #4 KID: sidewalk < #5 GRAN +COMPLAINT
  < #8 Zed Crabb: sidewalk < #11 Viv Pruitt: sidewalk
PERMITS  Ms. Finch, 1h each, lunch 13-15       next opening Mon 11:00

PAPER     AT       FEE  LASTS  NEEDS            YOURS EXPIRES
photo     Photos   $2   6h                      -
address   Records  $2   12h                     -
recipe    Health   $2   10h                     Tue 13:00 (10h)
id        Photos   $3   14h    photo address    -
sidewalk  Zoning   $4   12h    address          -
tax       Records  $2   8h     id               -
sign      Permits  $3   6h     id sidewalk      -
lemons    Health   $3   5h     id recipe        -
permit    Permits  $5          tax sign lemons  -
Crabbs   $20  photo (6h)
Pruitts  $22  no valid papers

You have $20 and 1 complaint form.
  GRAN  holds #5 at Zoning: called Tue 9:00, free Tue 15:00
  UNCLE is free
  KID   holds #4 at Zoning: called Mon 16:00, BUT with no address yet
> wait 6
Mon 12:00  Ada Pruitt takes a number at Photos, for photo.
Mon 14:00  Ada Pruitt gets a stamp: [PASSPORT PHOTO * expires Tue 12:00]
Mon 14:00  Bea Crabb takes a number at Health, for recipe.
Mon 16:00  Otto Crabb gets a stamp: [PROOF OF ADDRESS * expires Wed 12:00]
Mon 16:00  Bea Crabb gets a stamp: [RECIPE DISCLOSURE * expires Wed 10:00]
Mon 16:00  Bea Crabb takes a number at Photos, for id.
Mon 16:00  KID is DENIED sidewalk: "And where is your Proof of Address?"
Tue 9:00   Bea Crabb gets a stamp: [VENDOR ID * expires Wed 15:00]
Tue 9:00   KID is free again.
Tue 9:00   The Crabbs' photo has expired.
Tue 9:00   After a night on the floor, each family gets $5.
Tue 9:00   Ada Pruitt takes a number at Health, for recipe.

=== Tue 9:00 ==================================================================
PHOTOS   Mr. Flash, 1h each, lunch 12-13       next opening Tue 9:00
RECORDS  Mrs. Dewey, 2h each, lunch 13-14      next opening Tue 12:00
  < [#10 Hal Pruitt: address] < #13 stranger
HEALTH   Dr. Pith, 2h each, lunch 11-13        next opening Tue 13:00
  < #18 Ada Pruitt: recipe
ZONING   Mr. Sloe, 3h each, lunch 12-13        next opening Wed 14:00
  < #5 GRAN +COMPLAINT < #8 Zed Crabb: sidewalk < #11 Viv Pruitt: sidewalk
PERMITS  Ms. Finch, 1h each, lunch 13-15       next opening Tue 9:00

PAPER     AT       FEE  LASTS  NEEDS            YOURS EXPIRES
photo     Photos   $2   6h                      -
address   Records  $2   12h                     -
recipe    Health   $2   10h                     Tue 13:00 (4h)
id        Photos   $3   14h    photo address    -
sidewalk  Zoning   $4   12h    address          -
tax       Records  $2   8h     id               -
sign      Permits  $3   6h     id sidewalk      -
lemons    Health   $3   5h     id recipe        -
permit    Permits  $5          tax sign lemons  -
Crabbs   $18  address (11h) recipe (9h) id (14h)
Pruitts  $23  photo (3h)

You have $25 and 1 complaint form.
  GRAN  holds #5 at Zoning: called Tue 9:00, free Tue 15:00
  UNCLE is free
  KID   is free
> complain gran
GRAN already has a complaint to make.
> complain uncle permits
UNCLE holds #19 at Permits: called Tue 9:00, free Tue 12:00.
> complain kid photos
You've used all your complaint forms.
