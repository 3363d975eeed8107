Game 3 of PLEASE TAKE A NUMBER

You are the Lemmons. You, the Crabbs and the Pruitts all want the same corner
for a lemonade stand, and the first family to get the permit has it. The
permit takes other papers, which take other papers, and all of them expire.

Type "gran address" to put Gran in line, and Enter alone to let an hour pass.
There's also "help", and "hint".

=== Mon 9:00 ==================================================================
PHOTOS   Mr. Flash, 1h each, lunch 12-13       next opening Mon 9:00
RECORDS  Mrs. Dewey, 2h each, lunch 13-14      next opening Mon 11:00
  < #3 stranger
HEALTH   Dr. Pith, 2h each, lunch 11-13        next opening Mon 9:00
ZONING   Mr. Sloe, 3h each, lunch 12-13        next opening Mon 16:00
  < #1 stranger < #2 stranger
PERMITS  Ms. Finch, 1h each, lunch 13-15       next opening Mon 9:00

PAPER     AT       FEE  LASTS  NEEDS            YOURS EXPIRES
photo     Photos   $2   6h                      -
address   Records  $2   12h                     -
recipe    Health   $2   10h                     -
id        Photos   $3   14h    photo address    -
sidewalk  Zoning   $4   12h    address          -
tax       Records  $2   8h     id               -
sign      Permits  $3   6h     id sidewalk      -
lemons    Health   $3   5h     id recipe        -
permit    Permits  $5          tax sign lemons  -
Crabbs   $22  no valid papers
Pruitts  $22  no valid papers

You have $22 and 2 complaint forms.
  GRAN  is free
  UNCLE is free
  KID   is free
> errands gran sidewalk
GRAN's errands: sidewalk.
GRAN is STUCK at sidewalk.
> errands kid address
KID's errands: address.
> schedule
THE LEMMONS  PAPER     JOINS      CALLED     STAMPED    EXPIRES
KID          address   Mon 9:00   Mon 11:00  Mon 13:00  Wed 9:00
GRAN         sidewalk  Mon 10:00  Mon 16:00  Tue 11:00  Wed 15:00
You wouldn't open.
> errands gran address
GRAN's errands: address.
> errands kid sidewalk
KID's errands: sidewalk.
> schedule
THE LEMMONS  PAPER     JOINS     CALLED     STAMPED    EXPIRES
GRAN         address   Mon 9:00  Mon 11:00  Mon 13:00  Wed 9:00
KID          sidewalk  Mon 9:00  Mon 16:00  Tue 11:00  Wed 15:00
You wouldn't open.
> wait
Mon 9:00   GRAN takes a number at Records, for address.
Mon 9:00   KID takes a number at Zoning, for sidewalk.
Mon 9:00   Zed Crabb takes a number at Health, for recipe.
Mon 9:00   Otto Crabb takes a number at Records, for address.
Mon 9:00   Viv Pruitt takes a number at Health, for recipe.
Mon 9:00   Hal Pruitt takes a number at Records, for address.
Mon 10:00  Bea Crabb takes a number at Photos, for photo.

=== Mon 10:00 =================================================================
PHOTOS   Mr. Flash, 1h each, lunch 12-13       next opening Mon 11:00
  < #10 Bea Crabb: photo
RECORDS  Mrs. Dewey, 2h each, lunch 13-14      next opening Tue 10:00
  < [#3 stranger] < #4 GRAN: address < #7 Otto Crabb: address
  < #9 Hal Pruitt: address
HEALTH   Dr. Pith, 2h each, lunch 11-13        next opening Mon 15:00
  < [#6 Zed Crabb: recipe] < #8 Viv Pruitt: recipe
ZONING   Mr. Sloe, 3h each, lunch 12-13        next opening Tue 11:00
  < [#1 stranger] < #2 stranger < #5 KID: sidewalk
PERMITS  Ms. Finch, 1h each, lunch 13-15       next opening Mon 10:00

PAPER     AT       FEE  LASTS  NEEDS            YOURS EXPIRES
photo     Photos   $2   6h                      -
address   Records  $2   12h                     -
recipe    Health   $2   10h                     -
id        Photos   $3   14h    photo address    -
sidewalk  Zoning   $4   12h    address          -
tax       Records  $2   8h     id               -
sign      Permits  $3   6h     id sidewalk      -
lemons    Health   $3   5h     id recipe        -
permit    Permits  $5          tax sign lemons  -
Crabbs   $20  no valid papers
Pruitts  $22  no valid papers

You have $22 and 2 complaint forms.
  GRAN  holds #4 at Records: called Mon 11:00, address stamped Mon 13:00
  UNCLE is free
  KID   holds #5 at Zoning: called Mon 16:00, sidewalk stamped Tue 11:00
