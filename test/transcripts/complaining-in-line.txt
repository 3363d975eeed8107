Game 3 of PLEASE TAKE A NUMBER

You are the Lemmons. You, the Crabbs and the Pruitts all want the same corner
for a lemonade stand, and the first family to get the permit has it. The
permit takes other papers, which take other papers, and all of them expire.

Type "gran address" to put Gran in line, and Enter alone to let an hour pass.
There's also "help", and "hint".

=== Mon 9:00 ==================================================================
PHOTOS   Mr. Flash, 1h each, lunch 12-13       next opening Mon 9:00
RECORDS  Mrs. Dewey, 2h each, lunch 13-14      next opening Mon 11:00
  < #3 stranger
HEALTH   Dr. Pith, 2h each, lunch 11-13        next opening Mon 9:00
ZONING   Mr. Sloe, 3h each, lunch 12-13        next opening Mon 16:00
  < #1 stranger < #2 stranger
PERMITS  Ms. Finch, 1h each, lunch 13-15       next opening Mon 9:00

PAPER     AT       FEE  LASTS  NEEDS            YOURS EXPIRES
photo     Photos   $2   6h                      -
address   Records  $2   12h                     -
recipe    Health   $2   10h                     -
id        Photos   $3   14h    photo address    -
sidewalk  Zoning   $4   12h    address          -
tax       Records  $2   8h     id               -
sign      Permits  $3   6h     id sidewalk      -
lemons    Health   $3   5h     id recipe        -
permit    Permits  $5          tax sign lemons  -
Crabbs   $22  no valid papers
Pruitts  $22  no valid papers

You have $22 and 2 complaint forms.
  GRAN  is free
  UNCLE is free
  KID   is free
> gran address
GRAN holds #4 at Records: called Mon 11:00, address stamped Mon 13:00.
> complain gran records
GRAN is already in line at Records. To add a complaint: complain gran
> complain gran zoning
GRAN is in line at Records. To give up that place: leave gran
> schedule
THE LEMMONS  PAPER    JOINS    CALLED     STAMPED    EXPIRES
GRAN         address  in line  Mon 11:00  Mon 13:00  Wed 9:00
You wouldn't open.
> look
=== Mon 9:00 ==================================================================
PHOTOS   Mr. Flash, 1h each, lunch 12-13       next opening Mon 9:00
RECORDS  Mrs. Dewey, 2h each, lunch 13-14      next opening Mon 14:00
  < #3 stranger < #4 GRAN: address
HEALTH   Dr. Pith, 2h each, lunch 11-13        next opening Mon 9:00
ZONING   Mr. Sloe, 3h each, lunch 12-13        next opening Mon 16:00
  < #1 stranger < #2 stranger
PERMITS  Ms. Finch, 1h each, lunch 13-15       next opening Mon 9:00

PAPER     AT       FEE  LASTS  NEEDS            YOURS EXPIRES
photo     Photos   $2   6h                      -
address   Records  $2   12h                     -
recipe    Health   $2   10h                     -
id        Photos   $3   14h    photo address    -
sidewalk  Zoning   $4   12h    address          -
tax       Records  $2   8h     id               -
sign      Permits  $3   6h     id sidewalk      -
lemons    Health   $3   5h     id recipe        -
permit    Permits  $5          tax sign lemons  -
Crabbs   $22  no valid papers
Pruitts  $22  no valid papers

You have $22 and 2 complaint forms.
  GRAN  holds #4 at Records: called Mon 11:00, address stamped Mon 13:00
  UNCLE is free
  KID   is free
> complain gran
GRAN holds #4 at Records: called Mon 11:00, address stamped Mon 16:00.
> complain gran records
A family may only complain once a day.
> uncle photo
UNCLE holds #5 at Photos: called Mon 9:00, photo stamped Mon 10:00.
> complain uncle photos
A family may only complain once a day.
> schedule
THE LEMMONS  PAPER    JOINS    CALLED     STAMPED    EXPIRES
UNCLE        photo    in line  Mon 9:00   Mon 10:00  Mon 16:00
GRAN         address  in line  Mon 11:00  Mon 16:00  Wed 12:00
You wouldn't open.
