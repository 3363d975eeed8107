Game 3 of PLEASE TAKE A NUMBER

You are the Lemmons. You, the Crabbs and the Pruitts all want the same corner
for a lemonade stand, and the first family to get the permit has it. The
permit takes other papers, which take other papers, and all of them expire.

Type "gran address" to put Gran in line, and Enter alone to let an hour pass.
There's also "help", and "hint".

=== Mon 9:00 ==================================================================
PHOTOS   Mr. Flash, 1h each, lunch 12-13       next opening Mon 9:00
RECORDS  Mrs. Dewey, 2h each, lunch 13-14      next opening Mon 11:00
  < #3 stranger
HEALTH   Dr. Pith, 2h each, lunch 11-13        next opening Mon 9:00
ZONING   Mr. Sloe, 3h each, lunch 12-13        next opening Mon 16:00
  < #1 stranger < #2 stranger
PERMITS  Ms. Finch, 1h each, lunch 13-15       next opening Mon 9:00

PAPER     AT       FEE  LASTS  NEEDS            YOURS EXPIRES
photo     Photos   $2   6h                      -
address   Records  $2   12h                     -
recipe    Health   $2   10h                     -
id        Photos   $3   14h    photo address    -
sidewalk  Zoning   $4   12h    address          -
tax       Records  $2   8h     id               -
sign      Permits  $3   6h     id sidewalk      -
lemons    Health   $3   5h     id recipe        -
permit    Permits  $5          tax sign lemons  -
Crabbs   $22  no valid papers
Pruitts  $22  no valid papers

You have $22 and 2 complaint forms.
  GRAN  is free
  UNCLE is free
  KID   is free
> errands gran sidewalk at mon 9
GRAN's errands: sidewalk at Mon 9:00.
> errands uncle address at mon 10
UNCLE's errands: address at Mon 10:00.
> errands kid id at mon 9 photo
KID's errands: id at Mon 9:00, photo.
> schedule
THE LEMMONS  PAPER     JOINS      CALLED     STAMPED    EXPIRES
KID          id        Mon 9:00   Mon 9:00   DENIED
KID          photo     Mon 10:00  Mon 10:00  Mon 11:00  Tue 9:00
UNCLE        address   Mon 10:00  Mon 11:00  Mon 13:00  Wed 9:00
GRAN         sidewalk  Mon 9:00   Mon 16:00  Tue 11:00  Wed 15:00
You wouldn't open.
> wait 8
Mon 9:00   GRAN takes a number at Zoning, for sidewalk.
Mon 9:00   KID takes a number at Photos, for id.
Mon 9:00   Zed Crabb takes a number at Health, for recipe.
Mon 9:00   Bea Crabb takes a number at Photos, for photo.
Mon 9:00   Otto Crabb takes a number at Records, for address.
Mon 9:00   Ada Pruitt takes a number at Photos, for photo.
Mon 9:00   Viv Pruitt takes a number at Health, for recipe.
Mon 9:00   Hal Pruitt takes a number at Records, for address.
Mon 9:00   KID is DENIED id: "And where is your Passport Photo?"
Mon 10:00  KID is free again.

=== Mon 10:00 =================================================================
PHOTOS   Mr. Flash, 1h each, lunch 12-13       next opening Mon 13:00
  < #7 Bea Crabb: photo < #9 Ada Pruitt: photo
RECORDS  Mrs. Dewey, 2h each, lunch 13-14      next opening Mon 16:00
  < [#3 stranger] < #8 Otto Crabb: address < #11 Hal Pruitt: address
HEALTH   Dr. Pith, 2h each, lunch 11-13        next opening Mon 15:00
  < [#6 Zed Crabb: recipe] < #10 Viv Pruitt: recipe
ZONING   Mr. Sloe, 3h each, lunch 12-13        next opening Tue 11:00
  < [#1 stranger] < #2 stranger < #4 GRAN: sidewalk
PERMITS  Ms. Finch, 1h each, lunch 13-15       next opening Mon 10:00

PAPER     AT       FEE  LASTS  NEEDS            YOURS EXPIRES
photo     Photos   $2   6h                      -
address   Records  $2   12h                     -
recipe    Health   $2   10h                     -
id        Photos   $3   14h    photo address    -
sidewalk  Zoning   $4   12h    address          -
tax       Records  $2   8h     id               -
sign      Permits  $3   6h     id sidewalk      -
lemons    Health   $3   5h     id recipe        -
permit    Permits  $5          tax sign lemons  -
Crabbs   $20  no valid papers
Pruitts  $22  no valid papers

You have $22 and 2 complaint forms.
  GRAN  holds #4 at Zoning: called Mon 16:00, BUT with no address yet
  UNCLE is free
        then address at Mon 10:00
  KID   is free
        then photo
> schedule
THE LEMMONS  PAPER     JOINS      CALLED     STAMPED    EXPIRES
KID          photo     Mon 10:00  Mon 13:00  Mon 14:00  Tue 12:00
GRAN         sidewalk  in line    Mon 16:00  DENIED
UNCLE        address   Mon 10:00  Mon 16:00  Tue 10:00  Wed 14:00
You wouldn't open.
