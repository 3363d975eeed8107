Game 3 of PLEASE TAKE A NUMBER

You are the Lemmons. You, the Crabbs and the Pruitts all want the same corner
for a lemonade stand, and the first family to get the permit has it. The
permit takes other papers, which take other papers, and all of them expire.

Type "gran address" to put Gran in line, and Enter alone to let an hour pass.
There's also "help", and "hint".

=== Mon 9:00 ==================================================================
PHOTOS   Mr. Flash, 1h each, lunch 12-13       next opening Mon 9:00
RECORDS  Mrs. Dewey, 2h each, lunch 13-14      next opening Mon 11:00
  < #3 stranger
HEALTH   Dr. Pith, 2h each, lunch 11-13        next opening Mon 9:00
ZONING   Mr. Sloe, 3h each, lunch 12-13        next opening Mon 16:00
  < #1 stranger < #2 stranger
PERMITS  Ms. Finch, 1h each, lunch 13-15       next opening Mon 9:00

PAPER     AT       FEE  LASTS  NEEDS            YOURS EXPIRES
photo     Photos   $2   6h                      -
address   Records  $2   12h                     -
recipe    Health   $2   10h                     -
id        Photos   $3   14h    photo address    -
sidewalk  Zoning   $4   12h    address          -
tax       Records  $2   8h     id               -
sign      Permits  $3   6h     id sidewalk      -
lemons    Health   $3   5h     id recipe        -
permit    Permits  $5          tax sign lemons  -
Crabbs   $22  no valid papers
Pruitts  $22  no valid papers

You have $22 and 2 complaint forms.
  GRAN  is free
  UNCLE is free
  KID   is free
> gran address
GRAN holds #4 at Records: called Mon 11:00, address stamped Mon 13:00.
> errands gran photo recipe
GRAN's errands: photo, recipe.
> complain uncle permits
UNCLE holds #5 at Permits: called Mon 9:00, free Mon 12:00.
> errands uncle photo
UNCLE's errands: photo.
> schedule
THE LEMMONS  PAPER    JOINS      CALLED     STAMPED    EXPIRES
GRAN         address  in line    Mon 11:00  Mon 13:00  Wed 9:00
UNCLE        photo    Mon 12:00  Mon 13:00  Mon 14:00  Tue 12:00
GRAN         photo    Mon 13:00  Mon 14:00  Mon 15:00  Tue 13:00
GRAN         recipe   Mon 15:00  Mon 15:00  Tue 9:00   Wed 11:00
You wouldn't open.
> leave gran
GRAN is free.
> errands gran
GRAN's errands: photo, recipe.
> hint
Gran suggests: kid recipe, gran photo, wait
> wait 3
Mon 9:00   GRAN takes a number at Photos, for photo.
Mon 9:00   Zed Crabb takes a number at Health, for recipe.
Mon 9:00   Bea Crabb takes a number at Photos, for photo.
Mon 9:00   Otto Crabb takes a number at Records, for address.
Mon 9:00   Ada Pruitt takes a number at Photos, for photo.
Mon 9:00   Viv Pruitt takes a number at Health, for recipe.
Mon 9:00   Hal Pruitt takes a number at Records, for address.
Mon 9:00   GRAN pays Mr. Flash $2 for photo.
Mon 10:00  GRAN gets a stamp: [PASSPORT PHOTO * expires Mon 16:00]
Mon 10:00  GRAN takes a number at Health, for recipe.
Mon 11:00  Bea Crabb gets a stamp: [PASSPORT PHOTO * expires Tue 9:00]
Mon 11:00  Zed Crabb gets a stamp: [RECIPE DISCLOSURE * expires Tue 13:00]
Mon 11:00  Bea Crabb takes a number at Photos, for id.
Mon 11:00  Zed Crabb takes a number at Zoning, for sidewalk.
Mon 12:00  Ada Pruitt gets a stamp: [PASSPORT PHOTO * expires Tue 10:00]
Mon 12:00  UNCLE is free again.

=== Mon 12:00 =================================================================
PHOTOS   Mr. Flash, 1h each, AT LUNCH 12-13    next opening Mon 14:00
  < #14 Bea Crabb: id
RECORDS  Mrs. Dewey, 2h each, lunch 13-14      next opening Tue 10:00
  < [#9 Otto Crabb: address] < #12 Hal Pruitt: address < #16 stranger
HEALTH   Dr. Pith, 2h each, AT LUNCH 11-13     next opening Tue 9:00
  < #11 Viv Pruitt: recipe < #13 GRAN: recipe
ZONING   Mr. Sloe, 3h each, AT LUNCH 12-13     next opening Tue 11:00
  < #2 stranger < #15 Zed Crabb: sidewalk
PERMITS  Ms. Finch, 1h each, lunch 13-15       next opening Mon 12:00

PAPER     AT       FEE  LASTS  NEEDS            YOURS EXPIRES
photo     Photos   $2   6h                      Mon 16:00 (4h)
address   Records  $2   12h                     -
recipe    Health   $2   10h                     -
id        Photos   $3   14h    photo address    -
sidewalk  Zoning   $4   12h    address          -
tax       Records  $2   8h     id               -
sign      Permits  $3   6h     id sidewalk      -
lemons    Health   $3   5h     id recipe        -
permit    Permits  $5          tax sign lemons  -
Crabbs   $16  photo (5h) recipe (9h)
Pruitts  $20  photo (6h)

You have $20 and 1 complaint form.
  GRAN  holds #13 at Health: called Mon 15:00, recipe stamped Tue 9:00
  UNCLE is free
        then photo
  KID   is free
