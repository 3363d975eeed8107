Game 3 of PLEASE TAKE A NUMBER

You are the Lemmons. You, the Crabbs and the Pruitts all want the same corner
for a lemonade stand, and the first family to get the permit has it. The
permit takes other papers, which take other papers, and all of them expire.

Type "gran address" to put Gran in line, and Enter alone to let an hour pass.
There's also "help", and "hint".

=== Mon 9:00 ==================================================================
PHOTOS   Mr. Flash, 1h each, lunch 12-13       next opening Mon 9:00
RECORDS  Mrs. Dewey, 2h each, lunch 13-14      next opening Mon 11:00
  < #3 stranger
HEALTH   Dr. Pith, 2h each, lunch 11-13        next opening Mon 9:00
ZONING   Mr. Sloe, 3h each, lunch 12-13        next opening Mon 16:00
  < #1 stranger < #2 stranger
PERMITS  Ms. Finch, 1h each, lunch 13-15       next opening Mon 9:00

PAPER     AT       FEE  LASTS  NEEDS            YOURS EXPIRES
photo     Photos   $2   6h                      -
address   Records  $2   12h                     -
recipe    Health   $2   10h                     -
id        Photos   $3   14h    photo address    -
sidewalk  Zoning   $4   12h    address          -
tax       Records  $2   8h     id               -
sign      Permits  $3   6h     id sidewalk      -
lemons    Health   $3   5h     id recipe        -
permit    Permits  $5          tax sign lemons  -
Crabbs   $22  no valid papers
Pruitts  $22  no valid papers

You have $22 and 2 complaint forms.
  GRAN  is free
  UNCLE is free
  KID   is free
> gran photo
GRAN holds #4 at Photos: called Mon 9:00, photo stamped Mon 10:00.
> uncle address
UNCLE holds #5 at Records: called Mon 11:00, address stamped Mon 13:00.
> kid id
KID holds #6 at Photos: called Mon 10:00, BUT with no address yet.
> plans
THE CRABBS  PAPER     JOINS      CALLED     STAMPED    EXPIRES
Zed Crabb   recipe    Mon 9:00   Mon 9:00   Mon 11:00  Tue 13:00
Bea Crabb   photo     Mon 9:00   Mon 11:00  Mon 12:00  Tue 10:00
Otto Crabb  address   Mon 9:00   Mon 14:00  Mon 16:00  Wed 12:00
Otto Crabb  sidewalk  Mon 16:00  Mon 16:00  Tue 11:00  Wed 15:00
Bea Crabb   id        Mon 16:00  Mon 16:00  Tue 9:00   Wed 15:00
Zed Crabb   lemons    Tue 9:00   Tue 9:00   Tue 11:00  Tue 16:00
Bea Crabb   tax       Tue 9:00   Tue 9:00   Tue 11:00  Wed 11:00
Bea Crabb   sign      Tue 11:00  Tue 11:00  Tue 12:00  Wed 10:00
Bea Crabb   permit    Tue 12:00  Tue 12:00  Tue 13:00

THE PRUITTS  PAPER     JOINS      CALLED     STAMPED    EXPIRES
Viv Pruitt   recipe    Mon 9:00   Mon 9:00   Mon 11:00  Tue 13:00
Ada Pruitt   photo     Mon 9:00   Mon 11:00  Mon 12:00  Tue 10:00
Hal Pruitt   address   Mon 9:00   Mon 14:00  Mon 16:00  Wed 12:00
Hal Pruitt   sidewalk  Mon 16:00  Mon 16:00  Tue 11:00  Wed 15:00
Ada Pruitt   id        Mon 16:00  Mon 16:00  Tue 9:00   Wed 15:00
Viv Pruitt   lemons    Tue 9:00   Tue 9:00   Tue 11:00  Tue 16:00
Ada Pruitt   tax       Tue 9:00   Tue 9:00   Tue 11:00  Wed 11:00
Ada Pruitt   sign      Tue 11:00  Tue 11:00  Tue 12:00  Wed 10:00
Ada Pruitt   permit    Tue 12:00  Tue 12:00  Tue 13:00
> wait 8
Mon 9:00   Zed Crabb takes a number at Health, for recipe.
Mon 9:00   Bea Crabb takes a number at Photos, for photo.
Mon 9:00   Otto Crabb takes a number at Records, for address.
Mon 9:00   Viv Pruitt takes a number at Health, for recipe.
Mon 9:00   Ada Pruitt takes a number at Photos, for photo.
Mon 9:00   Hal Pruitt takes a number at Records, for address.
Mon 9:00   GRAN pays Mr. Flash $2 for photo.
Mon 10:00  GRAN gets a stamp: [PASSPORT PHOTO * expires Mon 16:00]

=== Mon 10:00 =================================================================
PHOTOS   Mr. Flash, 1h each, lunch 12-13       next opening Mon 14:00
  < #6 KID: id < #8 Bea Crabb: photo < #11 Ada Pruitt: photo
RECORDS  Mrs. Dewey, 2h each, lunch 13-14      next opening Tue 10:00
  < [#3 stranger] < #5 UNCLE: address < #9 Otto Crabb: address
  < #12 Hal Pruitt: address
HEALTH   Dr. Pith, 2h each, lunch 11-13        next opening Mon 15:00
  < [#7 Zed Crabb: recipe] < #10 Viv Pruitt: recipe
ZONING   Mr. Sloe, 3h each, lunch 12-13        next opening Mon 16:00
  < [#1 stranger] < #2 stranger
PERMITS  Ms. Finch, 1h each, lunch 13-15       next opening Mon 10:00

PAPER     AT       FEE  LASTS  NEEDS            YOURS EXPIRES
photo     Photos   $2   6h                      Mon 16:00 (6h)
address   Records  $2   12h                     -
recipe    Health   $2   10h                     -
id        Photos   $3   14h    photo address    -
sidewalk  Zoning   $4   12h    address          -
tax       Records  $2   8h     id               -
sign      Permits  $3   6h     id sidewalk      -
lemons    Health   $3   5h     id recipe        -
permit    Permits  $5          tax sign lemons  -
Crabbs   $20  no valid papers
Pruitts  $22  no valid papers

You have $20 and 2 complaint forms.
  GRAN  is free
  UNCLE holds #5 at Records: called Mon 11:00, address stamped Mon 13:00
  KID   holds #6 at Photos: called Mon 10:00, BUT with no address yet
> hint
Gran suggests: leave kid, kid id, gran recipe, wait
> wait 8
Mon 10:00  KID is DENIED id: "And where is your Proof of Address?"
Mon 11:00  KID is free again.
Mon 11:00  Zed Crabb gets a stamp: [RECIPE DISCLOSURE * expires Tue 13:00]

=== Mon 11:00 =================================================================
PHOTOS   Mr. Flash, 1h each, lunch 12-13       next opening Mon 14:00
  < #8 Bea Crabb: photo < #11 Ada Pruitt: photo
RECORDS  Mrs. Dewey, 2h each, lunch 13-14      next opening Tue 10:00
  < #5 UNCLE: address < #9 Otto Crabb: address < #12 Hal Pruitt: address
HEALTH   Dr. Pith, 2h each, AT LUNCH 11-13     next opening Mon 15:00
  < #10 Viv Pruitt: recipe
ZONING   Mr. Sloe, 3h each, lunch 12-13        next opening Mon 16:00
  < [#1 stranger] < #2 stranger
PERMITS  Ms. Finch, 1h each, lunch 13-15       next opening Mon 11:00

PAPER     AT       FEE  LASTS  NEEDS            YOURS EXPIRES
photo     Photos   $2   6h                      Mon 16:00 (5h)
address   Records  $2   12h                     -
recipe    Health   $2   10h                     -
id        Photos   $3   14h    photo address    -
sidewalk  Zoning   $4   12h    address          -
tax       Records  $2   8h     id               -
sign      Permits  $3   6h     id sidewalk      -
lemons    Health   $3   5h     id recipe        -
permit    Permits  $5          tax sign lemons  -
Crabbs   $20  recipe (10h)
Pruitts  $22  no valid papers

You have $20 and 2 complaint forms.
  GRAN  is free
  UNCLE holds #5 at Records: called Mon 11:00, address stamped Mon 13:00
  KID   is free
> quit
You go home and drink the lemonade yourselves.
