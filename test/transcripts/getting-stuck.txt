Game 5 of PLEASE TAKE A NUMBER

You are the Lemmons. You, the Crabbs and the Pruitts all want the same corner
for a lemonade stand, and the first family to get the permit has it. The
permit takes other papers, which take other papers, and all of them expire.

Type "gran address" to put Gran in line, and Enter alone to let an hour pass.
There's also "help", and "hint".

=== Mon 9:00 ==================================================================
PHOTOS   Mr. Flash, 1h each, lunch 12-13       next opening Mon 9:00
RECORDS  Mrs. Dewey, 2h each, lunch 13-14      next opening Mon 11:00
  < #1 stranger
HEALTH   Dr. Pith, 2h each, lunch 11-13        next opening Mon 9:00
ZONING   Mr. Sloe, 3h each, lunch 12-13        next opening Mon 16:00
  < #2 stranger < #3 stranger
PERMITS  Ms. Finch, 1h each, lunch 13-15       next opening Mon 9:00

PAPER     AT       FEE  LASTS  NEEDS            YOURS EXPIRES
photo     Photos   $2   6h                      -
address   Records  $2   12h                     -
recipe    Health   $2   10h                     -
id        Photos   $3   14h    photo address    -
sidewalk  Zoning   $4   12h    address          -
tax       Records  $2   8h     id               -
sign      Permits  $3   6h     id sidewalk      -
lemons    Health   $3   5h     id recipe        -
permit    Permits  $5          tax sign lemons  -
Crabbs   $22  no valid papers
Pruitts  $22  no valid papers

You have $22 and 2 complaint forms.
  GRAN  is free
  UNCLE is free
  KID   is free
> errands gran photo id tax permit
GRAN's errands: photo, id, tax, permit.
GRAN is STUCK at id.
> errands uncle address sidewalk sign
UNCLE's errands: address, sidewalk, sign.
GRAN is STUCK at permit.
> errands kid recipe lemons
KID's errands: recipe, lemons.
> schedule
THE LEMMONS  PAPER     JOINS      CALLED     STAMPED    EXPIRES
GRAN         photo     Mon 9:00   Mon 9:00   Mon 10:00  Mon 16:00
KID          recipe    Mon 9:00   Mon 9:00   Mon 11:00  Tue 13:00
UNCLE        address   Mon 9:00   Mon 11:00  Mon 13:00  Wed 9:00
GRAN         id        Mon 12:00  Mon 13:00  Mon 14:00  Wed 12:00
GRAN         tax       Mon 14:00  Mon 14:00  Mon 16:00  Tue 16:00
KID          lemons    Mon 14:00  Mon 14:00  Mon 16:00  Tue 13:00
UNCLE        sidewalk  Mon 13:00  Mon 16:00  Tue 11:00  Wed 15:00
UNCLE        sign      Tue 11:00  Tue 11:00  Tue 12:00  Wed 10:00
GRAN         permit    Tue 12:00  Tue 12:00  Tue 13:00
You would open on Tue 13:00.
> wait 40
Mon 9:00   GRAN takes a number at Photos, for photo.
Mon 9:00   UNCLE takes a number at Records, for address.
Mon 9:00   KID takes a number at Health, for recipe.
Mon 9:00   Bea Crabb takes a number at Photos, for photo.
Mon 9:00   Zed Crabb takes a number at Health, for recipe.
Mon 9:00   Otto Crabb takes a number at Records, for address.
Mon 9:00   Viv Pruitt takes a number at Health, for recipe.
Mon 9:00   Hal Pruitt takes a number at Records, for address.
Mon 9:00   GRAN pays Mr. Flash $2 for photo.
Mon 9:00   KID pays Dr. Pith $2 for recipe.
Mon 10:00  GRAN gets a stamp: [PASSPORT PHOTO * expires Mon 16:00]
Mon 11:00  Bea Crabb gets a stamp: [PASSPORT PHOTO * expires Tue 9:00]
Mon 11:00  KID gets a stamp: [RECIPE DISCLOSURE * expires Tue 13:00]
Mon 11:00  Ada Pruitt has a COMPLAINT for Zoning, about the pen on the chain.
Mon 11:00  GRAN is STUCK at permit.

=== Mon 11:00 =================================================================
PHOTOS   Mr. Flash, 1h each, lunch 12-13       next opening Mon 11:00
RECORDS  Mrs. Dewey, 2h each, lunch 13-14      next opening Tue 10:00
  < #5 UNCLE: address < #9 Otto Crabb: address < #11 Hal Pruitt: address
HEALTH   Dr. Pith, 2h each, AT LUNCH 11-13     next opening Tue 9:00
  < #8 Zed Crabb: recipe < #10 Viv Pruitt: recipe
ZONING   Mr. Sloe, 3h each, lunch 12-13        next opening Tue 14:00
  < [#2 stranger] < #3 stranger < #12 Ada Pruitt +COMPLAINT
PERMITS  Ms. Finch, 1h each, lunch 13-15       next opening Mon 11:00

PAPER     AT       FEE  LASTS  NEEDS            YOURS EXPIRES
photo     Photos   $2   6h                      Mon 16:00 (5h)
address   Records  $2   12h                     -
recipe    Health   $2   10h                     Tue 13:00 (10h)
id        Photos   $3   14h    photo address    -
sidewalk  Zoning   $4   12h    address          -
tax       Records  $2   8h     id               -
sign      Permits  $3   6h     id sidewalk      -
lemons    Health   $3   5h     id recipe        -
permit    Permits  $5          tax sign lemons  -
Crabbs   $20  photo (6h)
Pruitts  $22  no valid papers

You have $18 and 2 complaint forms.
  GRAN  is free
        then id, tax, permit (STUCK)
  UNCLE holds #5 at Records: called Mon 11:00, address stamped Mon 13:00
        then sidewalk, sign
  KID   is free
        then lemons
> wait 40
Mon 11:00  Bea Crabb has a COMPLAINT for Health, about a draft.
Mon 11:00  UNCLE pays Mrs. Dewey $2 for address.
Mon 12:00  KID is STUCK at lemons.

=== Mon 12:00 =================================================================
PHOTOS   Mr. Flash, 1h each, AT LUNCH 12-13    next opening Mon 13:00
RECORDS  Mrs. Dewey, 2h each, lunch 13-14      next opening Tue 10:00
  < [#5 UNCLE: address] < #9 Otto Crabb: address < #11 Hal Pruitt: address
HEALTH   Dr. Pith, 2h each, AT LUNCH 11-13     next opening Tue 15:00
  < #8 Zed Crabb: recipe < #10 Viv Pruitt: recipe < #13 Bea Crabb +COMPLAINT
ZONING   Mr. Sloe, 3h each, AT LUNCH 12-13     next opening Tue 14:00
  < #3 stranger < #12 Ada Pruitt +COMPLAINT
PERMITS  Ms. Finch, 1h each, lunch 13-15       next opening Mon 12:00

PAPER     AT       FEE  LASTS  NEEDS            YOURS EXPIRES
photo     Photos   $2   6h                      Mon 16:00 (4h)
address   Records  $2   12h                     -
recipe    Health   $2   10h                     Tue 13:00 (9h)
id        Photos   $3   14h    photo address    -
sidewalk  Zoning   $4   12h    address          -
tax       Records  $2   8h     id               -
sign      Permits  $3   6h     id sidewalk      -
lemons    Health   $3   5h     id recipe        -
permit    Permits  $5          tax sign lemons  -
Crabbs   $20  photo (5h)
Pruitts  $22  no valid papers

You have $16 and 2 complaint forms.
  GRAN  is free
        then id, tax, permit (STUCK)
  UNCLE is at the Records window: address stamped Mon 13:00
        then sidewalk, sign
  KID   is free
        then lemons (STUCK)
> schedule
THE LEMMONS  PAPER     JOINS      CALLED     STAMPED    EXPIRES
GRAN         id        Mon 12:00  Mon 13:00  Mon 14:00  Wed 12:00
GRAN         tax       Mon 14:00  Tue 10:00  Tue 12:00  Wed 12:00
UNCLE        sidewalk  Mon 13:00  Tue 14:00  Wed 9:00   Thu 13:00
UNCLE        sign      Wed 9:00   Wed 9:00   Wed 10:00  Wed 16:00
GRAN is STUCK at permit.
KID is STUCK at lemons.
You wouldn't open.
> errands kid recipe at mon 12 lemons
KID's errands: recipe at Mon 12:00, lemons.
> schedule
THE LEMMONS  PAPER     JOINS      CALLED     STAMPED    EXPIRES
GRAN         id        Mon 12:00  Mon 13:00  Mon 14:00  Wed 12:00
GRAN         tax       Mon 14:00  Tue 10:00  Tue 12:00  Wed 12:00
UNCLE        sidewalk  Mon 13:00  Tue 14:00  Wed 9:00   Thu 13:00
KID          recipe    Mon 12:00  Tue 15:00  Wed 9:00   Thu 11:00
UNCLE        sign      Wed 9:00   Wed 9:00   Wed 10:00  Wed 16:00
KID          lemons    Wed 9:00   Wed 9:00   Wed 11:00  Wed 16:00
GRAN         permit    Wed 11:00  Wed 11:00  Wed 12:00
You would open on Wed 12:00.
