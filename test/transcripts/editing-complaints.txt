Game 3 of PLEASE TAKE A NUMBER

You are the Lemmons. You, the Crabbs and the Pruitts all want the same corner
for a lemonade stand, and the first family to get the permit has it. The
permit takes other papers, which take other papers, and all of them expire.

Type "gran address" to put Gran in line, and Enter alone to let an hour pass.
There's also "help", and "hint".

=== Mon 9:00 ==================================================================
PHOTOS   Mr. Flash, 1h each, lunch 12-13       next opening Mon 9:00
RECORDS  Mrs. Dewey, 2h each, lunch 13-14      next opening Mon 11:00
  < #3 stranger
HEALTH   Dr. Pith, 2h each, lunch 11-13        next opening Mon 9:00
ZONING   Mr. Sloe, 3h each, lunch 12-13        next opening Mon 16:00
  < #1 stranger < #2 stranger
PERMITS  Ms. Finch, 1h each, lunch 13-15       next opening Mon 9:00

PAPER     AT       FEE  LASTS  NEEDS            YOURS EXPIRES
photo     Photos   $2   6h                      -
address   Records  $2   12h                     -
recipe    Health   $2   10h                     -
id        Photos   $3   14h    photo address    -
sidewalk  Zoning   $4   12h    address          -
tax       Records  $2   8h     id               -
sign      Permits  $3   6h     id sidewalk      -
lemons    Health   $3   5h     id recipe        -
permit    Permits  $5          tax sign lemons  -
Crabbs   $22  no valid papers
Pruitts  $22  no valid papers

You have $22 and 2 complaint forms.
  GRAN  is free
  UNCLE is free
  KID   is free
> ERRANDS Kid recipe COMPLAIN Zoning at tue 10:00 lemons
KID's errands: recipe, complain zoning at Tue 10:00, lemons.
KID is STUCK at lemons.
> errands kid complain
The windows are photos, records, health, zoning and permits.
> errands kid photo complain mayor
The windows are photos, records, health, zoning and permits.
> errands kid complain at tue 10
The windows are photos, records, health, zoning and permits.
> errands kid complain tax
The windows are photos, records, health, zoning and permits.
> errands kid complain zoning at tue 17
Give an office hour, as in: at tue 10
> errands kid
KID's errands: recipe, complain zoning at Tue 10:00, lemons.
> errands gran photo photo photo photo photo photo photo photo photo photo photo complain health
GRAN's errands: photo, photo, photo, photo, photo, photo, photo, photo, photo, photo, photo, complain health.
KID is STUCK at lemons.
> errands gran photo photo photo photo photo photo photo photo photo photo photo photo complain health
A list holds at most 12 errands.
> errands gran none
GRAN's errands: none.
KID is STUCK at lemons.
> look
=== Mon 9:00 ==================================================================
PHOTOS   Mr. Flash, 1h each, lunch 12-13       next opening Mon 9:00
RECORDS  Mrs. Dewey, 2h each, lunch 13-14      next opening Mon 11:00
  < #3 stranger
HEALTH   Dr. Pith, 2h each, lunch 11-13        next opening Mon 9:00
ZONING   Mr. Sloe, 3h each, lunch 12-13        next opening Mon 16:00
  < #1 stranger < #2 stranger
PERMITS  Ms. Finch, 1h each, lunch 13-15       next opening Mon 9:00

PAPER     AT       FEE  LASTS  NEEDS            YOURS EXPIRES
photo     Photos   $2   6h                      -
address   Records  $2   12h                     -
recipe    Health   $2   10h                     -
id        Photos   $3   14h    photo address    -
sidewalk  Zoning   $4   12h    address          -
tax       Records  $2   8h     id               -
sign      Permits  $3   6h     id sidewalk      -
lemons    Health   $3   5h     id recipe        -
permit    Permits  $5          tax sign lemons  -
Crabbs   $22  no valid papers
Pruitts  $22  no valid papers

You have $22 and 2 complaint forms.
  GRAN  is free
  UNCLE is free
  KID   is free
        then recipe, complain zoning at Tue 10:00, lemons (STUCK)
