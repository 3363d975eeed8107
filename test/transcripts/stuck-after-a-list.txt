Game 3 of PLEASE TAKE A NUMBER

You are the Lemmons. You, the Crabbs and the Pruitts all want the same corner
for a lemonade stand, and the first family to get the permit has it. The
permit takes other papers, which take other papers, and all of them expire.

Type "gran address" to put Gran in line, and Enter alone to let an hour pass.
There's also "help", and "hint".

=== Mon 9:00 ==================================================================
PHOTOS   Mr. Flash, 1h each, lunch 12-13       next opening Mon 9:00
RECORDS  Mrs. Dewey, 2h each, lunch 13-14      next opening Mon 11:00
  < #3 stranger
HEALTH   Dr. Pith, 2h each, lunch 11-13        next opening Mon 9:00
ZONING   Mr. Sloe, 3h each, lunch 12-13        next opening Mon 16:00
  < #1 stranger < #2 stranger
PERMITS  Ms. Finch, 1h each, lunch 13-15       next opening Mon 9:00

PAPER     AT       FEE  LASTS  NEEDS            YOURS EXPIRES
photo     Photos   $2   6h                      -
address   Records  $2   12h                     -
recipe    Health   $2   10h                     -
id        Photos   $3   14h    photo address    -
sidewalk  Zoning   $4   12h    address          -
tax       Records  $2   8h     id               -
sign      Permits  $3   6h     id sidewalk      -
lemons    Health   $3   5h     id recipe        -
permit    Permits  $5          tax sign lemons  -
Crabbs   $22  no valid papers
Pruitts  $22  no valid papers

You have $22 and 2 complaint forms.
  GRAN  is free
  UNCLE is free
  KID   is free
> errands gran id
GRAN's errands: id.
GRAN is STUCK at id.
> errands gran
GRAN's errands: id.
> leave kid
KID isn't in a line.
> errands kid visa
There's no such paper. The board lists them under PAPER.
> errands gran none
GRAN's errands: none.
> errands kid recipe lemons
KID's errands: recipe, lemons.
KID is STUCK at lemons.
> errands gran photo id tax permit
GRAN's errands: photo, id, tax, permit.
GRAN is STUCK at id.
KID is STUCK at lemons.
> errands uncle address sidewalk sign
UNCLE's errands: address, sidewalk, sign.
> errands uncle none
UNCLE's errands: none.
GRAN is STUCK at id.
KID is STUCK at lemons.
