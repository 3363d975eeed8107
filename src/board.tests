import random
import ./helpers { complaint_at, lists_of, nearly_broke, random_early_paper, random_window }
import ./office { Move }

test "the board shows lines, papers and relatives" {
  var office = Office()
  office.play(:send(:gran, :photo))
  office.play(:send(:bea, :photo))
  office.play(:send(:uncle, :address))
  office.admit_stranger(:records)
  office.play(:send(:ada, :address))
  office.play(:add_complaint(:ada))
  office.pass_hour()
  office.pass_hour()
  office.play(:send(:kid, :tax))
  office.play(:send(:gran, :sidewalk))
  office.pass_hour()
  expect draw(office, ErrandLists()) == """
    === Mon 12:00 =================================================================
    PHOTOS   Mr. Flash, 1h each, AT LUNCH 12-13    next opening Mon 13:00
    RECORDS  Mrs. Dewey, 2h each, lunch 13-14      next opening Tue 12:00
      < [#4 stranger] < #5 Ada Pruitt: address +COMPLAINT < #6 KID: tax
    HEALTH   Dr. Pith, 2h each, AT LUNCH 11-13     next opening Mon 13:00
    ZONING   Mr. Sloe, 3h each, AT LUNCH 12-13     next opening Mon 15:00
      < [#7 GRAN: sidewalk]
    PERMITS  Ms. Finch, 1h each, lunch 13-15       next opening Mon 12:00

    PAPER     AT       FEE  LASTS  NEEDS            YOURS EXPIRES
    photo     Photos   $2   6h                      Mon 16:00 (4h)
    address   Records  $2   12h                     Tue 15:00 (11h)
    recipe    Health   $2   10h                     -
    id        Photos   $3   14h    photo address    -
    sidewalk  Zoning   $4   12h    address          -
    tax       Records  $2   8h     id               -
    sign      Permits  $3   6h     id sidewalk      -
    lemons    Health   $3   5h     id recipe        -
    permit    Permits  $5          tax sign lemons  -
    Crabbs   $20  photo (5h)
    Pruitts  $22  no valid papers

    You have $14 and 2 complaint forms.
      GRAN  is at the Zoning window: sidewalk stamped Mon 15:00
      UNCLE is free
      KID   holds #6 at Records: called Tue 10:00, BUT with no id yet
    """
}

test "the board marks the first errand that would never start, and no later one" {
  lists = lists_of(["gran photo sign at tue 9 photo sign tax photo", "kid sign"])
  expect relative_table(Office(), lists) == """
    You have $22 and 2 complaint forms.
      GRAN  is free
            then photo, sign at Tue 9:00, photo, sign (STUCK), tax, photo
      UNCLE is free
      KID   is free
            then sign (STUCK)
    """
}

test "a relative's status counts papers that are on the way" {
  var office = Office()
  office.admit_stranger(:zoning)
  office.play(:send(:gran, :sidewalk))
  expect status(office, :gran) == "holds #2 at Zoning: called Mon 13:00, BUT with no address yet"
  office.play(:send(:uncle, :address))
  expect status(office, :gran) == "holds #2 at Zoning: called Mon 13:00, sidewalk stamped Mon 16:00"
}

test "a relative's status warns of a paper that won't last" {
  var office = Office()
  office.play(:send(:gran, :photo))
  for _ in 0..5 { office.admit_stranger(:photos) }
  office.play(:send(:kid, :id))
  expect status(office, :kid) == "holds #7 at Photos: called Mon 16:00, BUT with an expired photo"
}

test "a relative's status warns of a fee that can't be paid" {
  var office = nearly_broke()
  office.play(:send(:kid, :recipe))  // This takes the last $2.
  office.admit_stranger(:photos)
  office.play(:send(:gran, :photo))
  expect status(office, :gran).ends_with("called Mon 16:00, BUT short of the $2 fee")

  office.play(:leave(:gran))
  office.admit_stranger(:photos)
  office.play(:send(:gran, :photo))
  expect status(office, :gran).ends_with("called Tue 9:00, photo stamped Tue 10:00")
}

test "a long line wraps" {
  var office = Office()
  for relative in Relative.all { office.play(:send(relative, :sidewalk)) }
  office.play(:add_complaint(:viv))
  expect draw(office, ErrandLists()).lines().all(line => line.size <= width)
  expect Relative.all.all(
    relative => draw(office, ErrandLists()).contains("{relative.title}: sidewalk")
  )
}

test "a paper shows as valid in its last hour, and not in the next" {
  var office = Office()
  office.play(:send(:gran, :photo))
  office.play(:send(:bea, :photo))
  for _ in 0..6 { office.pass_hour() }
  expect expiry_cell(office, :you, :photo) == "Mon 16:00 (1h)"
  office.pass_hour()
  expect expiry_cell(office, :you, :photo) == "EXPIRED"
  expect rival_row(office, :crabb) == ["Crabbs", "$20", "photo (1h)"]
  office.pass_hour()
  expect rival_row(office, :crabb) == ["Crabbs", "$25", "no valid papers"]
}

test "a relative's status doesn't count on a paper that was refused" {
  var office = Office()
  office.play(:send(:gran, :id))
  office.play(:add_complaint(:gran))
  office.pass_hour()
  expect status(office, :gran) == "is at the Photos window: free Mon 12:00"

  office.admit_stranger(:records)
  office.play(:send(:kid, :tax))
  expect status(office, :kid) == "holds #3 at Records: called Mon 12:00, BUT with no id yet"
}

test "a relative's status doesn't count on a paper that's going to be refused" {
  var office = Office()
  office.play(:send(:gran, :id))
  office.admit_stranger(:records)
  office.play(:send(:kid, :tax))
  expect status(office, :kid) == "holds #3 at Records: called Mon 11:00, BUT with no id yet"
}

test "a relative's status allows for a refusal that shortens the line" {
  var office = Office()
  office.play(:send(:gran, :sidewalk))
  office.play(:send(:uncle, :sidewalk))
  office.play(:send(:kid, :address))
  expect status(office, :uncle) == "holds #2 at Zoning: called Mon 10:00, BUT with no address yet"
}

test "a relative's status counts a fee that's paid earlier in the same hour" {
  var office = nearly_broke()
  office.play(:send(:kid, :recipe))
  office.play(:send(:gran, :photo))
  expect status(office, :gran).ends_with("called Mon 15:00, photo stamped Mon 16:00")
  expect status(office, :kid).ends_with("called Mon 15:00, BUT short of the $2 fee")
}

test "a relative's status doesn't count the fee of an application that's refused" {
  var office = nearly_broke()
  office.play(:send(:kid, :lemons))
  office.admit_stranger(:photos)
  office.play(:send(:gran, :photo))
  expect status(office, :gran).ends_with("called Mon 16:00, photo stamped Tue 9:00")
}

// How a relative's status has to end, going by what the clerks do if nobody moves.
fn what_happens(take office: Office, relative: Relative) -> Text {
  _ = office.take_news()
  while office.lines.find(relative) is not none { office.pass_hour() }
  for news in office.take_news() {
    called = "called {date(news.hour)}"
    match news.event {
      :paid(who, paper) if who == relative =>
        return "{called}, {paper.name} stamped {date(office.now)}"
      :turned_away(who, paper, refusal) if who == relative => return match refusal {
        :missing(need) => "{called}, BUT with no {need.name} yet"
        :expired(need) => "{called}, BUT with an expired {need.name}"
        :cannot_pay => "{called}, BUT short of the ${paper.fee} fee"
        :unwanted => panic("the player has no plan")
      }
      else => {}
    }
  }

  date(office.now)  // This is a bare complaint, or a visit that had already begun.
}

// The player orders papers at random, and so runs short of money and lets papers expire.
test "if nobody moves, every forecast comes true" (seed: u32) {
  var office = Office(), rng = random.new(seed)
  for _ in 0..60 {
    if rng.chance(0.4) { office.admit_stranger(random_window(edit rng)) }

    for who in Family.you.relatives() {
      paper = random_early_paper(edit rng)
      move: Move = if rng.chance(0.02) {
        complaint_at(office, who, paper.window)
      } else {
        :send(who, paper)
      }

      office.play(move) catch _ {}
    }

    for who in Family.you.relatives() {
      if office.lines.find(who) is none { continue }
      expect status(office, who).ends_with(what_happens(office, who))
    }

    _ = office.take_news()
    office.pass_hour()
  }
}
