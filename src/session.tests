import random
import ./errands { Errand }
import ./helpers {
  obey_hint, random_early_paper, random_own_relative, random_requests, random_window, session_after,
}
import ./office { Office }
import ./papers { Paper }
import ./people { rivals }

test "orders are answered with a forecast, and mistakes with a reason" {
  var session = Session(1)
  expect session.respond("gran sidewalk").ends_with("BUT with no address yet.")
  expect session.respond("gran photo")
    == "GRAN is in line at Zoning. To give up that place: leave gran"
  expect session.respond("leave gran") == "GRAN is free."
  expect session.respond("complain gran") == "GRAN isn't in a line."
  expect session.respond("complain gran health").starts_with("GRAN holds #5 at Health")
  expect session.respond("dance") == BadCommand.unknown_command.message
  expect session.game.office.now == 0
}

test "look, plans, hint and help only answer, and change nothing" {
  var session = Session(1)
  office = copy session.game.office
  expect session.respond("look") == board.draw(office, ErrandLists())
  expect session.respond("plans") == advice.rival_plans(office, [])
  expect session.respond("hint") == advice.hint(office)
  expect session.respond("help") == help
  expect session.game.office == office and not session.is_over
}

test "plans doesn't show a rival taking a number in an hour when it has had its turn" {
  var session = Session(76)
  while session.game.office.now < 16 { _ = obey_hint(edit session) }

  // Both rivals moved before the player in this hour.
  rows = session.respond("plans").lines().map(line => line.words().list().join(" "))
  expect not Paper.all.any(paper => rows.any(row => row.contains("{paper.name} Wed 9:00")))
}

test "a complaint goes on the number that's held, even one with no paper" {
  var session = Session(1)
  _ = session.respond("gran address")
  expect session.respond("complain gran").starts_with("GRAN holds #4 at Records")
  expect session.respond("look").contains("#4 GRAN: address +COMPLAINT")

  session = Session(1)
  _ = session.respond("complain kid zoning")
  expect session.respond("complain kid") == "A family may only complain once a day."
}

test "a complaint that names a window isn't added to the number that's held there" {
  var session = session_after(3, ["gran address"])
  office = copy session.game.office
  expect session.respond("complain gran records")
    == "GRAN is already in line at Records. To add a complaint: complain gran"
  expect session.game.office == office
}

test "a complaint that names a window gives any other reason to refuse it first" {
  (monday, tuesday, reason) = each(
    ("look", "gran photo", "GRAN is in line at Photos. To give up that place: leave gran"),
    (
      "gran sidewalk, complain gran",
      "look",
      "GRAN is at the window, and the clerk hasn't finished.",
    ),
    ("kid sidewalk, complain gran zoning", "look", "GRAN already has a complaint to make."),
    ("look", "gran sidewalk, complain kid photos", "A family may only complain once a day."),
    (
      "complain kid photos",
      "gran sidewalk, complain kid photos",
      "You've used all your complaint forms.",
    ),
  )

  var session = session_after(3, monday.split(',').list())
  while session.game.office.now < 8 { _ = session.respond("wait") }
  for line in tuesday.split(',') { _ = session.respond(line) }
  expect session.respond("complain gran zoning") == reason
}

test "the player's own complaint isn't news, and doesn't stop a wait" {
  var session = Session(1)
  _ = session.respond("complain kid zoning")
  expect not session.respond("wait 2").contains("KID has a COMPLAINT")
  expect session.game.office.now == 2
}

test "a long wait stops at news for the player" {
  var session = Session(1)
  _ = session.respond("gran photo")
  expect session.respond("wait 1000").contains("GRAN gets a stamp")
  expect session.game.office.household(:you).folder.stamps[0] == session.game.office.now
}

// Why a long wait should stop after an hour. This goes by the office, and not by its news.
type Reason = visit_ended | paper_expired | rival_complained

fn reasons_to_stop(before: Office, after: Office) -> List<Reason> {
  Reason.all.filter(reason => match reason {
    :visit_ended => Family.you.relatives()
      .any(who => before.lines.find(who) is not none and after.lines.find(who) is none)
    :paper_expired =>
      Paper.all.any(paper => after.household(:you).folder.expiry(paper) == after.now)
    :rival_complained => rivals.any(family => after.forms_left(family) < before.forms_left(family))
  })
}

test "a long wait stops when a visit ends, a paper expires or a rival complains, and not before" {
  set_time_limit(120s)
  var sole_reasons = Set<Reason>(), full_waits = 0
  for seed in 0..4 {
    var session = Session(u64(seed))
    for order in ["gran photo", "uncle address", "kid sign"] { _ = session.respond(order) }
    while not session.is_over {
      var hourly = copy session.game, reasons = List<Reason>()
      deadline = hourly.office.now + 3
      while reasons.is_empty() and hourly.office.now < deadline and hourly.office.winner() is none {
        before = copy hourly.office
        hourly.end_turn()
        reasons = reasons_to_stop(before, hourly.office)
      }

      _ = session.respond("wait 3")
      expect session.game.office.now == hourly.office.now
      if reasons is [reason] and hourly.office.now < deadline { sole_reasons.add(reason) }
      if reasons.is_empty() and hourly.office.now == deadline { full_waits += 1 }
    }
  }

  expect sole_reasons == Set.of(Reason.all) and full_waits > 0
}

test "any line gets an answer" (lines: List<Text>) {
  var session = Session(1)
  for line in lines {
    if not session.is_over { expect not session.respond(line).is_blank() }
  }
}

// Types in whatever the hints say, and returns the last answer.
fn play_by_hints(seed: u64) -> Text {
  var session = Session(seed), answer = ""
  while not session.is_over {
    expect session.game.office.now < 80
    answer = obey_hint(edit session)
  }

  answer
}

test "following the hints wins some games, and loses some to each rival" {
  set_time_limit(120s)
  var endings = List<Text>()
  for seed in 0..20 { endings.push(play_by_hints(u64(seed))) }
  for family in Family.all {
    won = endings.filter(ending => ending.contains("The {family.surname}s open their stand"))
    expect not won.is_empty()
    expect won.all(ending => ending.ends_with("You win!") == (family == :you))
  }
}

test "a list is replaced, repeated and emptied, and shown on the board" {
  var session = Session(3)
  expect session.respond("errands gran") == "GRAN's errands: none."
  expect session.respond("errands gran sign") == "GRAN's errands: sign.\nGRAN is STUCK at sign."
  answer = "GRAN's errands: photo, photo at Tue 10:00, address."
  expect session.respond("ERRANDS Gran photo photo at tue 10 address") == answer
  expect session.respond("errands gran") == answer
  expect session.respond("look").ends_with("""
    .
      GRAN  is free
            then photo, photo at Tue 10:00, address
      UNCLE is free
      KID   is free
    """)

  expect session.respond("errands gran none") == "GRAN's errands: none."
  expect session.respond("look") == Session(3).draw_board()
}

test "an errand's time is the next such hour, counting this one" {
  var session = Session(3)
  _ = session.respond("wait 2")
  expect session.respond("errands uncle recipe at mon 10:00 photo at mon 11")
    == "UNCLE's errands: recipe at Mon 10:00 wk2, photo at Mon 11:00."
}

test "refused lines and typed orders leave a list alone" {
  var session = Session(3)
  _ = session.respond("errands gran photo id")
  for line in ["errands gran tax visa", "errands gran tax at tue", "gran photo", "leave gran"] {
    _ = session.respond(line)
    expect session.respond("errands gran") == "GRAN's errands: photo, id."
  }
}

test "an errand is in the news, and is gone for good even if it's refused or given up" {
  var session = Session(3)
  _ = session.respond("errands gran sidewalk at mon 9")
  _ = session.respond("errands kid id at mon 9 photo")
  news = session.respond("wait").lines()
  expect news[0] == "Mon 9:00   GRAN takes a number at Zoning, for sidewalk."
  expect news[1] == "Mon 9:00   KID takes a number at Photos, for id."
  expect news.has("Mon 10:00  KID is free again.")
  expect session.respond("errands kid") == "KID's errands: photo."
  _ = session.respond("leave gran")
  expect session.respond("errands gran") == "GRAN's errands: none."
}

test "hint and plans don't see the lists" {
  var session = Session(3), bare = Session(3)
  _ = session.respond("errands gran address sidewalk")
  for line in ["hint", "plans"] { expect session.respond(line) == bare.respond(line) }
}

test "adding to a list doesn't put an overdue errand off for a week" {
  var session =
    session_after(3, ["gran address", "errands gran photo at mon 10 id", "wait", "wait"])
  expect session.respond("errands gran photo at mon 10 id tax")
    == "GRAN's errands: photo at Mon 10:00, id, tax."
}

test "a long wait goes on past a stamp, only if that relative has errands and isn't stuck" {
  // The second photo waits for two rivals, and for lunch.
  (list, hour) = each(("photo", 1), ("photo photo", 5), ("photo photo sign", 1))
  session = session_after(3, ["errands gran {list}", "errands kid recipe at fri 9", "wait 8"])
  expect session.game.office.now == hour
}

test "a long wait stops after a refusal, even with errands left" {
  expect session_after(3, ["errands kid id at mon 9 photo", "wait 8"]).game.office.now == 1
}

test "a relative who was already stuck doesn't stop a wait, and isn't news" {
  var session = session_after(3, ["errands kid sign"])
  expect not session.respond("wait 2").contains("is STUCK")
  expect session.game.office.now == 2
}

test "a wait of any length ends by saying who has become stuck" {
  var session = session_after(5, [
    "errands gran photo id tax permit",
    "errands uncle address sidewalk sign",
    "errands kid recipe lemons",
  ])
  expect session.respond("wait 40").contains("chain.\nMon 11:00  GRAN is STUCK at permit.\n\n===")

  // This is the only reason to stop here.
  answer = session.respond(each("wait", "wait 40"))
  expect answer.contains("for address.\nMon 12:00  KID is STUCK at lemons.\n\n=== Mon 12:00")
}

test "a complaint is written the same way in the answer and on the board" {
  var session = Session(3)
  expect session.respond("errands kid complain photos complain health complain zoning at tue 10")
    == """
      KID's errands: complain photos, complain health, complain zoning at Tue 10:00.
      KID is STUCK at complain zoning.
      """
  expect session.respond("look")
    .ends_with("then complain photos, complain health, complain zoning at Tue 10:00 (STUCK)")
}

test "a listed complaint is news, but a long wait goes on until its relative is free again" {
  var session = session_after(12, ["errands kid complain photos photo"])
  news = session.respond("wait 8").lines()
  expect news[0] == "Mon 9:00   KID has a COMPLAINT for Photos, about a hedge, in 1987."
  expect news.has("Mon 12:00  KID is free again.")
  expect session.game.office.now == 3
}

test "a typed complaint can take the form that a listed one needs" {
  var session = session_after(12, ["errands kid complain photos complain health"])
  expect session.respond("schedule") == "You wouldn't open."
  _ = session.respond("complain gran zoning")
  expect session.respond("schedule") == "KID is STUCK at complain health.\nYou wouldn't open."
  expect not session.respond("wait").contains("KID has a COMPLAINT")
  expect session.game.office.now == 1
}

test "a list that leaves its relative stuck says so" {
  var session = Session(3)
  expect session.respond("errands gran id") == "GRAN's errands: id.\nGRAN is STUCK at id."
}

test "giving up a place that a list depends on says who's stuck" {
  var session = session_after(3, ["gran address", "errands uncle sidewalk"])
  expect session.respond("leave gran") == "GRAN is free.\nUNCLE is STUCK at sidewalk."
}

test "using up a form that a list depends on says who's stuck" {
  var session = session_after(3, ["gran photo", "errands kid complain photos complain health"])
  answer = session.respond(each("complain gran", "complain uncle zoning"))
  expect answer.lines() is [_, "KID is STUCK at complain health."]
}

// A player who keeps lists on paper, and types in each errand. They go by what the board says.
type Typist { session: Session, lists: Map<Relative, List<Errand>> = Map() }

fn warned(session: Session) -> List<Relative> {
  Family.you.relatives().filter(who => board.status(session.game.office, who).contains("BUT"))
}

fn Typist.play_hour(edit self) {
  for who in Family.you.relatives() {
    errand = @lists.get(who)?.first() else continue
    if board.status(@session.game.office, who) != "is free" { continue }
    var trial = copy @session
    answer = trial.respond(match errand.purpose {
      :apply(paper) => "{who.name} {paper.name}"
      :complain(window) => "complain {who.name} {window.name}"
    })

    // A complaint that's refused is tried again in the next hour.
    is_complaint = errand.purpose is :complain(_)
    if is_complaint and not answer.starts_with("{who.title} holds #") { continue }
    is_due = if errand.at is some(hour) {
      hour <= @session.game.office.now
    } else {
      is_complaint or warned(trial).all(other => warned(@session).has(other))
    }

    if is_due {
      @session = trial
      _ = @lists.get_or_insert(who, []).remove(0)
    }
  }

  _ = @session.respond("wait")
}

// Gives a relative a new list, and returns who that was.
fn Session.assign_at_random(edit self, edit rng: random.Rng) -> Relative {
  who = random_own_relative(edit rng)
  _ = @obey(:set_errands(who, random_requests(edit rng, @game.office.now)))
  who
}

test "a game with lists goes exactly as if their orders had been typed" (seed: u32) {
  set_time_limit(120s)
  var session = Session(seed), typist = Typist { session: Session(seed) }, rng = random.new(seed)
  while not session.is_over {
    who = session.assign_at_random(edit rng)
    typist.lists[who] = copy session.lists.of(who)
    order = ["leave gran", "complain uncle", "kid sign", "gran address", "schedule"][rng.below(5)]
    _ = session.respond(order)
    _ = typist.session.respond(order)

    _ = session.respond("wait {1 + rng.below(6)}")
    while typist.session.game.office.now < session.game.office.now { typist.play_hour() }
    expect session.game.office == typist.session.game.office
    for relative, list in typist.lists { expect session.lists.of(relative) == list }
  }
}

// The lines of the schedule that say that this relative is stuck.
fn stuck_lines(take session: Session, who: Relative) -> List<Text> {
  session.respond("schedule")
    .lines()
    .filter(line => line.starts_with("{who.title} is STUCK"))
    .map(line => "{line}")
}

// Lets an hour pass, and says whether a long wait should stop, going by what's printed.
fn stops_after_an_hour(edit session: Session) -> Bool {
  before = copy session
  answer = session.respond("wait")
  if session.is_over {
    expect not answer.contains("STUCK")
    return true
  }

  var stops = answer.contains("has EXPIRED")
    or rivals.any(family => answer.contains("{family.surname} has a COMPLAINT"))
  for who in Family.you.relatives() {
    stuck = stuck_lines(session, who)
    is_newly_stuck = not stuck.is_empty() and stuck_lines(before, who).is_empty()
    expect answer.contains("{who.title} is STUCK") == is_newly_stuck
    is_idle = not stuck.is_empty() or session.respond("errands {who.name}").ends_with("none.")
    if is_newly_stuck
        or answer.contains("{who.title} is free again")
        or (answer.contains("{who.title} gets a stamp") and is_idle) {
      stops = true
    }
  }

  stops
}

test "with lists, a long wait stops just when the player is needed" (seed: u32) {
  set_time_limit(120s)
  var session = Session(seed), rng = random.new(seed)
  while not session.is_over {
    for _ in 0..2 { _ = session.assign_at_random(edit rng) }
    var hourly = copy session
    while not stops_after_an_hour(edit hourly) {}
    _ = session.respond("wait 1000")
    expect session.game.office == hourly.game.office and session.lists == hourly.lists
  }
}

// An order of any kind, which the office may refuse.
fn random_order(edit rng: random.Rng, now: Hour) -> Text {
  who = random_own_relative(edit rng).name
  match rng.below(5) {
    0 => "{who} {random_early_paper(edit rng).name}"
    1 => "leave {who}"
    2 => "complain {who}"
    3 => "complain {who} {random_window(edit rng).name}"
    else => {
      list = random_requests(edit rng, now)
        .map(request => Errand { purpose: request.purpose, at: request.at }.text())
      "errands {who} {if list.is_empty() { "none" } else { list.join(" ") }}"
    }
  }
}

test "nobody is stuck after an accepted order or a wait, unless its answer says so" (seed: u32) {
  set_time_limit(120s)
  var session = Session(seed), rng = random.new(seed)
  loop {
    for _ in 0..3 {
      before = copy session
      reply = session.respond(random_order(edit rng, session.game.office.now))
      answer = reply.lines()
      if ["holds #", "is free.", "'s errands: "].any(words => answer[0].contains(words)) {
        stuck = Family.you.relatives().flat_map(who => stuck_lines(session, who))
        expect answer[1..].join("\n") == stuck.join("\n")
      } else {
        expect answer.size == 1
        expect session.game.office == before.game.office and session.lists == before.lists
      }
    }

    for line in ["errands gran", "errands kid visa"] {
      expect not session.respond(line).contains("STUCK")
    }

    // A wait's answer ends with the board, which has each list under its relative.
    news = session.respond("wait {1 + rng.below(8)}")
    if session.is_over { return }
    rows = news.lines()
    for who in Family.you.relatives() {
      at = rows.find_last_where(row => row.starts_with("  {who.title} ")) else panic("no row")
      is_marked = rows.get(at + 1) is some(list) and list.contains("(STUCK)")
      expect is_marked == not stuck_lines(session, who).is_empty()
    }
  }
}
