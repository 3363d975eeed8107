import random
import ./board
import ./helpers { give_random_list, lists_of, nearly_broke, session_after }
import ./session { Session }

// Typing a list

test "a list is replaced, repeated and emptied, and shown on the board" {
  var session = Session(3)
  expect session.respond("errands gran") == "GRAN's errands: none."
  expect session.respond("errands gran sign") == "GRAN's errands: sign.\nGRAN is STUCK at sign."
  answer = "GRAN's errands: photo, photo at Tue 10:00, address."
  expect session.respond("ERRANDS Gran photo photo at tue 10 address") == answer
  expect session.respond("errands gran") == answer
  expect session.respond("look").ends_with("""
    .
      GRAN  is free
            then photo, photo at Tue 10:00, address
      UNCLE is free
      KID   is free
    """)

  expect session.respond("errands gran none") == "GRAN's errands: none."
  expect session.respond("look") == board.draw(Session(3).game.office, ErrandLists())
}

test "an errand's time is the next such hour, counting this one" {
  var session = Session(3)
  _ = session.respond("wait 2")
  expect session.respond("errands uncle recipe at mon 10:00 photo at mon 11")
    == "UNCLE's errands: recipe at Mon 10:00 wk2, photo at Mon 11:00."
}

test "adding to a list doesn't put an overdue errand off for a week" {
  var session =
    session_after(3, ["gran address", "errands gran photo at mon 10 id", "wait", "wait"])
  expect session.respond("errands gran photo at mon 10 id tax")
    == "GRAN's errands: photo at Mon 10:00, id, tax."
}

test "refused lines and typed orders leave a list alone" {
  var session = Session(3)
  _ = session.respond("errands gran photo id")
  for line in ["errands gran tax visa", "errands gran tax at tue", "gran photo", "leave gran"] {
    _ = session.respond(line)
    expect session.respond("errands gran") == "GRAN's errands: photo, id."
  }
}

test "hint and plans don't see the lists" {
  var session = Session(3), bare = Session(3)
  _ = session.respond("errands gran address sidewalk")
  for line in ["hint", "plans"] { expect session.respond(line) == bare.respond(line) }
}

// When an errand starts. complaints.tests has the errands that are complaints.

test "each free relative starts one errand, which leaves the list" {
  var lists = lists_of(["kid recipe", "uncle photo", "gran photo address"]), office = Office()
  office.play(:send(:uncle, :photo))
  expect lists.take_orders(office) == [:send(:gran, :photo), :send(:kid, :recipe)]
  expect lists == lists_of(["uncle photo", "gran address"])
}

test "an errand with a time waits for it, and then starts whatever the forecast" {
  var lists = lists_of(["gran permit at mon 11 photo"]), office = Office()
  hour = each(0..5)
  for _ in 0..hour { office.pass_hour() }
  expect lists.take_orders(office) == if hour >= 2 { [Move.send(:gran, :permit)] } else { [] }
}

test "an errand that would be refused waits, and holds up the rest of its list" {
  var lists = lists_of(["gran id photo"])
  expect lists.take_orders(Office()).is_empty()
  expect lists == lists_of(["gran id photo"])
}

test "a relative can count on one who's considered earlier, and not on a later one" {
  var office = Office()
  office.admit_stranger(:zoning)
  var lists = lists_of(["gran address", "kid sidewalk"])
  expect lists.take_orders(office) == [:send(:gran, :address), :send(:kid, :sidewalk)]
  lists = lists_of(["gran sidewalk", "kid address"])
  expect lists.take_orders(office) == [:send(:kid, :address)]
}

test "an errand waits if it would spend another relative's fee, unless it has a time" {
  var office = nearly_broke()
  office.play(:send(:kid, :recipe))
  var lists = lists_of(["gran photo"])
  expect lists.take_orders(office).is_empty()
  lists = lists_of(["gran photo at mon 9"])
  expect lists.take_orders(office) == [:send(:gran, :photo)]
}

test "a forecast that already says BUT holds nobody back" {
  var lists = lists_of(["kid photo"]), office = Office()
  office.play(:send(:gran, :permit))
  expect lists.take_orders(office) == [:send(:kid, :photo)]
}

test "an errand that would be refused waits, even if another forecast already says BUT" {
  var lists = lists_of(["kid sidewalk"]), office = Office()
  office.play(:send(:gran, :permit))
  expect lists.take_orders(office).is_empty()
}

// Lists in a game

test "an errand is in the news, and is gone for good even if it's refused or given up" {
  var session = Session(3)
  _ = session.respond("errands gran sidewalk at mon 9")
  _ = session.respond("errands kid id at mon 9 photo")
  news = session.respond("wait").lines()
  expect news[0] == "Mon 9:00   GRAN takes a number at Zoning, for sidewalk."
  expect news[1] == "Mon 9:00   KID takes a number at Photos, for id."
  expect news.has("Mon 10:00  KID is free again.")
  expect session.respond("errands kid") == "KID's errands: photo."
  _ = session.respond("leave gran")
  expect session.respond("errands gran") == "GRAN's errands: none."
}

// A player who keeps lists on paper, and types in each errand. They go by what the board says.
type Typist { session: Session, lists: Map<Relative, List<Errand>> = Map() }

fn warned(session: Session) -> List<Relative> {
  Family.you.relatives().filter(who => board.status(session.game.office, who).contains("BUT"))
}

fn Typist.play_hour(edit self) {
  for who in Family.you.relatives() {
    errand = @lists.get(who)?.first() else continue
    if board.status(@session.game.office, who) != "is free" { continue }
    var trial = copy @session
    answer = trial.respond(match errand.purpose {
      :apply(paper) => "{who.name} {paper.name}"
      :complain(window) => "complain {who.name} {window.name}"
    })

    // A complaint that's refused is tried again in the next hour.
    is_complaint = errand.purpose is :complain(_)
    if is_complaint and not answer.starts_with("{who.title} holds #") { continue }
    is_due = if errand.at is some(hour) {
      hour <= @session.game.office.now
    } else {
      is_complaint or warned(trial).all(other => warned(@session).has(other))
    }

    if is_due {
      @session = trial
      _ = @lists.get_or_insert(who, []).remove(0)
    }
  }

  _ = @session.respond("wait")
}

test "a game with lists goes exactly as if their orders had been typed" (seed: u32) {
  set_time_limit(120s)
  var session = Session(seed), typist = Typist { session: Session(seed) }, rng = random.new(seed)
  while not session.is_over {
    who = give_random_list(edit session, edit rng)
    typist.lists[who] = copy session.lists.of(who)
    order = ["leave gran", "complain uncle", "kid sign", "gran address", "schedule"][rng.below(5)]
    _ = session.respond(order)
    _ = typist.session.respond(order)

    _ = session.respond("wait {1 + rng.below(6)}")
    while typist.session.game.office.now < session.game.office.now { typist.play_hour() }
    expect session.game.office == typist.session.game.office
    for relative, list in typist.lists { expect session.lists.of(relative) == list }
  }
}
