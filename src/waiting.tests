import random
import ./helpers { give_random_list, session_after, stuck_lines }
import ./office { Office }
import ./papers { Paper }
import ./people { Family, rivals }
import ./session { Session }

test "a long wait stops at news for the player" {
  var session = Session(1)
  _ = session.respond("gran photo")
  expect session.respond("wait 1000").contains("GRAN gets a stamp")
  expect session.game.office.household(:you).folder.stamps[0] == session.game.office.now
}

test "the player's own complaint isn't news, and doesn't stop a wait" {
  var session = Session(1)
  _ = session.respond("complain kid zoning")
  expect not session.respond("wait 2").contains("KID has a COMPLAINT")
  expect session.game.office.now == 2
}

test "a long wait goes on past a stamp, only if that relative has errands and isn't stuck" {
  // The second photo waits for two rivals, and for lunch.
  (list, hour) = each(("photo", 1), ("photo photo", 5), ("photo photo sign", 1))
  session = session_after(3, ["errands gran {list}", "errands kid recipe at fri 9", "wait 8"])
  expect session.game.office.now == hour
}

test "a long wait stops after a refusal, even with errands left" {
  expect session_after(3, ["errands kid id at mon 9 photo", "wait 8"]).game.office.now == 1
}

test "a listed complaint is news, but a long wait goes on until its relative is free again" {
  var session = session_after(12, ["errands kid complain photos photo"])
  news = session.respond("wait 8").lines()
  expect news[0] == "Mon 9:00   KID has a COMPLAINT for Photos, about a hedge, in 1987."
  expect news.has("Mon 12:00  KID is free again.")
  expect session.game.office.now == 3
}

test "a relative who was already stuck doesn't stop a wait, and isn't news" {
  var session = session_after(3, ["errands kid sign"])
  expect not session.respond("wait 2").contains("is STUCK")
  expect session.game.office.now == 2
}

// Why a long wait should stop after an hour. This goes by the office, and not by its news.
type Reason = visit_ended | paper_expired | rival_complained

fn reasons_to_stop(before: Office, after: Office) -> List<Reason> {
  Reason.all.filter(reason => match reason {
    :visit_ended => Family.you.relatives()
      .any(who => before.lines.find(who) is not none and after.lines.find(who) is none)
    :paper_expired =>
      Paper.all.any(paper => after.household(:you).folder.expiry(paper) == after.now)
    :rival_complained => rivals.any(family => after.forms_left(family) < before.forms_left(family))
  })
}

test "a long wait stops when a visit ends, a paper expires or a rival complains, and not before" {
  set_time_limit(120s)
  var sole_reasons = Set<Reason>(), full_waits = 0
  for seed in 0..4 {
    var session = Session(u64(seed))
    for order in ["gran photo", "uncle address", "kid sign"] { _ = session.respond(order) }
    while not session.is_over {
      var hourly = copy session.game, reasons = List<Reason>()
      deadline = hourly.office.now + 3
      while reasons.is_empty() and hourly.office.now < deadline and hourly.office.winner() is none {
        before = copy hourly.office
        hourly.end_turn()
        reasons = reasons_to_stop(before, hourly.office)
      }

      _ = session.respond("wait 3")
      expect session.game.office.now == hourly.office.now
      if reasons is [reason] and hourly.office.now < deadline { sole_reasons.add(reason) }
      if reasons.is_empty() and hourly.office.now == deadline { full_waits += 1 }
    }
  }

  expect sole_reasons == Set.of(Reason.all) and full_waits > 0
}

// Lets an hour pass, and says whether a long wait should stop, going by what's printed.
fn stops_after_an_hour(edit session: Session) -> Bool {
  before = copy session
  answer = session.respond("wait")
  if session.is_over {
    expect not answer.contains("STUCK")
    return true
  }

  var stops = answer.contains("has EXPIRED")
    or rivals.any(family => answer.contains("{family.surname} has a COMPLAINT"))
  for who in Family.you.relatives() {
    stuck = stuck_lines(session, who)
    is_newly_stuck = not stuck.is_empty() and stuck_lines(before, who).is_empty()
    expect answer.contains("{who.title} is STUCK") == is_newly_stuck
    is_idle = not stuck.is_empty() or session.respond("errands {who.name}").ends_with("none.")
    if is_newly_stuck
        or answer.contains("{who.title} is free again")
        or (answer.contains("{who.title} gets a stamp") and is_idle) {
      stops = true
    }
  }

  stops
}

test "with lists, a long wait stops just when the player is needed" (seed: u32) {
  set_time_limit(120s)
  var session = Session(seed), rng = random.new(seed)
  while not session.is_over {
    for _ in 0..2 { _ = give_random_list(edit session, edit rng) }
    var hourly = copy session
    while not stops_after_an_hour(edit hourly) {}
    _ = session.respond("wait 1000")
    expect session.game.office == hourly.game.office and session.lists == hourly.lists
  }
}
