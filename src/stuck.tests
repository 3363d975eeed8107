// How the player is told who's stuck. schedule.tests checks who is.
import random
import ./clock { Hour }
import ./helpers {
  random_early_paper, random_list_command, random_own_relative, random_window, session_after,
  stuck_lines,
}
import ./people { Family }
import ./session { Session }

test "a list that leaves its relative stuck says so" {
  var session = Session(3)
  expect session.respond("errands gran id") == "GRAN's errands: id.\nGRAN is STUCK at id."
}

test "giving up a place that a list depends on says who's stuck" {
  var session = session_after(3, ["gran address", "errands uncle sidewalk"])
  expect session.respond("leave gran") == "GRAN is free.\nUNCLE is STUCK at sidewalk."
}

test "using up a form that a list depends on says who's stuck" {
  var session = session_after(3, ["gran photo", "errands kid complain photos complain health"])
  answer = session.respond(each("complain gran", "complain uncle zoning"))
  expect answer.lines() is [_, "KID is STUCK at complain health."]
}

test "a wait of any length ends by saying who has become stuck" {
  var session = session_after(5, [
    "errands gran photo id tax permit",
    "errands uncle address sidewalk sign",
    "errands kid recipe lemons",
  ])
  expect session.respond("wait 40").contains("chain.\nMon 11:00  GRAN is STUCK at permit.\n\n===")

  // This is the only reason to stop here.
  answer = session.respond(each("wait", "wait 40"))
  expect answer.contains("for address.\nMon 12:00  KID is STUCK at lemons.\n\n=== Mon 12:00")
}

// A new list, or an order of any kind, which the office may not allow.
fn random_command(edit rng: random.Rng, now: Hour) -> Text {
  who = random_own_relative(edit rng)
  match rng.below(5) {
    0 => "{who.name} {random_early_paper(edit rng).name}"
    1 => "leave {who.name}"
    2 => "complain {who.name}"
    3 => "complain {who.name} {random_window(edit rng).name}"
    else => random_list_command(edit rng, who, now)
  }
}

test "nobody is stuck after an accepted order or a wait, unless its answer says so" (seed: u32) {
  set_time_limit(120s)
  var session = Session(seed), rng = random.new(seed)
  loop {
    for _ in 0..3 {
      before = copy session
      reply = session.respond(random_command(edit rng, session.game.office.now))
      answer = reply.lines()
      if ["holds #", "is free.", "'s errands: "].any(words => answer[0].contains(words)) {
        stuck = Family.you.relatives().flat_map(who => stuck_lines(session, who))
        expect answer[1..].join("\n") == stuck.join("\n")
      } else {
        expect answer.size == 1
        expect session.game.office == before.game.office and session.lists == before.lists
      }
    }

    for line in ["errands gran", "errands kid visa"] {
      expect not session.respond(line).contains("STUCK")
    }

    // A wait's answer ends with the board, which has each list under its relative.
    news = session.respond("wait {1 + rng.below(8)}")
    if session.is_over { return }
    rows = news.lines()
    for who in Family.you.relatives() {
      at = rows.find_last_where(row => row.starts_with("  {who.title} ")) else panic("no row")
      is_marked = rows.get(at + 1) is some(list) and list.contains("(STUCK)")
      expect is_marked == not stuck_lines(session, who).is_empty()
    }
  }
}
