// Every helper that more than one file of tests uses: positions, sessions and random draws.
// A model that checks the code stays beside its test.
import random
import ./clock { Hour, HourOfWeek }
import ./commands
import ./errands { Errand, ErrandLists, Purpose, Request, max_errands }
import ./game { Game }
import ./office { Move, Office }
import ./papers { Paper }
import ./people { Family, Relative }
import ./rival { planned_moves }
import ./session { Session }
import ./windows { Window }

// Positions, moves and lists

pub type Crowd = Int where 0 <= it <= 6

// The office at that hour, with so many strangers at each window, and nobody else.
pub fn crowded_office(hour: Hour, crowds: [Crowd; 5]) -> Office {
  var office = Office()
  for _ in 0..hour { office.pass_hour() }
  for at, crowd in crowds {
    for _ in 0..crowd { office.admit_stranger(Window.all[at]) }
  }

  office
}

// Monday at 15:00, with $2 left, and Gran and Kid free.
pub fn nearly_broke() -> Office {
  var office = Office()
  while office.household(:you).money > 2 {
    for (who, paper) in [(Relative.gran, Paper.photo), (:uncle, :address), (:kid, :recipe)] {
      if office.lines.find(who) is none { office.play(:send(who, paper)) }
    }

    office.pass_hour()
  }

  office
}

// The office once a player who follows the hints has given their orders for that hour.
pub fn after_hints(seed: u64, hour: Int) -> Office {
  var game = Game(seed)
  loop {
    for move in planned_moves(game.office, :you) { game.play(move) }
    if game.office.now == hour { return game.office }
    game.end_turn()
  }
}

// The move by which a relative complains at a window, whether or not they're in its line.
pub fn complaint_at(office: Office, who: Relative, window: Window) -> Move {
  is_in_line = office.lines.ticket_of(who)?.window == window
  if is_in_line { :add_complaint(who) } else { :complain(who, window) }
}

// Lists as the player would type them on Monday at 9:00, each as in "gran photo id".
pub fn lists_of(lines: [Str]) -> ErrandLists {
  var lists = ErrandLists()
  for line in lines {
    :set_errands(who, requests) = commands.parse("errands {line}") else panic("that's not a list")
    lists.assign(who, requests, 0)
  }

  lists
}

// Sessions

pub fn session_after(seed: u64, lines: [Str]) -> Session {
  var session = Session(seed)
  for line in lines { _ = session.respond(line) }
  session
}

// Types in what the hint says, and returns the answer to the wait that ends it. None of its orders
// may be headed for a refusal.
pub fn obey_hint(edit session: Session) -> Text {
  var answer = ""
  hint = session.respond("hint")
  for line in hint.trim_prefix("Gran suggests: ").split(',') {
    answer = session.respond(line)
    expect not answer.contains("BUT") or line.trim() == "wait"
  }

  answer
}

// The lines of the schedule that say that this relative is stuck.
pub fn stuck_lines(take session: Session, who: Relative) -> List<Text> {
  session.respond("schedule")
    .lines()
    .filter(line => line.starts_with("{who.title} is STUCK"))
    .map(line => "{line}")
}

// Random draws

pub fn random_window(edit rng: random.Rng) -> Window { Window.all[rng.below(Window.all.size)] }

pub fn random_paper(edit rng: random.Rng) -> Paper { Paper.all[rng.below(Paper.all.size)] }

// This can be any paper, but leans towards the early ones. They need few others, so that many
// applications are approved, and much of a list can be done.
pub fn random_early_paper(edit rng: random.Rng) -> Paper {
  Paper.all[rng.below(1 + rng.below(Paper.all.size))]
}

pub fn random_relative(edit rng: random.Rng) -> Relative {
  Relative.all[rng.below(Relative.all.size)]
}

pub fn random_own_relative(edit rng: random.Rng) -> Relative {
  Family.you.relatives()[rng.below(3)]
}

fn random_purpose(edit rng: random.Rng) -> Purpose {
  if rng.chance(0.1) { return :complain(random_window(edit rng)) }
  :apply(random_early_paper(edit rng))
}

pub fn random_requests(edit rng: random.Rng, now: Hour) -> List<Request> {
  var requests = List<Request>()
  for _ in 0..rng.below(1 + rng.below(max_errands + 1)) {
    purpose = random_purpose(edit rng)
    wait = rng.below(1 + rng.below(40))
    at: HourOfWeek? = if rng.chance(0.2) { (now + wait) % 40 } else { none }
    requests.push(Request { purpose, at })
  }

  requests
}

// The line that gives a relative a new list, which may be empty.
pub fn random_list_command(edit rng: random.Rng, who: Relative, now: Hour) -> Text {
  list = random_requests(edit rng, now)
    .map(request => Errand { purpose: request.purpose, at: request.at }.text())
  "errands {who.name} {if list.is_empty() { "none" } else { list.join(" ") }}"
}

// Types a new list for one of the player's relatives, and returns who that was.
pub fn give_random_list(edit session: Session, edit rng: random.Rng) -> Relative {
  who = random_own_relative(edit rng)
  answer = session.respond(random_list_command(edit rng, who, session.game.office.now))
  expect answer.starts_with("{who.title}'s errands: ")
  who
}
