import random
import ./helpers { Crowd, after_hints, crowded_office, random_window }
import ./windows { Window }

test "a rival's complaint always sets the player back" (seed: u8) {
  var rng = random.new(seed), office = Office()
  while office.winner() is none and office.now < 24 {
    if rng.chance(0.5) { office.admit_stranger(random_window(edit rng)) }

    for family in Family.all {
      for move in planned_moves(office, family) { office.play(move) }
      if family != :you and best_complaint(office, family) is some(move) {
        before = make_plan(office, :you).finish() else panic("the player has no plan")
        office.play(move)
        expect make_plan(office, :you).finish() is some(after) and after > before
      }

      office.adopt(family, make_plan(office, family))
    }

    office.pass_hour()
  }
}

test "a rival who's ahead of the player in a line can add a complaint" {
  var office = Office()
  office.play(:send(:bea, :address))
  office.play(:send(:gran, :address))
  office.play(:send(:otto, :photo))
  office.play(:send(:zed, :recipe))
  expect possible_complaints(office, :crabb, Plan {}) == [:add_complaint(:bea)]
}

test "a spare relative gets to the player's last window first" {
  var office = Office()
  while not make_plan(office, :you).steps
      .all(step => step.paper == :permit and step.joins is some(hour) and hour <= office.now + 1) {
    for move in planned_moves(office, :you) { office.play(move) }
    office.pass_hour()
  }

  expect best_complaint(office, :pruitt) == :complain(:ada, :permits)
}

type Upset = move(Move) | stranger(Window) | hour
type Upsets = List<Upset> where it.size <= 40

// An illegal move would panic. This reaches lines that the rivals' own plans seldom lead to.
test "a rival's moves are legal, wherever its relatives stand" (upsets: Upsets) {
  var office = Office()
  for upset in upsets {
    match upset {
      :move(move) => office.play(move) catch _ {}
      :stranger(window) => office.admit_stranger(window)
      :hour => office.pass_hour()
    }
  }

  take_turn(edit office, :crabb)
  take_turn(edit office, :pruitt)
  expect make_plan(office, :pruitt).finish() is not none
}

// How many hours later than a family the player is due to open.
fn players_lag(office: Office, family: Family) -> Int {
  (make_plan(office, :you).finish() else panic("no plan"))
    - (make_plan(office, family).finish() else panic("no plan"))
}

// The most that a complaint could add to the player's lag, among those that delay the player.
fn best_gain(office: Office, family: Family) -> Int {
  players_plan = make_plan(office, :you)
  lag = players_lag(office, family)
  possible_complaints(office, family, players_plan)
      .filter_map(move => {
        var after = copy office
        play_legal(edit after, move)
        is_delayed = (try make_plan(after, :you).finish()) > (try players_plan.finish())
        if is_delayed { players_lag(after, family) - lag } else { none }
      })
      .max()
    else 0
}

// The office after a rival and the player have each followed their plans for some hours, behind
// so many strangers at each window.
fn race(family: Family, crowds: [Crowd; 5], hours: Int) -> Office {
  var office = crowded_office(0, crowds)
  loop {
    for racer in [family, Family.you] {
      for move in planned_moves(office, racer) { office.play(move) }
    }

    if office.now == hours { return office }
    office.pass_hour()
  }
}

test "the Crabbs complain about a player who's up to 3 hours behind, and the Pruitts up to 0" {
  (family, limit) = each((Family.crabb, 3), (Family.pruitt, 0))
  (crowds, hours, lag): ([Crowd; 5], Int, Int) = each(
    ([0, 0, 0, 1, 1], 0, 0),
    ([0, 1, 1, 0, 0], 0, 1),
    ([0, 0, 0, 1, 1], 4, 3),
    ([2, 0, 0, 2, 0], 8, 4),
  )

  office = race(family, crowds, hours)
  expect players_lag(office, family) == lag and best_gain(office, family) > 0
  expect (best_complaint(office, family) is not none) == (lag <= limit)
}

test "a rival makes the complaint that gains it most, and none that costs it as much as you" {
  crowds: [Crowd; 5] = each([0, 0, 0, 0, 0], [0, 1, 2, 2, 2], [2, 0, 1, 1, 1], [2, 0, 2, 2, 1])
  var office = race(:crabb, crowds, each(0..10))
  lag = players_lag(office, :crabb)
  gain = if lag <= 3 { max(best_gain(office, :crabb), 0) } else { 0 }
  take_turn(edit office, :crabb)
  expect office.forms_left(:crabb) == if gain > 0 { 1 } else { 2 }
  expect players_lag(office, :crabb) == lag + gain
}

test "a rival doesn't make a complaint that only helps itself" {
  office = after_hints(592, 12)
  move: Move = :add_complaint(:hal)
  var after = copy office
  after.play(move)
  expect possible_complaints(office, :pruitt, make_plan(office, :you)).has(move)
  expect make_plan(after, :you).finish() == make_plan(office, :you).finish()
  expect players_lag(office, :pruitt) <= 0
    and players_lag(after, :pruitt) > players_lag(office, :pruitt)
  expect best_complaint(office, :pruitt) is none
}
