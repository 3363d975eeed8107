import random
import ./windows { Window }

test "a rival's complaint always sets the player back" (seed: u8) {
  var rng = random.new(seed), office = Office()
  while office.winner() is none and office.now < 24 {
    if rng.chance(0.5) {
      office.admit_stranger(Window.all[rng.below(Window.all.size)])
    }

    for family in Family.all {
      for move in scheduled_moves(office, family) { office.play(move) }
      if family != :you and best_complaint(office, family) is some(move) {
        before = make_plan(office, :you).finish() else panic("the player has no plan")
        office.play(move)
        expect make_plan(office, :you).finish() is some(after) and after > before
      }

      office.adopt(family, make_plan(office, family))
    }

    office.pass_hour()
  }
}

test "a rival who's ahead of the player in a line can add a complaint" {
  var office = Office()
  office.play(:send(:bea, :address))
  office.play(:send(:gran, :address))
  office.play(:send(:otto, :photo))
  office.play(:send(:zed, :recipe))
  expect possible_complaints(office, :crabb, Plan {}) == [:complain(:bea, :records)]
}

test "a spare relative gets to the player's last window first" {
  var office = Office()
  while not make_plan(office, :you).steps
      .all(step => step.paper == :permit and step.joins is some(hour) and hour <= office.now + 1) {
    for move in scheduled_moves(office, :you) { office.play(move) }
    office.pass_hour()
  }

  expect best_complaint(office, :pruitt) == :complain(:ada, :permits)
}

type Upset = order(Move) | stranger(Window) | hour
type Upsets = List<Upset> where it.size <= 40

// An illegal move would panic. This reaches lines that the rivals' own plans seldom lead to.
test "a rival's moves are legal, wherever its relatives stand" (upsets: Upsets) {
  var office = Office()
  for upset in upsets {
    match upset {
      :order(move) => office.play(move) catch _ {}
      :stranger(window) => office.admit_stranger(window)
      :hour => office.pass_hour()
    }
  }

  take_turn(edit office, :crabb)
  take_turn(edit office, :pruitt)
  expect make_plan(office, :pruitt).finish() is not none
}
