// Whose turn it is, and the strangers who wander in.
import random
import ./office { Move, News, Office, mover }
import ./people { Family, family_count, rivals }
import ./planner
import ./rival
import ./windows { Window }

const strangers_at_opening = 3
const stranger_chance = 0.4

// A stranger who sees this many people in a line goes home.
const daunting_line = 3

// Between calls, it's always the player's turn.
pub type Game { pub readonly office: Office, rng: random.Rng }
  // No plan can stop the player from buying a paper.
  claim @office.household(:you).plan is none

  // Nothing else that the player does takes time, or costs money or papers.
  claim every method except [end_turn] {
    @office.now == (old @office).now and identical(@office.households, (old @office).households)
  }

pub fn Game.new(seed: u64) -> Game {
  var game = Game { office: Office(), rng: random.new(seed) }
  for _ in 0..strangers_at_opening { game.admit_stranger() }
  game
}

pub fn Game.play(edit self, move: Move) {
  proved require mover(move).family == :you

  // An order makes the move that was ordered, and no other.
  claim Office.play.calls.size == 1
  claim before Office.play(_, made) { made == move }

  @office.play(move)
}

pub fn Game.take_news(edit self) -> List<News> { @office.take_news() }

// Those whose turn came before the player's in this hour.
pub fn Game.rivals_who_have_moved(self) -> [Family] {
  rivals_around_player(@office.now % family_count).0
}

// Whether a family's plan is one that the planner made for it, from the office as it stands.
spec fn has_fresh_plan(office: Office, family: Family) -> Bool {
  any planner.make_plan(seen, planned_for, _) returned plan {
    planned_for == family
      and office.household(family).plan == plan
      and seen.now == office.now
      and seen.lines == office.lines
      and seen.household(family).money == office.household(family).money
      and seen.household(family).folder == office.household(family).folder
  }
}

// The player is first in the opening hour, and whoever is first in one hour is last in the next.
spec fn follows(family: Family, other: Family, hour: Int) -> Bool {
  (Int(family) - hour).floor_mod(family_count) > (Int(other) - hour).floor_mod(family_count)
}

spec fn has_moved(family: Family, hour: Int) -> Bool {
  any rival.take_turn(office, mover) returned _ { mover == family and office.now == hour }
}

// Whether nothing has changed but the rivals' plans and places, and who else has joined a line.
spec fn is_undisturbed(before: Office, after: Office) -> Bool {
  after.now == before.now
    and (every family: Family {
      after.household(family).money == before.household(family).money
        and after.household(family).folder == before.household(family).folder
    })
    and every ticket in before.lines.tickets {
      ticket.holder?.family is :crabb | :pruitt or after.lines.tickets.has(ticket)
    }
}

// Runs the game up to the player's turn in the next hour.
pub fn Game.end_turn(edit self) {
  proved require not @office.has_permit()

  // No rival gets to a window without a plan, which would let it pay for anything, or with a plan
  // that was made before the last move.
  claim before Office.pass_hour(settled) {
    every family: Family { family == :you or has_fresh_plan(settled, family) }
  }

  // Nor does its plan count on a move in this hour, which it's too late to make.
  claim before Office.pass_hour(settled) {
    every family: Family {
      if settled.household(family).plan is some(plan) {
        every step in plan.steps { planner.needs_no_move_before(settled, step, settled.now + 1) }
      }
    }
  }

  // The rivals who follow the player move before the hour passes, and those whom the player follows
  // in the next hour move after it. Each gets just one turn, and none moves out of turn.
  spec hour = (old @office).now
  claim Office.pass_hour.calls.size == 1
  claim before rival.take_turn(office, family) {
    if office.now == hour { follows(family, :you, hour) } else { follows(:you, family, office.now) }
  }

  claim before rival.take_turn(office, family) {
    every rival.take_turn(earlier, other) returned _ {
      earlier.now < office.now or follows(family, other, office.now)
    }
  }

  claim every family: Family {
    if follows(family, :you, hour) { has_moved(family, hour) }
  }

  claim every family: Family {
    if follows(:you, family, hour + 1) and not @office.has_permit() { has_moved(family, hour + 1) }
  }

  // Money and papers only change while the hour passes, and so do the player's tickets.
  claim before Office.pass_hour(settled) { is_undisturbed(old @office, settled) }
  claim any Office.pass_hour(passed) returned _ { is_undisturbed(passed, @office) }

  (_, after) = rivals_around_player(@office.now % family_count)

  // These two steps save the prover a long search for each rival's turn.
  prove every family: Family { after.has(family) == follows(family, :you, hour) }
  for family in after { rival.take_turn(edit @office, family) }
  prove every family in after { has_moved(family, hour) }

  // The lines are now settled for this hour, so these are the plans that decide what's paid for.
  for family in rivals {
    @office.adopt(family, planner.make_plan(@office, family, has_moved: true))
  }

  @office.pass_hour()
  if @office.winner() is not none { return }

  if @rng.chance(stranger_chance) { @admit_stranger() }
  (before, _) = rivals_around_player(@office.now % family_count)

  // The same steps, for the rivals who move before the player.
  prove every family: Family { before.has(family) == follows(:you, family, hour + 1) }
  for family in before { rival.take_turn(edit @office, family) }
  prove every family in before { has_moved(family, hour + 1) }
}

// Who moves before the player in an hour, and who after. The families take turns to go first.
table rivals_around_player(turn: Int) -> ([Family], [Family]) {
  0    => ([], [:crabb, :pruitt])
  1    => ([:crabb, :pruitt], [])
  else => ([:pruitt], [:crabb])
}

fn Game.admit_stranger(edit self) {
  window = Window.all[@rng.below(Window.all.size)]
  if @office.lines.at(window).size < daunting_line { @office.admit_stranger(window) }
}
