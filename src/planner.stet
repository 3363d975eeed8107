// Plans a family's remaining papers against the lines as they stand.
//
// For one sequence of the papers, it books each in turn at the earliest hour that it can. Where a
// need would have expired by then, it moves that need later, or adds a renewal, and books them all
// again. It tries every sequence, and keeps the plan that opens the stand first.
import ./clock { Hour }
import ./household { daily_allowance }
import ./lines { Ticket }
import ./office { Move, Office }
import ./papers { Folder, Paper, needs, paper_count }
import ./people { Family, Relative }
import ./plan { Plan, Step }
import ./windows { Window }

// In some sequences, two papers push each other later for ever. This is when to try the next one.
const max_repairs = 24

// Every sequence of the papers in which each comes after its needs.
const paper_sequences: List<List<Paper>> = sequences_starting_with([])

fn sequences_starting_with(first: [Paper]) -> List<List<Paper>> {
  if first.size == paper_count { return [copy first] }
  Paper.all
    .filter(paper => not first.has(paper) and needs(paper).all(need => first.has(need)))
    .flat_map(paper => sequences_starting_with(copy first + [paper]))
}

// A relative, who's free from some hour on, and may hold a number that's still waiting.
data Helper { relative: Relative, free_from: Hour, place: Place? }
data Place { window: Window, paper: Paper?, called: Hour, ends: Hour }

// What a family has to work with.
data Outlook {
  now: Hour,
  next_turn: Hour,  // The first hour in which the family can still move.
  money: Int,
  held: Folder,
  coming: Folder,  // These are paid for, and not yet stamped.
  helpers: List<Helper>,
  openings: List<Hour>,  // By window.
}

// Whether a step can be taken without any move before that hour. Until then nobody can take a
// number, or ask for another paper on the one that they hold.
pub spec fn needs_no_move_before(office: Office, step: Step, hour: Int) -> Bool {
  if step.joins is some(joins) {
    joins >= hour
  } else {
    any ticket in office.lines.tickets {
      ticket.holder == step.relative and (ticket.paper == step.paper or step.called >= hour)
    }
  }
}

// The plan has no steps if the permit is already paid for, or if no sequence worked. A family that
// has had its turn in this hour can't move again until the next.
pub fn make_plan(office: Office, family: Family, has_moved: Bool = false) -> Plan {
  claim every step in result.steps { step.relative.family == family }
  claim if has_moved {
    every step in result.steps { needs_no_move_before(office, step, office.now + 1) }
  }

  outlook = survey(office, family, has_moved)
  if outlook.coming.is_due_after(:permit, office.now) { return Plan {} }
  paper_sequences.filter_map(sequence => outlook.plan_for(sequence)).min_by(plan => rank(plan))
    else Plan {}
}

// Prefers an early opening, then low fees, and then getting each paper out of the way.
fn rank(plan: Plan) -> (Int, Int, Int) {
  finish = plan.finish() else panic("every plan ends with the permit")
  (finish, plan.steps.sum(step => step.paper.fee), plan.steps.sum(step => step.called))
}

fn survey(office: Office, family: Family, has_moved: Bool) -> Outlook {
  claim every helper in result.helpers { helper.relative.family == family }
  claim result.next_turn == if has_moved { office.now + 1 } else { office.now }
  claim every helper in result.helpers {
    if helper.place is some(place) {
      any ticket in office.lines.tickets {
        ticket.holder == helper.relative and ticket.paper == place.paper
      }
    }
  }

  now = office.now
  next_turn = if has_moved { now + 1 } else { now }
  var coming = Folder {}, helpers = List<Helper>()
  for relative in family.relatives() {
    var helper = Helper { relative, free_from: now, place: none }
    if office.lines.ticket_of(relative) is some(ticket) {
      ends = office.lines.expected_end(ticket, now)
      if is_committed(ticket) { helper.free_from = ends }
      if ticket.visit is none {
        helper.place = Place {
          window: ticket.window,
          paper: ticket.paper,
          called: office.lines.expected_call(ticket, now),
          ends,
        }
      } else if ticket.visit?.is_approved == true and ticket.paper is some(paper) {
        coming.stamp(paper, ends)
      }
    }

    helpers.push(helper)
  }

  // Those who would have to give up a place are the last to be sent anywhere.
  helpers.sort_by(helper => helper.place is not none)
  household = office.household(family)
  openings = Window.all.map(window => office.lines.next_opening(window, now))
  Outlook {
    now,
    next_turn,
    money: household.money,
    held: household.folder,
    coming,
    helpers,
    openings,
  }
}

// Nobody can leave the window, and a rival sees a complaint through.
pub fn is_committed(ticket: Ticket) -> Bool { ticket.visit is not none or ticket.has_complaint }

// Whether one of the helpers can take a step, with no move before the family's next turn.
spec fn Outlook.allows(self, step: Step) -> Bool {
  any helper in @helpers {
    helper.relative == step.relative
      and if step.joins is some(joins) {
        joins >= @next_turn
      } else {
        helper.place is some(place) and (place.paper == step.paper or step.called >= @next_turn)
      }
  }
}

fn Outlook.plan_for(self, sequence: [Paper]) -> Plan? {
  claim if result is some(plan) {
    every step in plan.steps { @allows(step) }
  }

  // For each paper to be bought, the earliest hour to ask for it.
  var not_before: [Hour?; paper_count] = [none; paper_count]
  not_before[Int(Paper.permit)] = @now

  for _ in 0..max_repairs {
    var steps = List<Step>(), booked = Folder {}, is_sound = true
    for paper in sequence {
      earliest = not_before[Int(paper)] else continue
      step = @earliest_step(paper, earliest, steps, booked)
      for need in needs(paper) {
        if @owns(need, step.called) or booked.is_valid(need, step.called) { continue }
        is_sound = false
        not_before[Int(need)] = match steps.first_where(earlier => earlier.paper == need) {
          some(earlier) => earlier.called + (step.called + 1 - need.expiry(earlier.stamped))
          none => @now
        }
      }

      steps.push(step)
      booked.stamp(paper, step.stamped)
    }

    if is_sound { return Plan { steps: @without_waste(steps) } }
  }

  none
}

// Whether a copy that's already paid for is valid at that hour.
fn Outlook.owns(self, paper: Paper, hour: Hour) -> Bool {
  @held.is_valid(paper, hour) or @coming.is_valid(paper, hour)
}

// Drops the renewals that a later repair made unnecessary, and sorts the rest by time.
fn Outlook.without_waste(self, steps: [Step]) -> List<Step> {
  claim every step in result { steps.has(step) }

  var kept = List<Step>()
  for _, step in reverse steps {
    is_needed =
      kept.any(later => needs(later.paper).has(step.paper) and not @owns(step.paper, later.called))
    if is_needed or step.paper == :permit { kept.push(step) }
  }

  kept.sorted_by(step => step.called)
}

// This always finds an hour, since relatives and clerks come free and the allowance adds up.
fn Outlook.earliest_step(
  self,
  paper: Paper,
  earliest: Hour,
  steps: [Step],
  booked: Folder,
) -> Step {
  claim @allows(result)

  var hour = earliest
  loop {
    if not needs(paper).any(need => @is_on_its_way(need, hour, booked))
        and (@step_from_place(paper, hour, steps) else @step_from_new_number(paper, hour, steps))
          is some(step)
        and @can_afford(step, steps) {
      return step
    }

    hour += 1
  }
}

fn Outlook.is_on_its_way(self, paper: Paper, hour: Hour, booked: Folder) -> Bool {
  not @owns(paper, hour) and (booked.is_due_after(paper, hour) or @coming.is_due_after(paper, hour))
}

fn Outlook.step_from_place(self, paper: Paper, called: Hour, steps: [Step]) -> Step? {
  for helper in @helpers {
    place = helper.place else continue
    if place.window == paper.window
        and place.called == called
        and (place.paper == paper or called >= @next_turn)
        and @is_idle(helper.relative, @now, place.ends, steps) {
      return Step { paper, relative: helper.relative, joins: none, called, stamped: place.ends }
    }
  }

  none
}

fn Outlook.step_from_new_number(self, paper: Paper, called: Hour, steps: [Step]) -> Step? {
  window = paper.window
  if called < @next_turn or called < @openings[Int(window)] or window.is_at_lunch(called) {
    return none
  }

  stamped = window.finish(called, window.pace)
  if steps.any(
    step => step.paper.window == window and step.called < stamped and called < step.stamped
  ) {
    return none
  }

  // It's safer to take the number at once, unless that would get it called too soon.
  earliest = if called == @opening_after(window, steps) { @next_turn } else { called }
  for joins in [earliest, called] {
    for helper in @helpers {
      if helper.free_from <= joins and @is_idle(helper.relative, joins, stamped, steps) {
        return Step { paper, relative: helper.relative, joins, called, stamped }
      }
    }
  }

  none
}

// When a number that's taken at once would be called, behind those that these steps take then.
fn Outlook.opening_after(self, window: Window, steps: [Step]) -> Hour {
  var opening = max(@openings[Int(window)], window.next_open(@next_turn))
  for step in steps {
    if step.paper.window == window and step.joins == @next_turn {
      opening = max(opening, window.next_open(step.stamped))
    }
  }

  opening
}

fn Outlook.is_idle(self, relative: Relative, from: Hour, until: Hour, steps: [Step]) -> Bool {
  not steps.any(
    step => step.relative == relative and (step.joins else @now) < until and from < step.stamped
  )
}

// Whether the family can pay for this step, and still for each one that's booked.
fn Outlook.can_afford(self, added: Step, steps: [Step]) -> Bool {
  @left_on(added.called, steps) >= added.paper.fee
    and steps.all(
      step => step.called < added.called or @left_on(step.called, steps) >= added.paper.fee
    )
}

// The money that these steps leave by the end of that hour's day.
fn Outlook.left_on(self, hour: Hour, steps: [Step]) -> Int {
  day = clock.day(hour)
  spent = steps.sum(step => if clock.day(step.called) <= day { step.paper.fee } else { 0 })
  @money + daily_allowance * (day - clock.day(@now)) - spent
}

// The moves that give up the places for which the plan has no use.
pub fn departures(office: Office, family: Family, plan: Plan) -> List<Move> {
  family.relatives().filter_map(relative => {
    ticket = try office.lines.ticket_of(relative)
    is_kept = plan.steps.any(step => step.relative == relative and step.joins is none)
    if is_kept or is_committed(ticket) { none } else { Move.leave(relative) }
  })
}

// The moves that the plan calls for in this hour, once its departures are made.
pub fn due_moves(office: Office, plan: Plan) -> List<Move> {
  plan.steps.filter_map(step => {
    is_due = match office.lines.ticket_of(step.relative) {
      some(ticket) => step.joins is none and ticket.paper != step.paper
      none => step.joins == office.now
    }

    if is_due { Move.send(step.relative, step.paper) } else { none }
  })
}
