import ./helpers { Crowd, after_hints, crowded_office }
import ./office { News }
import ./rival { planned_moves }

// Carries out a plan without ever revising it, and returns when the stand opened. By then every
// step has to have got its stamp, at the hour that was planned.
fn follow(take office: Office, family: Family, plan: Plan) -> Hour? {
  start = office.now
  deadline = plan.finish() else start + clock.hours_per_day
  _ = office.take_news()
  office.adopt(family, plan)
  for step in plan.steps { expect plan.is_worth_buying(step.paper, step.stamped) }
  while office.now < deadline and office.winner() is none {
    for step in plan.steps {
      if (step.joins else start) == office.now { office.play(:send(step.relative, step.paper)) }
    }

    office.pass_hour()
  }

  heard = office.take_news()
  expect not heard.any(news => news.event is :turned_away(_, _, _))
  for step in plan.steps {
    expect heard.has(News { hour: step.stamped, event: :stamped(step.relative, step.paper) })
  }

  office.household(family).folder.stamps[Int(Paper.permit)]
}

type StartingHour = Int where 0 <= it < 16

test "if nobody else turns up, a plan comes true to the hour" (
  start: StartingHour,
  crowds: [Crowd; 5],
) {
  office = crowded_office(start, crowds)
  plan = make_plan(office, :crabb)
  expect plan.steps.size == paper_count
  expect follow(office, :crabb, plan) == plan.finish()
}

// The plan that a family acts on, once it has given up the places that it has no use for.
fn plan_after_departures(edit office: Office, family: Family) -> Plan {
  loop {
    plan = make_plan(office, family)
    leaving = departures(office, family, plan)
    if leaving.is_empty() { return plan }
    for move in leaving { office.play(move) }
  }
}

// Each visit on the way to the permit is tried with a complaint, so that it's still under way in
// the next hour.
test "a plan that's made during a visit comes true too" (start: StartingHour, crowds: [Crowd; 5]) {
  var office = crowded_office(start, crowds)
  while office.winner() is none {
    for move in planned_moves(office, :crabb) { office.play(move) }
    for ticket in office.lines.tickets {
      relative = ticket.holder else continue
      is_next =
        ticket.visit is none and office.lines.expected_call(ticket, office.now) == office.now
      if not is_next { continue }

      var slowed = copy office
      slowed.play(:add_complaint(relative))
      slowed.pass_hour()
      plan = plan_after_departures(edit slowed, :crabb)
      expect follow(slowed, :crabb, plan) is not none
    }

    office.pass_hour()
  }
}

test "a paper is renewed only if it won't last" {
  var office = Office()
  office.play(:send(:bea, :photo))
  office.pass_hour()
  expect not make_plan(office, :crabb).steps.any(step => step.paper == :photo)

  for _ in 0..4 { office.admit_stranger(:records) }
  plan = make_plan(office, :crabb)
  expect plan.steps.any(step => step.paper == :photo and step.called > office.now)
  expect follow(office, :crabb, plan) == plan.finish()
}

test "a place is kept for another paper, or given up if it would come too soon" {
  var office = Office()
  office.play(:send(:bea, :tax))
  office.play(:send(:otto, :permit))
  plan = make_plan(office, :crabb)
  expect departures(office, :crabb, plan) == [:leave(:otto)]
  expect due_moves(office, plan).has(:send(:bea, :address))
}

test "a family that has paid for its permit plans nothing more" {
  var office = Office()
  while not office.lines.tickets.any(ticket => ticket.paper == Paper.permit) {
    office.pass_hour()
    for move in due_moves(office, make_plan(office, :crabb)) { office.play(move) }
  }

  // A complaint makes the visit long enough for the family to get another turn.
  holder = office.lines.at(:permits).last()?.holder else panic("nobody is at Permits")
  office.play(:add_complaint(holder))
  while office.lines.ticket_of(holder)?.visit is none { office.pass_hour() }
  expect office.lines.ticket_of(holder)?.visit?.is_approved == true
  expect make_plan(office, :crabb).steps == []
}

fn fees(plan: Plan) -> Int { plan.steps.sum(step => step.paper.fee) }

// The two seldom conflict. This is the only such position in 1,200 games.
test "a family would rather open sooner than pay less" {
  office = after_hints(782, 10)
  outlook = survey(office, :crabb, has_moved: false)
  others = paper_sequences.filter_map(order => outlook.plan_for(order))
  plan = make_plan(office, :crabb)
  expect others.any(other => fees(other) < fees(plan))
  expect plan.finish() == others.filter_map(other => other.finish()).min()
}
