// Carries out a plan without ever revising it, and returns when the stand opened.
fn follow(take office: Office, family: Family, plan: Plan) -> Hour? {
  finish = try plan.finish()
  office.adopt(family, plan)
  for step in plan.steps { expect plan.is_worth_buying(step.paper, step.stamped) }
  while office.now < finish {
    for step in plan.steps {
      if step.joins == office.now { office.play(:send(step.relative, step.paper)) }
    }

    office.pass_hour()
  }

  expect not office.take_news().any(news => news.event is :turned_away(_, _, _))
  office.household(family).folder.stamps[Int(Paper.permit)]
}

type Crowd = Int where 0 <= it <= 6
type StartingHour = Int where 0 <= it < 16

test "if nobody else turns up, a plan comes true to the hour" (
  start: StartingHour,
  crowds: [Crowd; 5],
) {
  var office = Office()
  for _ in 0..start { office.pass_hour() }
  for at, crowd in crowds {
    for _ in 0..crowd { office.admit_stranger(Window.all[at]) }
  }

  plan = make_plan(office, :crabb)
  expect plan.steps.size == paper_count
  expect follow(office, :crabb, plan) == plan.finish()
}

test "a paper is renewed only if it won't last" {
  var office = Office()
  office.play(:send(:bea, :photo))
  office.pass_hour()
  expect not make_plan(office, :crabb).steps.any(step => step.paper == :photo)

  for _ in 0..4 { office.admit_stranger(:records) }
  plan = make_plan(office, :crabb)
  expect plan.steps.any(step => step.paper == :photo and step.called > office.now)
  expect follow(office, :crabb, plan) == plan.finish()
}

test "a place is kept for another paper, or given up if it would come too soon" {
  var office = Office()
  office.play(:send(:bea, :tax))
  office.play(:send(:otto, :permit))
  plan = make_plan(office, :crabb)
  expect departures(office, :crabb, plan) == [:leave(:otto)]
  expect errands(office, plan).has(:send(:bea, :address))
}

test "a family that has paid for its permit plans nothing more" {
  var office = Office()
  while not office.lines.tickets.any(ticket => ticket.paper == Paper.permit) {
    office.pass_hour()
    for move in errands(office, make_plan(office, :crabb)) { office.play(move) }
  }

  // A complaint makes the visit long enough for the family to get another turn.
  holder = office.lines.at(:permits).last()?.holder else panic("nobody is at Permits")
  office.play(:complain(holder, :permits))
  while office.lines.ticket_of(holder)?.visit is none { office.pass_hour() }
  expect office.lines.ticket_of(holder)?.visit?.is_approved == true
  expect make_plan(office, :crabb).steps == []
}
