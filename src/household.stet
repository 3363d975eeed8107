// A family's money and papers. Applying for a paper is the only way to spend money.
import ./clock { Hour }
import ./papers { Folder, Paper, needs }
import ./plan { Plan, Step, is_booked, is_used_in_time }

pub const starting_money = 22
pub const daily_allowance = 5

pub type Refusal = missing(Paper) | expired(Paper) | cannot_pay | unwanted

pub type Household {
  pub readonly money: Int = starting_money,
  pub readonly folder: Folder = Folder {},
  pub readonly plan: Plan? = none,  // The player has none, and pays for whatever they ask for.
}
  claim @money >= 0
  claim every method except [apply] { @money >= old @money }

pub fn Household.new() -> Household { Household {} }

// Says what "valid papers" means, apart from the code that decides it.
pub spec fn has_valid_papers(folder: Folder, paper: Paper, now: Hour) -> Bool {
  every need in needs(paper) {
    folder.stamps[Int(need)] is some(stamped) and stamped <= now < stamped + need.lifetime
  }
}

pub spec fn is_wanted(plan: Plan?, paper: Paper, stamped: Int) -> Bool {
  if plan is some(current) {
    paper == :permit
      or (is_booked(current, paper, stamped) and is_used_in_time(current, paper, stamped))
  } else {
    true
  }
}

// What a clerk would find wrong with the papers for an application, if anything.
pub fn lack(folder: Folder, paper: Paper, now: Hour) -> Refusal? {
  need = try folder.first_lacking(paper, now)
  if folder.expiry(need) is none { :missing(need) } else { :expired(need) }
}

// Why an application would go no further, if it would.
fn Household.refusal(self, paper: Paper, now: Hour, stamped: Hour) -> Refusal? {
  if lack(@folder, paper, now) is some(reason) { return reason }
  if @plan is some(plan) and not plan.is_worth_buying(paper, stamped) { return :unwanted }
  if @money < paper.fee { :cannot_pay } else { none }
}

// Pays now for a paper that the clerk will stamp at `stamped`, or else says why not.
pub fn Household.apply(edit self, paper: Paper, now: Hour, stamped: Hour) -> Refusal? {
  claim (result is none)
    == (has_valid_papers(@folder, paper, now)
      and old @money >= paper.fee
      and is_wanted(@plan, paper, stamped))
  claim identical(self, Household { ..old self, money: @money })
  claim @money == old @money - if result is none { paper.fee } else { 0 }

  if @refusal(paper, now, stamped) is some(reason) { return reason }
  @money -= paper.fee
  none
}

pub fn Household.adopt(edit self, take plan: Plan) { @plan = plan }

pub fn Household.receive(edit self, paper: Paper, now: Hour) { @folder.stamp(paper, now) }

pub fn Household.collect_allowance(edit self) { @money += daily_allowance }

test "an application needs valid papers and the fee" {
  var household = Household()
  expect household.apply(:sidewalk, 0, 3) == :missing(:address)
  household.receive(:address, 2)
  expect household.apply(:sidewalk, 14, 17) == :expired(:address)
  expect household.money == starting_money
  expect household.apply(:sidewalk, 13, 16) is none
  expect household.money == starting_money - 4

  household.money = 3
  expect household.apply(:sidewalk, 13, 16) == :cannot_pay
}

test "a family with a plan won't pay for a paper that would expire first" {
  var household = Household()
  (called, is_in_time) = each((2, false), (3, true))
  household.adopt(Plan {
    steps: [
      Step { paper: :photo, relative: :zed, joins: none, called, stamped: called + 1 },
      Step { paper: :id, relative: :bea, joins: 9, called: 9, stamped: 11 },
    ],
  })

  expect household.apply(:photo, called, called + 1)
    == if is_in_time { none } else { Refusal.unwanted }
  expect household.money == starting_money - if is_in_time { 2 } else { 0 }
}
