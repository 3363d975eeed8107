// A family's money and papers. Applying for a paper is the only way to spend money.
import ./clock { Hour }
import ./papers { Folder, Paper, needs }

pub const starting_money = 22
pub const daily_allowance = 5

pub type Refusal = missing(Paper) | expired(Paper) | cannot_pay

pub type Household {
  pub readonly money: Int = starting_money,
  pub readonly folder: Folder = Folder {},
}
  claim @money >= 0

pub fn Household.new() -> Household { Household {} }

// Says what "valid papers" means, apart from the code that decides it.
pub spec fn has_valid_papers(folder: Folder, paper: Paper, now: Hour) -> Bool {
  every need in needs(paper) {
    folder.stamps[Int(need)] is some(stamped) and stamped <= now < stamped + need.lifetime
  }
}

// Why an application would be turned down at this hour, if it would.
pub fn Household.refusal(self, paper: Paper, now: Hour) -> Refusal? {
  if @folder.first_lacking(paper, now) is some(need) {
    return if @folder.expiry(need) is none { :missing(need) } else { :expired(need) }
  }

  if @money < paper.fee { :cannot_pay } else { none }
}

// Pays the fee, or else says why not.
pub fn Household.apply(edit self, paper: Paper, now: Hour) -> Refusal? {
  claim (result is none) == (has_valid_papers(@folder, paper, now) and old @money >= paper.fee)
  claim @money == old @money - if result is none { paper.fee } else { 0 }

  if @refusal(paper, now) is some(reason) { return reason }
  @money -= paper.fee
  none
}

pub fn Household.receive(edit self, paper: Paper, now: Hour) { @folder.stamp(paper, now) }

pub fn Household.collect_allowance(edit self) { @money += daily_allowance }

test "an application needs valid papers and the fee" {
  var household = Household()
  expect household.apply(:sidewalk, 0) == :missing(:address)
  household.receive(:address, 2)
  expect household.apply(:sidewalk, 14) == :expired(:address)
  expect household.money == starting_money
  expect household.apply(:sidewalk, 13) is none
  expect household.money == starting_money - 4

  household.money = 3
  expect household.apply(:sidewalk, 13) == :cannot_pay
}
