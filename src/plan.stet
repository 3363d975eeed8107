// A family's plan for the rest of its papers, and the test that it makes before paying.
import ./clock { Hour }
import ./papers { Paper, needs }
import ./people { Relative }

// One visit to a window.
pub data Step {
  paper: Paper,
  relative: Relative,
  joins: Hour?,  // This is none if the relative already holds a number for that window.
  called: Hour,
  stamped: Hour,
}

// Each paper appears at most once.
pub data Plan { steps: List<Step> = [] }

// When the stand would open.
pub fn Plan.finish(self) -> Hour? { @steps.first_where(step => step.paper == :permit)?.stamped }

// Whether the plan includes the visit that gets a paper this stamp.
pub spec fn is_booked(plan: Plan, paper: Paper, stamped: Int) -> Bool {
  any step in plan.steps { step.paper == paper and step.stamped == stamped }
}

pub spec fn shows(step: Step, paper: Paper, stamped: Int) -> Bool {
  needs(step.paper).has(paper) and step.called >= stamped
}

// Whether the plan has a use for a copy with this stamp, and every such use is before its expiry.
pub spec fn is_used_in_time(plan: Plan, paper: Paper, stamped: Int) -> Bool {
  (any step in plan.steps { shows(step, paper, stamped) }) and every step in plan.steps {
    if shows(step, paper, stamped) { step.called < stamped + paper.lifetime }
  }
}

pub fn Plan.is_worth_buying(self, paper: Paper, stamped: Hour) -> Bool {
  claim result
    == (paper == :permit
      or (is_booked(self, paper, stamped) and is_used_in_time(self, paper, stamped)))

  if paper == :permit { return true }  // It's used as soon as it's stamped.
  if not @steps.any(step => step.paper == paper and step.stamped == stamped) { return false }
  var is_used = false
  for step in @steps {
    if step.called < stamped or not needs(step.paper).has(paper) { continue }
    if step.called >= paper.expiry(stamped) { return false }
    is_used = true
  }

  is_used
}

test "a paper is worth buying if the visit is booked, and it lasts until its last use" {
  stamped = each(0..30)
  plan = Plan {
    steps: [
      Step { paper: :id, relative: :otto, joins: none, called: 0, stamped },
      Step { paper: :sign, relative: :bea, joins: none, called: 18, stamped: 19 },
      Step { paper: :lemons, relative: :zed, joins: 22, called: 22, stamped: 24 },
    ],
  }

  expect plan.is_worth_buying(:id, stamped) == (9 <= stamped <= 22)
  expect not plan.is_worth_buying(:id, stamped + 1)
  expect not plan.is_worth_buying(:photo, stamped)
  expect not Plan { steps: [plan.steps[0]] }.is_worth_buying(:id, stamped)
  expect not Plan {}.is_worth_buying(:id, stamped)
}
