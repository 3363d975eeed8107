// Works out what the player's numbers and lists will do, by running the clerks on a copy of the
// office in which nobody else moves or arrives. what_if.stet compares the ways to predict.
import ./clock { Hour }
import ./errands { Errand, ErrandLists }
import ./household { lack }
import ./office { Office }
import ./papers { Paper }
import ./people { Family, Relative }
import ./what_if { play_legal }

pub data Application {
  relative: Relative,
  paper: Paper,
  joins: Hour?,  // This is none if the relative already holds the number.
  called: Hour,
  stamped: Hour?,  // This is none for a refusal.
}

// The first errand on a relative's list that would never start, and its position on that list.
pub data Stuck { relative: Relative, errand: Errand, position: Int }

pub data Schedule {
  applications: List<Application>,  // Those that haven't been called yet, earliest first.
  stuck: List<Stuck>,               // Gran's comes first, then Uncle's, and then Kid's.
  opens: Hour?,
}

pub fn Schedule.stuck_at(self, who: Relative) -> Stuck? {
  @stuck.first_where(stuck => stuck.relative == who)
}

pub fn look_ahead(office: Office, lists: ErrandLists) -> Schedule {
  var future = office.with_rivals_as_strangers(), left = copy lists
  var applications = List<Application>(), joined = Map<Relative, Hour>(), opens: Hour? = none
  _ = future.take_news()
  while not Family.you.relatives().all(who => is_done(future, left, who)) {
    for order in left.take_orders(future) { play_legal(edit future, order) }
    future.pass_hour()
    for news in future.take_news() {
      match news.event {
        :joined(who, _, _) => joined[who] = news.hour
        :paid(who, paper) | :turned_away(who, paper, _) => applications.push(Application {
          relative: who,
          paper,
          joins: joined.get(who),
          called: news.hour,
          stamped: if news.event is :paid(_, _) { visit_end(future, who) } else { none },
        })
        :stamped(_, :permit) if opens is none => opens = news.hour
        else => {}
      }
    }
  }

  applications.sort_by(application => (application.called, Int(application.relative)))
  Schedule { applications, stuck: find_stuck(lists, left), opens }
}

// `never_started` is what's left of the lists when nothing more can start.
fn find_stuck(lists: ErrandLists, never_started: ErrandLists) -> List<Stuck> {
  Family.you.relatives().filter_map(relative => {
    rest = never_started.of(relative)
    Stuck { relative, errand: try rest.first(), position: lists.of(relative).size - rest.size }
  })
}

// Whether a relative has nothing to do until another gets a stamp. Waiting brings an errand's time,
// its fee and a new day to complain in, but never a paper or a complaint form. So once this holds
// for all three, it holds for ever.
fn is_done(office: Office, lists: ErrandLists, who: Relative) -> Bool {
  if office.lines.find(who) is not none { return false }
  errand = lists.of(who).first() else return true
  match errand.purpose {
    :apply(paper) =>
      errand.at is none and lack(office.household(:you).folder, paper, office.now) is not none
    :complain(_) => office.forms_left(:you) == 0
  }
}

// The end of a visit that began an hour ago, and so may have just ended.
fn visit_end(office: Office, who: Relative) -> Hour {
  office.lines.ticket_of(who)?.visit?.ends else office.now
}
