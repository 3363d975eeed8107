// Puts the office's news, its objections and who's stuck into words.
import ./clock { date }
import ./household { Refusal, daily_allowance }
import ./office { IllegalMove, News }
import ./papers { Paper }
import ./people { Relative }
import ./schedule { Stuck }

// Returns none for news that's too dull to print.
pub fn report(news: News) -> Text? {
  sentence = match news.event {
    :joined(who, window, paper) => "{who.title} takes a number at {window.title}, for {paper.name}."
    :changed_paper(who, paper) => "{who.title} stays in line, and will ask for {paper.name}."
    :left(who, window) => "{who.title} gives up a place at {window.title}."
    :complained(who, window) =>
      "{who.title} has a COMPLAINT for {window.title}, about {grievance(who, news.hour)}."
    :paid(who, paper) if who.family == :you =>
      "{who.title} pays {paper.window.clerk} ${paper.fee} for {paper.name}."
    :turned_away(who, paper, refusal) => "{who.title} {rejection(paper, refusal)}"
    :stamped(who, paper) => "{who.title} gets a stamp: {stamp(paper, news.hour)}"
    :dismissed(who, _) if who.family == :you => "{who.title} is free again."
    :expired(:you, paper) => "Your {paper.name} has EXPIRED."
    :expired(family, paper) => "The {family.surname}s' {paper.name} has expired."
    :morning => "After a night on the floor, each family gets ${daily_allowance}."
    :paid(_, _) | :dismissed(_, _) => return none
  }

  dated(news.hour, sentence)
}

pub fn dated(hour: clock.Hour, sentence: Str) -> Text { "{date(hour).pad_end(9)}  {sentence}" }

pub fn stuck_line(stuck: Stuck) -> Text {
  "{stuck.relative.title} is STUCK at {stuck.errand.purpose.text()}."
}

fn stamp(paper: Paper, hour: clock.Hour) -> Text {
  terms = if paper == :permit { "APPROVED" } else { "expires {date(paper.expiry(hour))}" }
  "[{paper.title.upper_ascii()} * {terms}]"
}

fn rejection(paper: Paper, refusal: Refusal) -> Text {
  match refusal {
    :missing(need) => "is DENIED {paper.name}: \"And where is your {need.title}?\""
    :expired(need) => "is DENIED {paper.name}: \"This {need.title} has expired.\""
    :unwanted => "checks the family's schedule, and won't pay for {paper.name}."
    :cannot_pay => "is DENIED {paper.name}: \"It's ${paper.fee}, and we don't take lemons.\""
  }
}

const grievances: [Str] = [
  "the wait",
  "the pen on the chain",
  "a hedge, in 1987",
  "the complaint form",
  "the font on the tickets",
  "a draft",
  "a neighbor's goose",
]

fn grievance(who: Relative, hour: Int) -> Str { grievances[(Int(who) + hour) % grievances.size] }

pub fn objection(illegal: IllegalMove) -> Text {
  match illegal {
    :in_another_line(who, window) =>
      "{who.title} is in line at {window.title}. To give up that place: leave {who.name}"
    :already_in_line(who, window) =>
      "{who.title} is already in line at {window.title}. To add a complaint: complain {who.name}"
    :at_the_window(who) => "{who.title} is at the window, and the clerk hasn't finished."
    :not_in_line(who) => "{who.title} isn't in a line."
    :already_complaining(who) => "{who.title} already has a complaint to make."
    :complained_today => "A family may only complain once a day."
    :out_of_forms => "You've used all your complaint forms."
  }
}

expect report(News { hour: 3, event: :stamped(:gran, :photo) })
  == "Mon 12:00  GRAN gets a stamp: [PASSPORT PHOTO * expires Tue 10:00]"

expect report(News { hour: 0, event: :turned_away(:bea, :id, :expired(:photo)) })
  == "Mon 9:00   Bea Crabb is DENIED id: \"This Passport Photo has expired.\""

expect report(News { hour: 0, event: :paid(:bea, :photo) }) is none

expect objection(:in_another_line(:kid, :zoning))
  == "KID is in line at Zoning. To give up that place: leave kid"
