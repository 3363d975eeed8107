// Reads what the player types.
import ./clock { HourOfWeek }
import ./errands { Purpose, Request, max_errands }
import ./papers { Paper }
import ./people { Family, Relative }
import ./windows { Window }

pub type Hours = Int where it >= 1

pub type Command =
  | send(Relative, Paper)
  | leave(Relative)
  | complain(Relative, Window)
  | add_complaint(Relative)
  | set_errands(Relative, List<Request>)
  | show_errands(Relative)
  | wait(Hours)
  | look
  | schedule
  | plans
  | hint
  | help
  | quit

pub table BadCommand | message: Str {
  unknown_command    | "I don't know that command. Type help for the list."
  unknown_relative   | "Your relatives are gran, uncle and kid."
  unknown_paper      | "There's no such paper. The board lists them under PAPER."
  unknown_window     | "The windows are photos, records, health, zoning and permits."
  bad_hours          | "Say how many whole hours to wait, as in: wait 3"
  bad_time           | "Give an office hour, as in: at tue 10"
  too_many_errands   | "A list holds at most {max_errands} errands."
}

pub fn parse(line: Str) -> Command {
  // The player can only give orders to their own family.
  claim if succeeds
      and result is :send(who, _) | :leave(who) | :complain(who, _) | :add_complaint(who) {
    who.family == :you
  }

  lowered = line.lower_ascii()
  words = lowered.words().list()
  match words {
    [] | ["wait"] => :wait(1)
    ["wait", hours] => :wait(parse_hours(hours))
    ["look"] => :look
    ["schedule"] => :schedule
    ["plans"] => :plans
    ["hint"] => :hint
    ["help"] => :help
    ["quit"] => :quit
    ["send", who, paper] => :send(parse_relative(who), parse_paper(paper))
    ["leave", who] => :leave(parse_relative(who))
    ["complain", who] => :add_complaint(parse_relative(who))
    ["complain", who, window] => :complain(parse_relative(who), parse_window(window))
    ["errands", who] => :show_errands(parse_relative(who))
    ["errands", who, "none"] => :set_errands(parse_relative(who), [])
    ["errands", who, ..] => :set_errands(parse_relative(who), parse_requests(words[2..]))
    [who, paper] if Relative.from_name(who) is not none =>
      :send(parse_relative(who), parse_paper(paper))
    else => fail BadCommand.unknown_command
  }
}

fn parse_relative(word: Str) -> Relative {
  relative = Relative.from_name(word) else fail BadCommand.unknown_relative
  if relative.family != Family.you { fail BadCommand.unknown_relative }
  relative
}

fn parse_paper(word: Str) -> Paper { Paper.from_name(word) else fail BadCommand.unknown_paper }

fn parse_window(word: Str) -> Window { Window.from_name(word) else fail BadCommand.unknown_window }

fn parse_hours(word: Str) -> Hours {
  hours = word.to_int() else fail BadCommand.bad_hours
  Hours.of(hours) else fail BadCommand.bad_hours
}

// Reads errands, each of which may be followed by a time, as in "id at tue 10 complain zoning tax".
fn parse_requests(words: [Str]) -> List<Request> {
  var requests = List<Request>(), rest = words
  while not rest.is_empty() {
    (purpose, word_count) = parse_purpose(rest)
    rest = rest[word_count..]
    if requests.size == max_errands { fail BadCommand.too_many_errands }
    if rest is ["at", ..] {
      requests.push(Request { purpose, at: parse_time(rest[1..]) else fail BadCommand.bad_time })
      rest = rest[3..]
    } else {
      requests.push(Request { purpose, at: none })
    }
  }

  requests
}

// Reads the paper or the complaint that the words begin with, and says how many words that took.
fn parse_purpose(words: [Str]) -> (Purpose, Int) {
  match words {
    ["complain"] => fail BadCommand.unknown_window
    ["complain", window, ..] => (:complain(parse_window(window)), 2)
    else => (:apply(parse_paper(words[0])), 1)
  }
}

// Reads the first two words, as in "tue 10" or "tue 10:00".
fn parse_time(words: [Str]) -> HourOfWeek? {
  [weekday, time, ..] = words else return none
  clock.hour_of_week(weekday, try time.trim_suffix(":00").parse_digits(10))
}

expect parse("") == :wait(1)
expect parse("wait 3") == :wait(3)
expect parse("  Send GRAN\tphoto ") == :send(:gran, :photo)
expect parse("kid id") == :send(:kid, :id)
expect parse("leave uncle") == :leave(:uncle)
expect parse("complain kid") == :add_complaint(:kid)
expect parse("complain kid zoning") == :complain(:kid, :zoning)
expect parse("leave bea") fails :unknown_relative
expect parse("bea photo") fails :unknown_relative
expect parse("gran visa") fails :unknown_paper
expect parse("complain kid mayor") fails :unknown_window
expect parse("wait 0") fails :bad_hours
expect parse("wait 99999999999999999999") fails :bad_hours
expect parse("bribe clerk") fails :unknown_command

expect parse("errands kid") == :show_errands(:kid)
expect parse("errands kid none") == :set_errands(:kid, [])

expect parse("errands gran id AT Tue 10:00 id") == :set_errands(:gran, [
  Request { purpose: :apply(:id), at: 9 },
  Request { purpose: :apply(:id), at: none },
])

expect parse("errands kid COMPLAIN Zoning at tue 10 complain photos photo") == :set_errands(:kid, [
  Request { purpose: :complain(:zoning), at: 9 },
  Request { purpose: :complain(:photos), at: none },
  Request { purpose: :apply(:photo), at: none },
])

test "a complaint on a list needs a window" {
  rest = each("", "mayor", "photo", "at tue 10", "kid zoning", "complain zoning", "none")
  expect parse("errands kid recipe complain {rest}") fails :unknown_window
}

expect parse("errands") fails :unknown_command
expect parse("errands bea visa") fails :unknown_relative
expect parse("errands gran none photo") fails :unknown_paper
expect parse("errands gran at tue 10") fails :unknown_paper
expect parse("errands gran photo at tue 10 at wed 10") fails :unknown_paper

test "an errand's time has to be an office hour" {
  time = each(
    "",
    "tue",
    "10",
    "tue id",
    "sat 10",
    "tue 8",
    "tue 17",
    "tue 10:30",
    "tue 10:00:00",
    "tue :00",
    "tue -10",
    "tue 9223372036854775807",
    "tue 99999999999999999999",
  )
  errand = each("photo", "complain zoning")
  expect parse("errands gran {errand} at {time}") fails :bad_time
}

test "a list holds twelve errands, with or without times" {
  errand = each(" photo", " photo at mon 9", " complain health", " complain health at mon 9")
  expect parse("errands gran{errand.repeat(12)}") is :set_errands(_, list) and list.size == 12
  expect parse("errands gran{errand.repeat(13)}") fails :too_many_errands
}
