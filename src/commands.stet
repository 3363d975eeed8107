// Reads what the player types.
import ./papers { Paper }
import ./people { Family, Relative }
import ./windows { Window }

pub type Hours = Int where it >= 1

pub type Command =
  | send(Relative, Paper)
  | leave(Relative)
  | complain(Relative, Window?)
  | wait(Hours)
  | look
  | plans
  | hint
  | help
  | quit

pub table BadCommand | message: Str {
  unknown_command    | "I don't know that command. Type help for the list."
  unknown_relative   | "Your relatives are gran, uncle and kid."
  unknown_paper      | "There's no such paper. The board lists them under PAPER."
  unknown_window     | "The windows are photos, records, health, zoning and permits."
  bad_hours          | "Say how many whole hours to wait, as in: wait 3"
}

pub fn parse(line: Str) -> Command {
  // The player can only give orders to their own family.
  claim if succeeds and result is :send(relative, _) | :leave(relative) | :complain(relative, _) {
    relative.family == :you
  }

  lowered = line.lower_ascii()
  match lowered.words().list() {
    [] | ["wait"] => :wait(1)
    ["wait", hours] => :wait(parse_hours(hours))
    ["look"] => :look
    ["plans"] => :plans
    ["hint"] => :hint
    ["help"] => :help
    ["quit"] => :quit
    ["send", who, paper] => :send(parse_relative(who), parse_paper(paper))
    ["leave", who] => :leave(parse_relative(who))
    ["complain", who] => :complain(parse_relative(who), none)
    ["complain", who, window] => :complain(parse_relative(who), parse_window(window))
    [who, paper] if Relative.from_name(who) is not none =>
      :send(parse_relative(who), parse_paper(paper))
    else => fail BadCommand.unknown_command
  }
}

fn parse_relative(word: Str) -> Relative {
  relative = Relative.from_name(word) else fail BadCommand.unknown_relative
  if relative.family != Family.you { fail BadCommand.unknown_relative }
  relative
}

fn parse_paper(word: Str) -> Paper { Paper.from_name(word) else fail BadCommand.unknown_paper }

fn parse_window(word: Str) -> Window { Window.from_name(word) else fail BadCommand.unknown_window }

fn parse_hours(word: Str) -> Hours {
  hours = word.to_int() else fail BadCommand.bad_hours
  Hours.of(hours) else fail BadCommand.bad_hours
}

expect parse("") == :wait(1)
expect parse("wait 3") == :wait(3)
expect parse("  Send GRAN\tphoto ") == :send(:gran, :photo)
expect parse("kid id") == :send(:kid, :id)
expect parse("leave uncle") == :leave(:uncle)
expect parse("complain kid") == :complain(:kid, none)
expect parse("complain kid zoning") == :complain(:kid, :zoning)
expect parse("leave bea") fails :unknown_relative
expect parse("bea photo") fails :unknown_relative
expect parse("gran visa") fails :unknown_paper
expect parse("complain kid mayor") fails :unknown_window
expect parse("wait 0") fails :bad_hours
expect parse("wait 99999999999999999999") fails :bad_hours
expect parse("bribe clerk") fails :unknown_command
