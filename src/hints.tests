import random
import ./helpers { after_hints, obey_hint, random_paper, random_relative }
import ./lines { Ticket }
import ./people { Family }
import ./session { Session }

test "a hint names the commands to type" {
  var office = Office()
  office.play(:send(:gran, :permit))
  expect hint(office) == "Gran suggests: leave gran, kid recipe, uncle address, gran photo, wait"
}

test "a hint doesn't give up a place just to get it back" {
  var office = after_hints(353, 9)
  expect hint(office) == "Gran suggests: wait"
  office.play(:send(:uncle, :permit))
  expect hint(office) == "Gran suggests: leave uncle, wait"
}

// Each place in each line after these orders, whatever its number.
fn places_after(take office: Office, orders: [Move]) -> List<Ticket> {
  for order in orders { office.play(order) }
  office.lines.tickets
    .map(ticket => Ticket { ..ticket, number: 0 })
    .sorted_by(ticket => Int(ticket.window))
}

fn is_for(order: Move, group: [Relative]) -> Bool {
  order is :send(who, _) | :leave(who) and group.has(who)
}

const groups: [[Relative]] = [
  [:gran],
  [:uncle],
  [:kid],
  [:gran, :uncle],
  [:gran, :kid],
  [:uncle, :kid],
  [:gran, :uncle, :kid],
]

fn expect_just_the_needed_orders(office: Office, planned: [Move], kept: [Move]) {
  // The orders stay in their order, with all of a relative's or none.
  movers = Family.you.relatives().filter(who => kept.any(order => is_for(order, [who])))
  expect kept == planned.filter(order => is_for(order, movers))

  // They come to the same thing, and wouldn't without anybody's.
  wanted = places_after(office, planned)
  expect places_after(office, kept) == wanted
  for group in groups {
    fewer = kept.filter(order => not is_for(order, group))
    expect fewer == kept or places_after(office, fewer) != wanted
  }
}

// Few plans give up a place and go back to the same line, so this starts from hours when one does.
test "a hint has just those of a rival's orders that make a difference" (seed: u32) {
  set_time_limit(120s)
  starts = [(72, 16), (219, 16), (240, 17), (353, 9), (554, 16)]
  (game, hour) = starts[Int(seed) % starts.size]
  var office = after_hints(u64(game), hour), rng = random.new(seed)
  for _ in 0..6 {
    anybody = random_relative(edit rng)
    paper = random_paper(edit rng)
    match rng.below(4) {
      0 => office.admit_stranger(paper.window)
      1 => office.play(:send(anybody, paper)) catch _ {}
      2 => office.play(:leave(anybody)) catch _ {}
      else => for order in planned_moves(office, :you) { office.play(order) }
    }

    planned = planned_moves(office, :you)
    said = hint(office)
    kept = planned.filter(order => said.contains("{as_typed(order)},"))
    expect said == "Gran suggests: {kept.map(order => "{as_typed(order)}, ").join("")}wait"
    expect_just_the_needed_orders(office, planned, kept)
  }
}

test "only the needed orders are kept, however many relatives leave and rejoin" (seed: u32) {
  papers: [Paper] = [:photo, :photo, :photo, :id, :address]
  var office = Office(), rng = random.new(seed), relatives = Family.you.relatives()
  rng.shuffle(edit relatives)
  for who in relatives {
    if rng.chance(0.9) { office.play(:send(who, papers[rng.below(papers.size)])) }
    if rng.chance(0.1) { office.admit_stranger(:photos) }
  }

  var leaving = List<Move>(), joining = List<Move>()
  rng.shuffle(edit relatives)
  for who in relatives {
    if rng.chance(0.1) { continue }
    if office.lines.find(who) is not none { leaving.push(:leave(who)) }
    if rng.chance(0.9) { joining.push(:send(who, papers[rng.below(papers.size)])) }
  }

  rng.shuffle(edit leaving)
  planned = leaving + joining
  expect_just_the_needed_orders(office, planned, without_round_trips(office, planned))
}

// Types in whatever the hints say, and returns the last answer.
fn play_by_hints(seed: u64) -> Text {
  var session = Session(seed), answer = ""
  while not session.is_over {
    expect session.game.office.now < 80
    answer = obey_hint(edit session)
  }

  answer
}

test "following the hints wins some games, and loses some to each rival" {
  set_time_limit(120s)
  var endings = List<Text>()
  for seed in 0..20 { endings.push(play_by_hints(u64(seed))) }
  for family in Family.all {
    won = endings.filter(ending => ending.contains("The {family.surname}s open their stand"))
    expect not won.is_empty()
    expect won.all(ending => ending.ends_with("You win!") == (family == :you))
  }
}
