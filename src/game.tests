import ./helpers { complaint_at, random_paper }
import ./household { Refusal }
import ./office { Event }
import ./papers { Paper, needs }
import ./people { Relative }

// Checks a game's news against the rules, using only what it has heard and the printed tables.
type Auditor {
  waiting: List<(Relative, Window)> = [],  // In the order that they joined.
  at_window: List<Relative> = [],
  paid_for: Map<Relative, Paper> = Map(),
  expiries: Map<(Family, Paper), Int> = Map(),
  money: [Int; 3] = [22; 3],
  refusals: List<Refusal> = [],
}

fn Auditor.hear(edit self, news: News) {
  match news.event {
    :joined(who, window, _) => @join(who, window)
    :complained(who, window) => if not @waiting.has((who, window)) { @join(who, window) }
    :changed_paper(who, paper) => expect @waiting.has((who, paper.window))
    :left(who, window) => {
      expect @waiting.has((who, window))
      @waiting.retain(place => place.0 != who)
    }
    :paid(who, paper) => {
      @call(who, paper.window)
      for need in needs(paper) {
        expect news.hour < (@expiries.get((who.family, need)) else 0)
      }

      @paid_for[who] = paper
      @money[Int(who.family)] -= paper.fee
      expect @money[Int(who.family)] >= 0
    }
    :turned_away(who, paper, refusal) => {
      @call(who, paper.window)
      @refusals.push(refusal)
      match refusal {
        :missing(need) => expect not @expiries.has((who.family, need))
        :expired(need) =>
          expect @expiries.get((who.family, need)) is some(expiry) and expiry <= news.hour
        :cannot_pay => expect @money[Int(who.family)] < paper.fee
        :unwanted => expect who.family != :you
      }
    }
    :stamped(who, paper) => {
      expect @paid_for.swap_remove(who) == paper
      @expiries[(who.family, paper)] = news.hour + paper.lifetime
      @at_window.retain(other => other != who)
    }
    :dismissed(who, window) => {
      expect not @paid_for.has(who)
      if not @at_window.has(who) { @call(who, window) }  // A bare complaint isn't announced.
      @at_window.retain(other => other != who)
    }
    :expired(family, paper) => expect @expiries.get((family, paper)) == Int(news.hour)
    :morning => for edit money in @money { money += 5 }
  }
}

fn Auditor.join(edit self, who: Relative, window: Window) {
  expect not @at_window.has(who) and @waiting.all(place => place.0 != who)
  @waiting.push((who, window))
}

fn Auditor.call(edit self, who: Relative, window: Window) {
  expect @waiting.first_where(place => place.1 == window) == (who, window)
  @waiting.retain(place => place.0 != who)
  @at_window.push(who)
}

// Ends the player's turn, and audits all that follows.
fn Auditor.watch_hour(edit self, edit game: Game) {
  for news in game.take_news() { @hear(news) }
  game.end_turn()
  heard = game.take_news()
  for news in heard {
    @hear(news)
    if news.event is :joined(who, _, _)
        | :changed_paper(who, _)
        | :left(who, _)
        | :complained(who, _) {
      expect who.family != :you
    }

    if news.event is :paid(who, paper) and who.family != :you and paper != :permit {
      plan = game.office.household(who.family).plan else panic("a rival paid with no plan")
      stamped = game.office.lines.ticket_of(who)?.visit?.ends else game.office.now
      expect plan.steps.any(
        step => needs(step.paper).has(paper) and stamped <= step.called < stamped + paper.lifetime
      )
    }
  }

  for (family, paper), expiry in @expiries {
    expect heard.any(news => news.event == :expired(family, paper)) == (expiry == game.office.now)
  }

  expect game.office.households.map(household => Int(household.money)) == copy @money[..]
}

// Five days. Fewer than one game in a thousand takes longer.
const patience = 40

type Choice = order(Move) | follow_plan | wait

test "whatever the player does, the rules hold and somebody opens" (
  seed: u8,
  choices: List<Choice>,
) {
  var game = Game(seed), auditor = Auditor {}
  for choice in choices {
    if game.office.winner() is not none { break }
    match choice {
      :order(:send(who, paper)) => game.play(:send(players_own(who), paper)) catch _ {}
      :order(:leave(who)) => game.play(:leave(players_own(who))) catch _ {}
      :order(:complain(who, window)) => game.play(:complain(players_own(who), window)) catch _ {}
      :order(:add_complaint(who)) => game.play(:add_complaint(players_own(who))) catch _ {}
      :follow_plan => for move in rival.planned_moves(game.office, :you) { game.play(move) }
      :wait => auditor.watch_hour(edit game)
    }
  }

  deadline = game.office.now + patience
  while game.office.winner() is none {
    expect game.office.now < deadline
    auditor.watch_hour(edit game)
  }
}

// These are the slowest of the first 10,000 games. Each rival spends both of its forms on a player
// who never moves.
test "somebody opens even if the player only waits" {
  set_time_limit(120s)
  var game = Game(each(1698, 4763, 6109)), auditor = Auditor {}
  while game.office.winner() is none {
    expect game.office.now < 2 * patience
    auditor.watch_hour(edit game)
  }
}

// Generated lists of choices are mostly short, so this plays long games with a careless player.
test "the rules hold through every kind of refusal" {
  set_time_limit(120s)
  var refusals = List<Refusal>(), rng = random.new(0)
  for seed in 0..20 {
    var game = Game(u64(seed)), auditor = Auditor {}
    while game.office.winner() is none {
      expect game.office.now < 200
      for move in rival.planned_moves(game.office, :you) { game.play(move) }
      for who in Family.you.relatives() {
        paper = random_paper(edit rng)
        move: Move = if rng.chance(0.05) {
          complaint_at(game.office, who, paper.window)
        } else {
          :send(who, paper)
        }

        game.play(move) catch _ {}
      }

      auditor.watch_hour(edit game)
    }

    refusals.append(auditor.refusals)
  }

  expect refusals.any(refusal => refusal is :missing(_))
  expect refusals.any(refusal => refusal is :expired(_))
  expect refusals.has(:cannot_pay) and refusals.has(:unwanted)
}

fn players_own(who: Relative) -> Relative { Family.you.relatives()[Int(who) % 3] }

fn families_in_turn(turn: Int) -> List<Family> {
  (before, after) = rivals_around_player(turn)
  copy before + [Family.you] + after
}

test "each family moves once an hour, and they take turns to go first" {
  expect families_in_turn(0) == [:you, :crabb, :pruitt]
  expect families_in_turn(1) == [:crabb, :pruitt, :you]
  expect families_in_turn(2) == [:pruitt, :you, :crabb]
}

// The move that a piece of news reports, if it reports one.
fn move_in(office: Office, event: Event) -> Move? {
  match event {
    :joined(who, _, paper) | :changed_paper(who, paper) => :send(who, paper)
    :left(who, _) => :leave(who)
    :complained(who, window) => complaint_at(office, who, window)
    else => none
  }
}

// Ends the player's turn, and returns the office as it stood when the clerks called their numbers.
fn settle(edit game: Game) -> Office {
  _ = game.take_news()
  var settled = copy game.office
  game.end_turn()
  for news in game.take_news() {
    if news.hour == settled.now and move_in(settled, news.event) is some(move) {
      settled.play(move)
    }
  }

  for family in rivals {
    settled.adopt(family, game.office.household(family).plan else panic("a rival has no plan"))
  }

  settled
}

test "a rival pays by the plan that it would make once everybody has moved" {
  var game = Game(u64(each(0..3)))
  while game.office.winner() is none {
    settled = settle(edit game)
    for family in rivals {
      expect game.office.household(family).plan
        == planner.make_plan(settled, family, has_moved: true)
    }
  }
}

// In each of these hours the lines change after a rival's turn, and before its number is called.
test "a rival doesn't pay for a paper that it's then too late to use" {
  (seed, hour, relative, paper) = each(
    (76, 16, Relative.bea, Paper.tax),
    (135, 17, Relative.viv, Paper.lemons),
    (227, 15, Relative.otto, Paper.tax),
  )

  var game = Game(u64(seed)), office = Office()
  while game.office.now <= hour {
    for move in rival.planned_moves(game.office, :you) { game.play(move) }
    office = settle(edit game)
  }

  office.pass_hour()
  expect office.take_news().any(news => news.event == :turned_away(relative, paper, :unwanted))
}

test "strangers join a line until it has three people in it, counting relatives" {
  var game = Game(u64(each(0..4)))
  expect game.office.lines.tickets.size == 3
  game.play(:send(:gran, :permit))
  for _ in 0..200 { game.admit_stranger() }
  expect Window.all.all(window => game.office.lines.at(window).size == 3)
}

test "strangers keep coming during a game, but not every hour" {
  var game = Game(u64(each(0..3))), arrivals = 0
  while game.office.winner() is none {
    first_new = game.office.lines.next_number
    game.end_turn()
    arrivals += game.office.lines.tickets.count(
      ticket => ticket.holder is none and ticket.number >= first_new
    )
  }

  expect 0 < arrivals < game.office.now - 1
}
