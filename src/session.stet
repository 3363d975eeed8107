// The conversation with the player: a line comes in, and text goes out.
import ./board
import ./commands { BadCommand, Command }
import ./errands { ErrandLists }
import ./game { Game }
import ./hints
import ./narration
import ./office { IllegalMove, Move, mover }
import ./people { Relative }
import ./schedule { look_ahead }
import ./texts
import ./timetables
import ./waiting

pub type Session {
  pub readonly game: Game,
  pub readonly lists: ErrandLists = ErrandLists(),
  pub readonly is_over: Bool = false,
}
  // The game stops as soon as somebody opens for business.
  claim @is_over or not @game.office.has_permit()

pub fn Session.new(seed: u64) -> Session { Session { game: Game(seed) } }

pub fn Session.greeting(self) -> Text { "{texts.welcome}\n\n{@draw_board()}" }

pub fn Session.respond(edit self, line: Str) -> Text {
  proved require not @is_over

  // Until somebody opens, the game goes on unless the player quits.
  claim if @is_over { @game.office.has_permit() or commands.parse returned :quit }

  // A line that's refused changes nothing.
  claim if commands.parse failed _ { identical(self, old self) }

  @obey(commands.parse(line)) catch e {
    match e {
      BadCommand(bad) => bad.message
      IllegalMove(illegal) => narration.objection(illegal)
    }
  }
}

fn Session.obey(edit self, command: Command) -> Text {
  proved require not @is_over
  proved require if command is :send(who, _)
      | :leave(who)
      | :complain(who, _)
      | :add_complaint(who) {
    who.family == :you
  }

  // Asking changes nothing. A new list makes no move, and a typed order leaves the lists alone.
  claim if command is :schedule | :show_errands(_) { identical(self, old self) }
  claim if command is :set_errands(_, _) { identical(@game, old @game) }
  claim command is :set_errands(_, _) | :wait(_) or @lists == old @lists

  // An order that's refused changes nothing.
  claim if fails and command is not :wait(_) { identical(self, old self) }

  // Only `complain WHO` adds a complaint to a number that's already held.
  claim command is :add_complaint(_) | :wait(_) or every held in (old @game).office.lines.tickets {
    every ticket in @game.office.lines.tickets {
      if ticket.number == held.number { ticket.has_complaint == held.has_complaint }
    }
  }

  match command {
    :send(who, paper) => @order(who, :send(who, paper))
    :leave(who) => @order(who, :leave(who))
    :complain(who, window) => @order(who, :complain(who, window))
    :add_complaint(who) => @order(who, :add_complaint(who))
    :set_errands(who, requests) => {
      @lists.assign(who, requests, @game.office.now)
      @confirm(@recite_errands(who))
    }
    :show_errands(who) => @recite_errands(who)
    :wait(hours) => @wait(hours)
    :look => @draw_board()
    :schedule => timetables.players_schedule(look_ahead(@game.office, @lists))
    :plans => timetables.rival_plans(@game.office, @game.rivals_who_have_moved())
    :hint => hints.hint(@game.office)
    :help => texts.help
    :quit => {
      @is_over = true
      texts.farewell
    }
  }
}

fn Session.draw_board(self) -> Text { board.draw(@game.office, @lists) }

fn Session.recite_errands(self, who: Relative) -> Text {
  names = @lists.of(who).map(errand => errand.text())
  "{who.title}'s errands: {if names.is_empty() { "none" } else { names.join(", ") }}."
}

fn Session.order(edit self, who: Relative, move: Move) -> Text {
  proved require mover(move) == who and who.family == :you

  @game.play(move)
  _ = @game.take_news()  // The status says the same, and adds the forecast.
  @confirm("{who.title} {board.status(@game.office, who)}.")
}

// The answer to an accepted order or a new list also says who's stuck, even if that isn't news.
fn Session.confirm(self, take answer: Text) -> Text {
  ahead = look_ahead(@game.office, @lists)
  ([answer] + ahead.stuck.map(stuck => narration.stuck_line(stuck))).join("\n")
}

fn Session.wait(edit self, hours: Int) -> Text {
  proved require not @is_over

  // The only orders in a wait are those that the lists gave for that hour.
  claim before Game.play(game, order) {
    last ErrandLists.take_orders(_, seen) returned orders
      and orders.has(order)
      and seen.now == game.office.now
  }

  var reports = List<Text>(), ahead = look_ahead(@game.office, @lists)
  for _ in 0..hours {
    for order in @lists.take_orders(@game.office) { @game.play(order) }
    @game.end_turn()
    news = @game.take_news()
    reports.append(news.filter_map(item => narration.report(item)))
    if @game.office.winner() is some(family) {
      @is_over = true
      return "{reports.join("\n")}\n\n{texts.ending(family, @game.office.now)}"
    }

    earlier = replace(edit ahead, look_ahead(@game.office, @lists))
    became_stuck = waiting.newly_stuck(earlier, ahead)
    for stuck in became_stuck {
      reports.push(narration.dated(@game.office.now, narration.stuck_line(stuck)))
    }

    if waiting.should_stop(news, became_stuck, @lists, ahead) { break }
  }

  reports.push("\n{@draw_board()}")
  reports.join("\n")
}
