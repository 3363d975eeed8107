// When a `wait N` stops early.
import ./clock { Hour }
import ./errands { ErrandLists }
import ./narration
import ./office { Event, News }
import ./people { Family }
import ./schedule { Schedule }

// Whether to stop after an hour that brought this news, and these warnings from `newly_stuck`.
pub fn should_stop(news: [News], warnings: [Text], lists: ErrandLists, ahead: Schedule) -> Bool {
  not warnings.is_empty() or news.any(item => is_for_player(item.event, lists, ahead))
}

// A line of news for each relative who's stuck, and wasn't in the earlier schedule.
pub fn newly_stuck(earlier: Schedule, ahead: Schedule, now: Hour) -> List<Text> {
  Family.you.relatives()
    .filter(who => earlier.stuck_at(who) is none)
    .filter_map(
      who => narration.dated(now, narration.stuck(who, (try ahead.stuck_at(who)).purpose))
    )
}

// Whether the player might want to change their orders on hearing this.
fn is_for_player(event: Event, lists: ErrandLists, ahead: Schedule) -> Bool {
  match event {
    :stamped(who, _) =>
      who.family == :you and (lists.of(who).is_empty() or ahead.stuck_at(who) is not none)
    :dismissed(who, _) => who.family == :you
    :expired(family, _) => family == :you
    :complained(who, _) => who.family != :you
    :joined(_, _, _) | :changed_paper(_, _) | :left(_, _) => false
    :paid(_, _) | :turned_away(_, _, _) | :morning => false
  }
}
