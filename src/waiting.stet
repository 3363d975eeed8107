// When a `wait N` stops early.
import ./errands { ErrandLists }
import ./office { Event, News }
import ./schedule { Schedule, Stuck }

// Whether to stop after an hour that brought this news, and in which these relatives became stuck.
pub fn should_stop(
  news: [News],
  became_stuck: [Stuck],
  lists: ErrandLists,
  ahead: Schedule,
) -> Bool {
  not became_stuck.is_empty() or news.any(item => is_for_player(item.event, lists, ahead))
}

// Those who are stuck, and weren't in the earlier schedule.
pub fn newly_stuck(earlier: Schedule, ahead: Schedule) -> List<Stuck> {
  ahead.stuck.filter(stuck => earlier.stuck_at(stuck.relative) is none)
}

// Whether the player might want to change their orders on hearing this.
fn is_for_player(event: Event, lists: ErrandLists, ahead: Schedule) -> Bool {
  match event {
    :stamped(who, _) =>
      who.family == :you and (lists.of(who).is_empty() or ahead.stuck_at(who) is not none)
    :dismissed(who, _) => who.family == :you
    :expired(family, _) => family == :you
    :complained(who, _) => who.family != :you
    :joined(_, _, _) | :changed_paper(_, _) | :left(_, _) => false
    :paid(_, _) | :turned_away(_, _, _) | :morning => false
  }
}
