// The order of a viewer's actions, and the proof that a player's position follows their seeks.

import ./playback { Playback, Showing, end_ms }
import ./scenario { Action, Viewer }

// Actions at the same time stay in the order that they were given.
pub fn in_order(viewer: Viewer) -> List<Action> {
  claim is_permutation(result, viewer.actions)
  claim every j in 0..result.size {
    every i in 0..j { result[i].at_ms <= result[j].at_ms }
  }

  viewer.actions.sorted_by(action => action.at_ms)
}

// Returns the target of the last seek that's pressed from `since_ms` to `until_ms`, including both.
pub spec fn last_seek(actions: [Action], since_ms: Int, until_ms: Int) -> Int? {
  claim (result is none) == every action in actions {
    not (action.press is :seek(_) and since_ms <= action.at_ms <= until_ms)
  }

  last = actions.last() else return none
  if last.press is :seek(to_ms) and since_ms <= last.at_ms <= until_ms { return to_ms }
  last_seek(actions[..actions.size - 1], since_ms, until_ms)
}

// Says that the first `taken` actions are due by `now`, and that no other is due before `next`.
pub spec fn is_between(actions: [Action], taken: Int, now: Int, next: Int) -> Bool {
  0 <= taken <= actions.size and every i, action in actions {
    if i < taken { action.at_ms <= now } else { action.at_ms >= next }
  }
}

// Returns when the last showing left the screen.
pub spec fn off_screen_ms(showings: [Showing]) -> Int {
  last = showings.last() else return 0
  last.at_ms + last.to_ms - last.from_ms
}

// Says that each showing starts at the last seek since the one before it, or else where that one
// ended, and that none goes on past a seek.
pub spec fn follow_seeks(showings: [Showing], actions: [Action]) -> Bool {
  every i, showing in showings {
    since_ms = off_screen_ms(showings[..i])
    since_ms <= showing.at_ms
      and showing.from_ms
        == (last_seek(actions, since_ms, showing.at_ms) else end_ms(showings[..i]))
      and last_seek(actions, showing.at_ms + 1, showing.at_ms + showing.to_ms - showing.from_ms - 1)
        is none
  }
}

// Says that the position is where the next showing has to start, once `taken` have been taken.
pub spec fn is_cued(playback: Playback, taken: [Action], now: Int) -> Bool {
  sought = last_seek(taken, off_screen_ms(playback.showings), now)
  off_screen_ms(playback.showings) <= now
    and playback.has_sought == (sought is not none)
    and playback.position_ms == (sought else end_ms(playback.showings))
}

pub proof fn no_seek_until(actions: [Action], taken: Int, since_ms: Int, now: Int, next: Int) {
  require now < next, is_between(actions, taken, now, next)

  claim last_seek(actions, since_ms, now) == last_seek(actions[..taken], since_ms, now)
  claim last_seek(actions[..taken], since_ms, next) == last_seek(actions[..taken], since_ms, now)

  if actions.size > 0 {
    no_seek_until(actions[..actions.size - 1], min(taken, actions.size - 1), since_ms, now, next)
  }
}
