// The player's best scores, as they're kept in the browser.
import storage
import ./bridge { Bridge }
import ./levels { levels }
import ./scores { Scores }

live scores = storage.slot("scores", Scores {})

pub fn best_on(bridge: Bridge) -> Int? { @scores.value.best.get(bridge.key()) }

// Once all twelve have been finished, it's the first of them.
pub fn first_unfinished() -> Bridge {
  :level(levels.find_where(level => not @scores.value.best.has(level.slug)) else 0)
}

pub fn record(key: Str, moves: Int) { @scores.change(it => it.record(key, moves)) }

pub fn forget(key: Str) { @scores.change(it => it.forget(key)) }
