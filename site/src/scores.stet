// The fewest moves in which each bridge has been finished.
import json { Json }

pub data Scores { best: Map<Text, Int> = Map() }
pub Scores is Json

pub fn Scores.record(edit self, key: Str, moves: Int) {
  claim @best.get(key) == min(moves, (old @best).get(key) else moves)
  claim every bridge: Text {
    bridge == key or @best.get(bridge) == (old @best).get(bridge)
  }

  // Playing again never costs anyone a score.
  claim every bridge, before in old @best { @best.get(bridge) is some(now) and now <= before }

  @best[key] = min(moves, @best.get(key) else moves)
}

pub fn Scores.forget(edit self, key: Str) {
  claim not @best.has(key)
  claim every bridge: Text {
    bridge == key or @best.get(bridge) == (old @best).get(bridge)
  }

  _ = @best.swap_remove(key)
}

pub fn stars(moves: Int, par: Int) -> Int {
  claim (result == 3) == (moves <= par)
  claim (result == 2) == (1 <= moves - par <= 2)
  claim 1 <= result <= 3

  if moves <= par { 3 } else if moves <= par + 2 { 2 } else { 1 }
}

expect [stars(6, 6), stars(7, 6), stars(8, 6), stars(9, 6)] == [3, 2, 2, 1]
