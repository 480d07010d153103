import ./drafting { Tier, round }
import ./levels { levels }
import ./notation { works_for }

// The pars were worked out by a separate breadth-first search, with its own copy of the rules.
test "every level can be finished safely in its par, and in no fewer moves" {
  set_time_limit(120s)
  level = levels[each(0..12)]
  var works = level.start(), search = Search(level.start())
  some(:solved(moves)) = search.advance(100_000) else panic("no way was found")
  expect moves.size == level.par
  for move in moves {
    works = works.after(move) else panic("a move was refused")
    expect first_to_give_way(works) is none
  }

  expect works.is_finished()
}

expect levels.size == 12 and Set.of(levels.map(level => level.slug)).size == 12

test "a bridge that can't stand is hopeless" {
  var search = Search(works_for([Tier { piers: [2, 2], bays: [round(1)] }], stones: [4]))
  expect search.advance(1) is none
  expect search.advance(1000) == :hopeless
}
