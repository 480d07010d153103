import ./drafting { Tier, round }
import ./levels { Level, levels }
import ./notation { design_at, works_for }
import ./survey { Survey, made_up_level }

test "every level can be finished safely in its par, and in no fewer moves" {
  set_time_limit(120s)
  level = levels[each(0..12)]
  var works = level.start(), search = Search(level.start())
  some(:solved(moves)) = search.advance(100_000) else panic("no way was found")
  expect moves.size == level.par
  for move in moves {
    works = works.after(move) else panic("a move was refused")
    expect first_to_give_way(works) is none
  }

  expect works.is_finished()
}

expect levels.size == 12 and Set.of(levels.map(level => level.slug)).size == 12

test "a bridge that can't stand is hopeless" {
  var search = Search(works_for([Tier { piers: [2, 2], bays: [round(1)] }], stones: [4]))
  expect search.advance(1) is none
  expect search.advance(1000) == :hopeless
}

test "the search gives up at the same point, however its work is divided" {
  set_time_limit(120s)
  start = design_at("plan=60{"-r1-60".repeat(8)}-f1-1&frames=2&stones=1,2").start()
  var at_once = Search(start), in_slices = Search(start)
  expect at_once.advance(1_000_000) == :too_large
  while in_slices.advance(7) is none {}
  expect in_slices.advance(1) == :too_large
  expect in_slices.trail.safe.size == at_once.trail.safe.size
  expect 40_000 < at_once.trail.safe.size < 40_100
}

// The arches can be in 320 safe states. Two equal stones can lie in 9 places in 45 ways, or in 81
// if they're told apart, so the search counts 25,920 positions where a player would count 14,400.
test "equal stones don't make a design of under 20,000 positions too large" {
  set_time_limit(120s)
  var search = Search(design_at("plan=60{"-r1-60".repeat(6)}-f1-1&frames=1&stones=1,1").start())
  expect search.advance(1_000_000) == :hopeless and search.trail.safe.size == 320 * 81
}

test "the model finds the same par for every level" {
  set_time_limit(120s)
  level = levels[each(0..12)]
  expect Survey(level).moves_left()[0] == level.par
}

// That's all the positions of the first six bridges. The others have up to 10,763, which would take
// many minutes.
test "the search agrees with the model from up to 200 positions of each bridge" {
  set_time_limit(300s)
  expect_shortest_finishes(levels[each(0..12)], most_positions: 200)
}

test "the search agrees with the model on a made-up bridge" (seed: u32) {
  set_time_limit(120s)
  expect_shortest_finishes(made_up_level(seed), most_positions: 20)
}

// The search has to find a finish just if there's one, and it has to be a shortest one that works.
fn expect_shortest_finishes(level: Level, most_positions: Int) {
  survey = Survey(level)
  moves_left = survey.moves_left()
  for index in 0..survey.sights.size by survey.sights.size.ceil_div(most_positions) {
    var game = survey.sights[index].game, search = Search(game.works)
    answer = search.advance(100_000) else panic("the search didn't end")
    :solved(moves) = answer else {
      expect answer == :hopeless and moves_left[index] is none
      continue
    }

    expect moves.size == moves_left[index]
    for move in moves { game = game.after(move) else panic("a move was refused") }
    expect game.outcome() is :finished
  }
}
