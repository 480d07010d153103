// Sets a bridge beside the model's copy of it, in every position that a player can reach.
import random
import ./design { Design }
import ./drafting { Bay, Tier }
import ./game { Game }
import ./levels { Level }
import ./model { Model, Position, Turn }
import ./plan { PartId, Shape, Weight }
import ./works { Move, Place, Works }

// `came_from` has the indexes of all the sights that are one move before this one.
pub data Sight { position: Position, game: Game, came_from: List<Int> = [] }

// `pier_ids` and `bay_ids` give the game's part for each of the model's, by its name. `sights` has
// the positions in which the bridge stands, beginning with the start.
pub data Survey { model: Model, pier_ids: List<PartId>, bay_ids: List<PartId>, sights: List<Sight> }

pub fn Survey.new(level: Level) -> Survey {
  (model, start) = (Model(level.tiers, level.frames, level.stones), level.start())
  var survey = Survey {
    model,
    pier_ids: model.piers.map(pier => part_named(start, pier.name)),
    bay_ids: model.bays.map(bay => part_named(start, bay.name)),
    sights: [Sight { position: model.start(), game: Game(start) }],
  }

  var indexes = Map<Position, Int>(), at = 0
  indexes[model.start()] = 0
  while at < survey.sights.size {
    (position, game) = (copy survey.sights[at].position, copy survey.sights[at].game)
    for turn in model.turns(position) {
      next = model.after(position, turn)
      if not indexes.has(next) {
        if model.culprit(next) is not none { continue }
        indexes[next] = survey.sights.size
        played = game.after(survey.move_for(turn)) else panic("the game refused the model's move")
        survey.sights.push(Sight { position: next, game: played })
      }

      survey.sights[indexes[next]].came_from.push(at)
    }

    at += 1
  }

  survey
}

// For each sight, the fewest moves that finish the bridge from there, or none if no moves do. It
// works backward from the finished bridges, a move at a time, and shares nothing with solver.stet.
pub fn Survey.moves_left(self) -> List<Int?> {
  var moves_left = List<Int?>.filled(@sights.size, none), queue = Deque<(Int, Int)>()
  for index, sight in @sights {
    if sight.position.is_complete() { queue.push_back((index, 0)) }
  }

  while queue.pop_front() is some((index, moves)) {
    if moves_left[index] is not none { continue }
    moves_left[index] = moves
    for earlier in @sights[index].came_from { queue.push_back((earlier, moves + 1)) }
  }

  moves_left
}

fn part_named(works: Works, name: Str) -> PartId {
  works.plan.parts.find_where(part => part.name == name) else panic("no such part")
}

pub fn Survey.move_for(self, turn: Turn) -> Move {
  match turn {
    :wait => :wait
    :frame(from, to) => :carry(:frame(place_in(@bay_ids, from)), place_in(@bay_ids, to))
    :stone(index, to) => :carry(:stone(index), place_in(@pier_ids, to))
  }
}

pub fn place_in(ids: [PartId], index: Int?) -> Place {
  if index is some(i) { :at(ids[i]) } else { :yard }
}

// A small bridge of two tiers. Unlike the real ones, it may have odd weights, stones that weigh the
// same, a wide bay upstairs, or no way to be finished. Its par means nothing.
pub fn made_up_level(seed: u32) -> Level {
  var rng = random.new(seed)
  spans = List.filled_by(1 + rng.below(2), _ => 1 + rng.below(3))

  // The upper tier covers the lower one from some column on, and may split each bay in two.
  first_column = rng.below(spans[0])
  var upper_spans = List<Int>()
  for i, span in spans {
    room = if i == 0 { span - first_column } else { span }
    split = rng.below(room)
    if split > 0 { upper_spans.push(split) }
    upper_spans.push(room - split)
  }

  upper_spans.truncate(1 + rng.below(3))
  tiers = [
    made_up_tier(edit rng, 0, spans, 90),
    made_up_tier(edit rng, first_column, upper_spans, 30),
  ]
  stones = List.filled_by(rng.below(3), _ => Weight(5 + 3 * rng.below(2)))
  Level { slug: "made-up", title: "", advice: "", tiers, frames: 1 + rng.below(2), stones, par: 0 }
}

fn made_up_tier(edit rng: random.Rng, first_column: Int, spans: [Int], heaviest: Int) -> Tier {
  Tier {
    first_column: u8(first_column),
    piers: List.filled_by(spans.size + 1, _ => Weight(1 + rng.below(heaviest))),
    bays: spans.map(span => Bay { shape: Shape.all[rng.below(3)], span: u8(span) }),
  }
}

// Any design within the limits may come up, though small ones are likelier.
pub fn made_up_design(seed: u32, name: Str = "", most_arches: Int = 12) -> Design {
  var rng = random.new(seed)
  height = 1 + rng.below(3)
  loop {
    var tiers = List<Tier>()
    for index in 0..height {
      spans = List.filled_by(1 + rng.below(1 + rng.below(9)), _ => 1 + rng.below(3))
      tiers.push(made_up_tier(edit rng, if index == 0 { 0 } else { rng.below(9) }, spans, 60))
    }

    if tiers.sum(tier => tier.bays.size) > most_arches { continue }
    stones = List.filled_by(rng.below(3), _ => Weight(1 + rng.below(12)))
    return Design(tiers, 1 + rng.below(2), stones, name) catch _ { continue }
  }
}
