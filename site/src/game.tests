import ./forces { forces_in }
import ./levels { Level, levels }
import ./model { Position }
import ./notation { bridge, play, read_move }
import ./solver { legal_moves }
import ./stage { Stage }
import ./survey { Survey, made_up_level, place_in }

test "every bridge follows the model, through every move that a player can make" {
  set_time_limit(120s)
  expect_to_follow_model(levels[each(0..12)])
}

test "a made-up bridge follows the model too" (seed: u32) {
  set_time_limit(120s)
  expect_to_follow_model(made_up_level(seed))
}

test "no move is taken once a bridge has been finished, or has fallen" {
  (moves, outcome) = each(
    ("yard>AB 4>B AB>BC BC>CD 4>D CD>yard", Outcome.finished),
    ("yard>AB AB>BC", Outcome.fallen(1)),
  )
  game = Game(play(bridge("thin-ankles"), moves))
  move = read_move(game.works, "4>A")
  expect game.outcome() == outcome and game.works.refusal(move) is none
  expect game.after(move) is none
}

fn expect_to_follow_model(level: Level) {
  survey = Survey(level)
  for sight in survey.sights {
    expect_alike(survey, sight.position, sight.game)
    if sight.position.is_complete() { continue }
    turns = survey.model.turns(sight.position)
    expect Set.of(legal_moves(sight.game.works)) == Set.of(turns.map(turn => survey.move_for(turn)))
    for turn in turns {
      next = sight.game.after(survey.move_for(turn)) else panic("the game refused the model's move")
      expect_alike(survey, survey.model.after(sight.position, turn), next)
    }
  }
}

fn expect_alike(survey: Survey, position: Position, game: Game) {
  (model, works, forces) = (survey.model, game.works, forces_in(game.works))
  expect works.stages.size == model.piers.size + model.bays.size
  (is_built, strains) = (model.built_piers(position), model.strains(position))
  for pier, id in survey.pier_ids {
    expect works.stages[id] == if is_built[pier] { Stage.standing } else { :unbuilt }
    expect forces.loads[id] == strains[pier].load and forces.pushes[id] == strains[pier].push
  }

  for bay, id in survey.bay_ids {
    expect works.stages[id] == match position.bays[bay] {
      :empty => Stage.unbuilt
      :on_frame(to_go) => :framed(u8(to_go))
      :free => :standing
    }
  }

  expect works.stones.map(stone => stone.place)
    == position.stones.map(pier => place_in(survey.pier_ids, pier))
  expect game.outcome()
    == if model.culprit(position) is some(pier) {
      Outcome.fallen(survey.pier_ids[pier])
    } else if position.is_complete() {
      :finished
    } else {
      :building
    }
}
