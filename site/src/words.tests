import ./collapse { collapse_of }
import ./levels { Level, levels }
import ./survey { Survey, made_up_level }

test "every collapse that a player can cause is told truly" {
  set_time_limit(120s)
  expect_true_accounts(levels[each(0..12)])
}

test "a made-up bridge's collapses are told truly too" (seed: u32) {
  set_time_limit(120s)
  expect_true_accounts(made_up_level(seed))
}

// The model says which piers were beyond their limits before anything fell.
fn expect_true_accounts(level: Level) {
  survey = Survey(level)
  for sight in survey.sights {
    for turn in survey.model.turns(sight.position) {
      works = sight.game.works.after(survey.move_for(turn)) else panic("a move was refused")
      collapse = collapse_of(works) else continue
      strains = survey.model.strains(survey.model.after(sight.position, turn))
      account = aftermath(works, collapse)
      mentions = account.split_text("pier ").list()[1..]
      expect mentions.size == collapse.later.size
      for i, id in collapse.later {
        pier = survey.pier_ids.find(id) else panic("the model has no such pier")
        was_holding = 2 * strains[pier].push.abs() <= strains[pier].load
        expect mentions[i].starts_with(survey.model.piers[pier].name)
        expect was_holding or not account.contains("unbalanced")
        expect was_holding != mentions[i].contains("already")
      }
    }
  }
}
