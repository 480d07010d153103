import ./levels { Level }
import ./survey { Survey, made_up_design }

test "a small design's verdict is the one that the model finds" (seed: u32) {
  set_time_limit(120s)
  design = made_up_design(seed, most_arches: 4)
  var inquiry = Inquiry(design.start())
  finding = inquiry.advance(100_000) else panic("the search didn't end")
  level = Level {
    slug: "",
    title: "",
    advice: "",
    tiers: design.tiers,
    frames: design.frames,
    stones: design.stones,
    par: 0,
  }

  expect verdict_on([finding], design.start())
    == if Survey(level).moves_left()[0] is some(par) { Verdict.par(par) } else { :impossible }
}
