import ./levels { levels }
import ./notation { design_at }
import ./samples { toll }
import ./survey { made_up_design }

test "the link named Toll has The Toll House's design, whatever other fields it has" {
  design = design_at("{toll}{each("", "&par=3", "&bridge=belfry", "&&=&x")}")
  expect design.name == "Toll" and design.essence() == levels[7].design().essence()
  expect write(design) == toll
}

expect write(levels[1].design()) == "plan=12-r1-2-r1-8-r1-2&frames=1&stones=4&name=Thin%20Ankles"

expect write(design_at("frames=1&name=&stones=&plan=6-p2-06_c0-1-f1-1"))
  == "plan=6-p2-6_1-f1-1&frames=1"

test "a design's link reads back as exactly that design" (seed: u32, name: Text) {
  design = made_up_design(seed, name.first_bytes(40))
  expect read(write(design)) == :design(design)
}

test "a name comes back as it was, whatever is in it" {
  name =
    each("Tom & Zoë's <b>50%</b> #1?", " a+b  %41 ", "&frames=1", "\u{0}\n\t\\", "🌉".repeat(40))
  expect design_at(write(made_up_design(1, name))).name == name
}

test "a link that's malformed or beyond the limits says what's wrong" {
  huge = "9".repeat(30)
  (query, reason) = each(
    ("plan=12-r1-8-r1-12_6-r2-6&frames=1", Flaw.overhang.message),
    ("plan=61-r1-6&frames=1", Flaw.pier_weight.message),
    ("plan=6-r4-6&frames=1", Flaw.span.message),
    ("plan=6-r3-6-r3-6-r3-6-r1-6&frames=1", Flaw.width.message),
    ("plan=6-r1&frames=1", Garble.open_end.message),
    ("plan=6-r1-6&frames=3", Flaw.frame_count.message),
    ("plan=6-r1-6", Garble.no_frames.message),
    ("plan=6-r1-6&frames=1&stones=0", Flaw.stone_weight.message),
    ("plan=&frames=1", Garble.no_plan.message),
    ("plan=6&frames=1", Flaw.empty_tier.message),
    ("plan=6-r1-6_&frames=1", Flaw.empty_tier.message),
    ("plan=c0-6-r1-6&frames=1", Flaw.ground_shift.message),
    ("plan=6-r1-6_c-6-r1-6&frames=1", Garble.first_column.message),
    ("plan=6-r1-6_c0&frames=1", Garble.open_end.message),
    ("plan=6-r1-6_c255-6-r1-6&frames=1", Flaw.overhang.message),
    ("plan=262-r1-6&frames=1", Flaw.pier_weight.message),
    ("plan=6-r{huge}-6&frames=1", Flaw.span.message),
    ("plan=6-é1-6&frames=1", Garble.bay.message),
    ("plan=6-6&frames=1", Garble.bay.message),
    ("plan=%2B6-r1-6.5&frames=1", Garble.pier.message),
    ("plan=6-r1-6&frames=one", Garble.frames.message),
    ("plan=6-r1-6&frames=1&stones=4,", Garble.stones.message),
    ("plan=6-r1-6&frames=1&stones=1,2,3", Flaw.stone_count.message),
    ("plan=6-r1-6&frames=1&name={"x".repeat(41)}", Flaw.long_name.message),
  )
  expect read(query) == :refused(reason)
}

test "a damaged link is refused, or gives a design that has a link of its own" (
  seed: u32,
  at: u8,
  byte: u8,
) {
  var bytes = write(made_up_design(seed)).into_bytes()
  bytes[Int(at) % bytes.size] = each(byte, '-', '_', 'c', '9', ',')
  if read(bytes.utf8_lossy()) is :design(design) { expect read(write(design)) == :design(design) }
}

test "designs share a key only if they differ in no more than name and the order of their stones" {
  key = key_for(design_at("plan=16-r2-6_6-r1-6&frames=2&stones=6,10&name=One"))
  expect key == key_for(design_at("plan=16-r2-6_c0-6-r1-6&frames=2&stones=10,6&name=Two"))
  expect key != key_for(
    design_at(
      each(
        "plan=16-r2-6_6-r1-6&frames=2&stones=6,9",
        "plan=16-r2-6_6-r1-6&frames=1&stones=6,10",
        "plan=16-r2-6_c1-6-r1-6&frames=2&stones=6,10",
        "plan=16-f2-6_6-r1-6&frames=2&stones=6,10",
        "plan=16-r2-6_6-r2-6&frames=2&stones=6,10",
        "plan=6-r2-16_6-r1-6&frames=2&stones=6,10",
      )
    )
  )
  expect key.has('=') and not levels.any(level => level.slug.has('='))
}
