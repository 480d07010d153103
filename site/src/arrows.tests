import test_tabs { BrowserTab, css, open_tab }
import ./player { detail, make_moves, open_quietly }

with test_tabs

test "the arrows show a free arch on its piers, and a framed one on its frame" {
  tab = open_tab("/")
  expect tab.texts(css(".forecast")) == ["← 6 →", "← 6 →"]
  make_moves(tab, "yard>AB AB>BC")
  expect tab.texts(css(".gauge")) == ["A 6/9", "B 6/7", "C 0/6"]
  expect tab.texts(css(".strain-near")) == ["B 6/7"]
  expect tab.texts(css(".load.grounded")) == ["18", "14", "12", "12"]
  expect tab.count(css("[data-part=BC] .held-back")) == 2 and tab.count(css(".held-back")) == 2
}

test "a pier at exactly its limit is shown as near it, and one just beyond it as over" {
  tab = open_tab("/?bridge=on-the-crown")
  make_moves(tab, "yard>AB yard>BC AB>yard BC>GH")
  tab.click("arch GH")
  expect tab.texts(css(".strain-over")) == ["G 6/5"]
  expect tab.texts(css(".strain-near")) == ["C 23/28", "H 6/6"]
}

test "a gauge points the way that its pier is pushed" {
  tab = open_tab("/")
  make_moves(tab, "yard>AB AB>BC")
  left = tab.attribute(css("[data-part=A] .gauge path"), "d") else ""
  right = tab.attribute(css("[data-part=B] .gauge path"), "d") else ""
  expect left.ends_with("l-11 -11Z") and not left.contains("l11 11")
  expect right.ends_with("l0 -11Z") and right.contains("l11 11")
}

// G and H carry 10 and 12, so BC carries 34 and thrusts with 17. G's push of 6 goes through BC to
// B.
test "thrust from a pier on a crown is drawn all the way to the ground" {
  tab = open_tab("/?bridge=on-the-crown")
  make_moves(tab, "yard>AB yard>BC AB>yard BC>GH")
  tab.click("arch GH")
  expect tab.texts(css(".gauge")) == ["A 12/21", "B 11/20", "C 23/28", "G 6/5", "H 6/6"]
  expect tab.texts(css("[data-part=BC] .thrust")) == ["23", "17"]
  expect tab.texts(css(".load.grounded")) == ["42", "41", "57"]
  expect tab.texts(css("[data-part=BC] .thrust path[d^='M-118 17L-106'] + text")) == ["23"]
  expect tab.texts(css("[data-part=BC] .thrust path[d^='M118 17L106'] + text")) == ["17"]

  make_moves(tab, "6>G GH>yard")
  tab.hover("arch BC")
  expect detail(tab).ends_with("pushes 20 each way. It also passes on 6 to the left from above.")
}

test "holding a piece shows what would happen, until it's put back" {
  tab = open_tab("/?bridge=thin-ankles")
  make_moves(tab, "yard>AB")
  tab.click("arch AB")
  expect tab.texts(css(".strain-over")) == ["B 6/4"]
  expect detail(tab) == "Pier B would give way, with a thrust of 6 where it resists 4."
  tab.click("stone of 4")
  tab.hover("pier B")
  expect detail(tab) == "Afterward: Pier B carries 6, so it resists 3. It's in balance."
  tab.click("stone of 4")
  expect tab.texts(css(".gauge")) == ["A 0/6", "B 0/1", "C 0/4", "D 0/1"]
}

test "pointing at a part explains its figures" {
  tab = open_tab("/?bridge=on-the-crown")
  make_moves(tab, "yard>AB yard>BC AB>yard")
  (target, sentence) = each(
    ("pier A", "Pier A carries 42, so it resists 21. It's pushed 12 to the left."),
    ("pier E", "Pier E will weigh 12. It rises with the first frame beside it."),
    ("arch AB", "The round arch AB carries 24 and pushes 12 each way."),
    ("arch BC", "The round arch BC rests its 24 on the frame. Once freed, it pushes 12 each way."),
    ("arch DE", "The round arch DE will weigh 12 and push 6 each way. Its keystone drops at once."),
  )
  tab.hover(target)
  expect detail(tab) == sentence
}

test "a pier's explanation names the push from the pier above it" {
  tab = open_tab("/?bridge=upstairs")
  make_moves(tab, "yard>AB AB>BC BC>FG 4>F FG>CD")
  tab.focus("pier C")
  expect detail(tab)
    == "Pier C carries 26, so it resists 13. It's pushed 12 to the right. "
      + "That counts 6 to the right from pier G."
}

test "each outline says what its arch will push or its pier will weigh" {
  tab = open_tab("/?bridge=toll-house")
  expect tab.texts(css(".forecast")).join(" ")
    == "← 9 → ← 27 → ← 9 → E ↓12 F ↓12 G ↓8 H ↓14 ← 6 → ← 6 → ← 6 →"
  tab.hover("arch BC")
  expect detail(tab).ends_with("Its keystone drops after 2 more moves.")
}

test "after a collapse every pier that had been built keeps its letter, standing or fallen" {
  tab = open_quietly("belfry")
  make_moves(tab, "yard>CD 2>C CD>BC 6>B BC>yard 2>yard 6>yard")
  expect tab.texts(css(".letter")).sorted() == ["A", "B", "C", "D", "E", "F"]
  expect tab.texts(css(".nameplate rect ~ text")) == ["C"]
  tab.click("Undo")
  expect tab.count(css(".nameplate")) == 0
}

// E and F rise with the very move that brings B down.
test "an upper pier keeps its letter too, but only if it had risen" {
  tab = open_quietly("great-aqueduct")
  make_moves(tab, "yard>AB yard>CD AB>yard CD>EF")
  expect tab.texts(css(".letter")).sorted() == ["A", "B", "C", "D", "E", "F"]
}

// Reads an arrow's figure, and gives it the sign of its tip, where its outline begins.
fn push_shown(tab: BrowserTab, part: Str, side: Int) -> Int {
  is_side = if side < 0 { "[d^='M-']" } else { ":not([d^='M-'])" }
  figures = tab.texts(css("[data-part={part}] .thrust:not(.held-back) path{is_side} + text"))
  side * figures.sum(figure => figure.to_int() else panic("an arrow has no figure"))
}

test "thrust from the pier above has its own arrow, so that a pier's arrows add up to its tag" {
  set_time_limit(120s)
  tab = open_quietly("great-aqueduct")
  expect tab.count(css(".handed-down")) == 0
  make_moves(tab, "yard>AB yard>BC AB>CD BC>EF 10>F EF>FG CD>GH FG>LM GH>IJ 6>J 10>E IJ>JK")
  expect tab.texts(css("[data-part=A] .gauge")) == ["A 43/52"]
  expect (push_shown(tab, "AB", -1), push_shown(tab, "A", -1)) == (-12, -31)

  for piers in ["ABCD", "EFGH"] {
    for i in 0..piers.size {
      pier = piers[i..i + 1]
      from_left = if i > 0 { push_shown(tab, piers[i - 1..i + 1], 1) } else { 0 }
      from_right = if i + 1 < piers.size { push_shown(tab, piers[i..i + 2], -1) } else { 0 }
      total = from_left + from_right + push_shown(tab, pier, -1) + push_shown(tab, pier, 1)
      expect tab.has_text(css("[data-part={pier}] .gauge"), "{pier} {total.abs()}/")
    }
  }
}
