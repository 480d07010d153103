// Works out the verdicts on designs, a little at a time. They aren't saved, so none can be stale.
import ./bridge { Bridge }
import ./design { Design }
import ./levels { levels }
import ./solver { effort_between_pauses }
import ./verdict { Finding, Inquiry, Verdict, verdict_on }
import ./works { Works }

// The whole list is drawn again at each pause, which takes longer than checking a small design.
const verdicts_between_pauses = 25

var findings: List<Finding> = []

// It's none until it has been worked out.
pub fn verdict_for(bridge: Bridge) -> Verdict? {
  match bridge {
    :level(index) => :par(levels[index].par)
    :drawn(design) => verdict_on(@findings, design.start())
  }
}

// Checks these designs in turn for as long as it's drawn, and drops one that's no longer first.
pub view Checker(designs: [Design]) {
  live starts = designs.map(design => design.start())
  live unchecked = @starts.filter(start => verdict_on(@findings, start) is none)

  task check {
    loop {
      await until not @unchecked.is_empty()
      await check_all()
    }
  }

  // It pauses however quickly the verdicts come, so the page settles however many there are.
  fn check_all() {
    var inquiry = Inquiry(@unchecked.first() else return)
    loop {
      batch = copy @unchecked[..min(@unchecked.size, verdicts_between_pauses)]
      check_batch(edit inquiry, batch)
      if @unchecked.is_empty() { return }
      await sleep(1ms)
    }
  }
}

// Stops at the first verdict that needs more time, whose search is then left in `inquiry`.
fn check_batch(edit inquiry: Inquiry, starts: [Works]) {
  for start in starts {
    if start != inquiry.start { inquiry = Inquiry(start) }
    finding = inquiry.advance(effort_between_pauses) else return
    @findings.push(finding)
  }
}
