// Works out the verdicts on designs, a little at a time. They aren't saved, so none can be stale.
import ./bridge { Bridge }
import ./design { Design }
import ./hints { effort_between_pauses }
import ./levels { levels }
import ./verdict { Finding, Inquiry, Verdict, verdict_on }

var findings: List<Finding> = []

// It's none until it has been worked out.
pub fn verdict_for(bridge: Bridge) -> Verdict? {
  match bridge {
    :level(index) => :par(levels[index].par)
    :drawn(design) => verdict_on(@findings, design.start())
  }
}

// Checks these designs in turn for as long as it's drawn, and drops one that's no longer first.
pub view Checker(designs: [Design]) {
  live next = designs.first_where(design => verdict_for(:drawn(design)) is none)?.start()

  task check {
    restart on @next

    var inquiry = Inquiry(@next else return)
    loop {
      if inquiry.advance(effort_between_pauses) is some(finding) { return @findings.push(finding) }
      await sleep(1ms)
    }
  }
}
