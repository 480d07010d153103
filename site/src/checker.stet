// Works out the verdicts on designs, a little at a time. They aren't saved, so none can be stale.
import ./bridge { Bridge }
import ./design { Design }
import ./hints { effort_between_pauses }
import ./levels { levels }
import ./verdict { Finding, Inquiry, Verdict, verdict_on }

// The whole list is drawn again at each pause, which takes longer than checking a small design.
const verdicts_between_pauses = 25

var findings: List<Finding> = []

// It's none until it has been worked out.
pub fn verdict_for(bridge: Bridge) -> Verdict? {
  match bridge {
    :level(index) => :par(levels[index].par)
    :drawn(design) => verdict_on(@findings, design.start())
  }
}

// Checks these designs in turn for as long as it's drawn, and drops one that's no longer first.
pub view Checker(designs: [Design]) {
  live starts = designs.map(design => design.start())
  live unchecked = @starts.filter(start => verdict_on(@findings, start) is none)

  // It pauses however quickly the verdicts come, so the page settles however many there are.
  task check {
    loop {
      await until not @unchecked.is_empty()
      var inquiry = Inquiry(@unchecked.first() else continue)
      loop {
        for start in copy @unchecked[..min(@unchecked.size, verdicts_between_pauses)] {
          if start != inquiry.start { inquiry = Inquiry(start) }
          @findings.push(inquiry.advance(effort_between_pauses) else break)
        }

        if @unchecked.is_empty() { break }
        await sleep(1ms)
      }
    }
  }
}
