// What's known about finishing a bridge. A verdict stays with the position that it's about, so
// it can't be taken for another's.
import ./solver { Search, finishes }
import ./works { Move, Works }

pub type Verdict = par(Int) | impossible | too_large

spec fn is_true_of(start: Works, verdict: Verdict) -> Bool {
  match verdict {
    :par(par) => (any moves: List<Move> { finishes(start, moves) and moves.size == par })
      and every moves: List<Move> {
        if finishes(start, moves) { par <= moves.size }
      }
    :impossible => every moves: List<Move> { not finishes(start, moves) }
    :too_large => true
  }
}

pub type Finding { start: Works, verdict: Verdict }
  claim is_true_of(@start, @verdict)

pub type Inquiry { pub readonly start: Works, search: Search }
  claim identical(@search.start(), @start)

pub fn Inquiry.new(start: Works) -> Inquiry { Inquiry { start, search: Search(start) } }

// Returns none if there's more to do.
pub fn Inquiry.advance(edit self, effort: Int) -> Finding? {
  verdict: Verdict = match try @search.advance(effort) {
    :solved(moves) => :par(moves.size)
    :hopeless => :impossible
    :too_large => :too_large
  }

  Finding { start: @start, verdict }
}

pub fn verdict_on(findings: [Finding], start: Works) -> Verdict? {
  claim if result is some(verdict) { is_true_of(start, verdict) }
  claim (result is none) == every finding in findings { finding.start != start }

  findings.last_where(finding => finding.start == start)?.verdict
}
