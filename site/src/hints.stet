// Finds the next move of a shortest way to finish, from wherever the player has got to.
import ./session
import ./solver { Answer, Search, effort_between_pauses }
import ./works { Move, Piece, Place, Works }

pub type Hint = thinking | make(move: Move, moves_left: Int) | hopeless | too_large

data Question { works: Works, hint: Hint }

var asked: Question? = none

// A hint only shows for the position that it was asked about.
pub live hint: Hint? = if @asked is some(question) and question.works == session.works {
  question.hint
} else {
  none
}

pub action ask() {
  restart if running

  works = copy session.works
  @asked = Question { works, hint: :thinking }
  var search = Search(works)
  loop {
    if search.advance(effort_between_pauses) is some(answer) {
      @asked = Question { works, hint: hint_from(answer) }
      return
    }

    await sleep(1ms)
  }
}

fn hint_from(answer: Answer) -> Hint {
  match answer {
    :solved(moves) =>
      :make(moves.first() else panic("a hint was asked for a finished bridge"), moves.size)
    :hopeless => :hopeless
    :too_large => :too_large
  }
}

pub fn says_to_lift(piece: Piece?) -> Bool {
  @hint is some(:make(:carry(hinted, _), _)) and piece == hinted
}

pub fn says_to_put(place: Place) -> Bool {
  @hint is some(:make(:carry(_, hinted), _)) and place == hinted
}
