import ./drafting { Tier, round }
import ./notation { play, read_move, works_for }

// The parts are A, B, C, AB and BC, and then D, E and DE on top of AB.
fn start() -> Works {
  lower = Tier { piers: [20, 20, 20], bays: [round(1), round(3)] }
  works_for([lower, Tier { piers: [6, 6], bays: [round(1)] }], frames: 2, stones: [4])
}

fn refusal_after(moves: Str, word: Str) -> Refusal? {
  works = play(start(), moves)
  works.refusal(read_move(works, word))
}

test "a wide arch's keystone comes down a step with each move of any kind" {
  expect play(start(), "yard>BC").stages[4] == :framed(2)
  expect play(start(), "yard>BC {each("wait", "4>A", "yard>AB")}").stages[4] == :framed(1)
  expect refusal_after("yard>BC wait", "BC>yard") == :no_keystone
  expect play(start(), "yard>BC wait wait BC>yard").stages[4] == :standing
}

test "each mistake is refused for its own reason" {
  expect refusal_after("", "wait") == :nothing_to_wait_for
  expect refusal_after("yard>AB", "wait") == :nothing_to_wait_for
  expect refusal_after("", "AB>BC") == :no_such_piece
  expect refusal_after("", "yard>A") == :not_an_empty_bay
  expect refusal_after("", "yard>D") == :not_an_empty_bay
  expect refusal_after("yard>AB AB>yard", "yard>AB") == :not_an_empty_bay
  expect refusal_after("yard>AB", "yard>DE") == :no_floor
  expect refusal_after("yard>AB AB>DE yard>BC", "yard>AB") == :no_spare_frame
  expect refusal_after("yard>AB", "AB>AB") == :already_there
  expect refusal_after("4>A", "4>A") == :already_there
  expect refusal_after("", "4>D") == :not_a_pier
  expect refusal_after("yard>AB AB>yard", "4>AB") == :not_a_pier
}

test "a piece or a place that the bridge doesn't have is refused" {
  expect start().refusal(:carry(:stone(1), :at(0))) == :no_such_piece
  expect start().refusal(:carry(:frame(:at(8)), :yard)) == :no_such_piece
  expect start().refusal(:carry(:stone(0), :at(8))) == :not_a_pier
  expect start().refusal(:carry(:frame(:yard), :at(8))) == :not_an_empty_bay
}

test "a frame can go on top of the arch that it frees, and raises the piers there" {
  works = play(start(), "yard>AB AB>DE")
  expect works.stages[3..] == [:standing, :unbuilt, :standing, :standing, :framed(0)]
  expect works.spare_frames() == 1
}

test "a bridge isn't finished until its last frame is out" {
  works = play(start(), "yard>BC yard>AB AB>DE BC>yard")
  expect not works.is_finished()
  expect play(works, "DE>yard").is_finished()
}
