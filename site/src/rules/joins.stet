// Which metronomes can feel each other. Only a free board joins the pieces that touch it, so the
// table joins nothing.
import ./isolation { is_fenced }
import ./pieces { Letter, Piece, Place }
import ./rig { Metronome, Rig }

pub fn are_all_joined(rig: Rig) -> Bool {
  rig.metronomes.all(one => rig.metronomes.all(other => are_joined(rig, one, other)))
}

fn are_joined(rig: Rig, one: Metronome, other: Metronome) -> Bool {
  lowest = lowest_joined(rig, one.place, rig.boards.size)
  lowest is not none and lowest == lowest_joined(rig, other.place, rig.boards.size)
}

// The lowest board that can be reached from a place, by going down through free boards alone.
fn lowest_joined(rig: Rig, place: Place, most_boards: Size) -> Letter? {
  if most_boards == 0 { return none }
  board = try rig.board(try place.support())
  if board.is_held() { return none }
  lowest_joined(rig, board.place, most_boards - 1) else board.letter
}

// Of metronomes that are all joined, none is fenced off from another, in the sense of
// isolation.stet.
pub proof fn no_fence_parts_the_joined(
  rig: Rig,
  region: [Piece],
  one: Metronome,
  other: Metronome,
) {
  require are_all_joined(rig), is_fenced(rig, region)
  require rig.metronomes.has(one), rig.metronomes.has(other)
  claim region.has(:metronome(one.number)) == region.has(:metronome(other.number))

  fence_follows_joins(rig, region, one.place, rig.boards.size)
  fence_follows_joins(rig, region, other.place, rig.boards.size)
}

proof fn fence_follows_joins(rig: Rig, region: [Piece], place: Place, most_boards: Size) {
  require is_fenced(rig, region)
  claim if lowest_joined(rig, place, most_boards) is some(lowest) {
    place.support() is some(letter)
      and rig.board(letter)?.is_held() == false
      and region.has(:board(letter)) == region.has(:board(lowest))
  }

  if most_boards > 0 and place.support() is some(letter) and rig.board(letter) is some(board) {
    fence_follows_joins(rig, region, board.place, most_boards - 1)
  }
}
