// The proof that no influence passes through a held board. None of this file runs.
//
// A region is any set of pieces that touches the others only at held boards. Take two rigs that are
// the same inside a region, and differ as much as you like in how the rest is tuned and moving.
// However long they run, they stay the same inside the region, to the last bit.
import ./pieces { Piece, Place }
import ./rig { Rig, after }

pub proof fn held_boards_pass_nothing(one: Rig, other: Rig, region: [Piece], steps: Int) {
  require is_fenced(one, region), agree(one, other, region)
  claim agree(after(one, steps), after(other, steps), region)
  claim is_fenced(after(one, steps), region)

  if steps > 0 {
    held_boards_pass_nothing(one, other, region, steps - 1)
    agree_after_a_step(after(one, steps - 1), after(other, steps - 1), region)
  }
}

// A knock makes no difference to a region, unless that has a free board which stands on the table.
pub proof fn held_boards_pass_no_knock(rig: Rig, region: [Piece], steps: Int) {
  require is_fenced(rig, region)
  require every board in rig.boards {
    if region.has(:board(board.letter)) { board.is_held() or board.place.base is not none }
  }

  claim agree(after(rig, steps), after(knocked(rig), steps), region)

  held_boards_pass_nothing(rig, knocked(rig), region, steps)
}

spec fn knocked(rig: Rig) -> Rig {
  var next = rig
  next.knock()
  next
}

// Every piece in the region, other than a held board, has all that it touches in the region too.
pub spec fn is_fenced(rig: Rig, region: [Piece]) -> Bool {
  (every it in rig.metronomes {
    if region.has(:metronome(it.number)) { rests_inside(it.place, region) }
  })
    and every board in rig.boards {
      if region.has(:board(board.letter)) and not board.is_held() {
        rests_inside(board.place, region)
          and (every it in rig.metronomes {
            if it.place.support() == board.letter { region.has(:metronome(it.number)) }
          })
          and every it in rig.boards {
            if it.place.support() == board.letter { region.has(:board(it.letter)) }
          }
      }
    }
}

spec fn rests_inside(place: Place, region: [Piece]) -> Bool {
  if place.support() is some(letter) { region.has(:board(letter)) } else { true }
}

// The two rigs have the same pieces in the same places, and those in the region are identical.
pub spec fn agree(one: Rig, other: Rig, region: [Piece]) -> Bool {
  one.metronomes.size == other.metronomes.size
    and one.boards.size == other.boards.size
    and (every i, it in one.metronomes {
      twin = other.metronomes[i]
      it.number == twin.number
        and it.place == twin.place
        and (identical(it, twin) or not region.has(:metronome(it.number)))
    })
    and every i, it in one.boards {
      twin = other.boards[i]
      it.letter == twin.letter
        and it.place == twin.place
        and (identical(it, twin) or not region.has(:board(it.letter)))
    }
}

proof fn agree_after_a_step(one: Rig, other: Rig, region: [Piece]) {
  require is_fenced(one, region), agree(one, other, region)
  claim is_fenced(one.stepped(), region)
  claim agree(one.stepped(), other.stepped(), region)
}
