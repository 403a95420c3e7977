// What it means for a board to stay held. The functions that change a rig's boards claim one of
// these. None of this file runs.
import ./board { Board }
import ./handles { Handle }
import ./rig { Rig }

// Every board is still there, and still has each hold that it had.
pub spec fn keeps_holds(before: Rig, now: Rig) -> Bool { keeps_other_holds(before, now, none) }

// The same, but for the hold that's made by one handle.
pub spec fn keeps_other_holds(before: Rig, now: Rig, own: Handle?) -> Bool {
  before.boards.size <= now.boards.size
    and every i, board in before.boards { stays_held(board, now.boards[i], own) }
}

pub spec fn stays_held(before: Board, now: Board, own: Handle?) -> Bool {
  now.letter == before.letter
    and (now.is_clamped == before.is_clamped or own == Handle.clamp(before.letter))
    and (now.hand is not none or before.hand is none or own == Handle.plank(before.letter))
}
