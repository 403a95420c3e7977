// On a phone the picture's Hold buttons are too small for a finger, so these stand in for them.
import ../arrow_keys
import ../bench
import ../hands
import ../rules/board { Board }
import ./patch_view
import ./touch_buttons { TwoHandedButton }

pub view HoldButtons() {
  <div class="narrow-only">
    <div class="holds">
      for board in bench.world.rig.boards.sorted_by(it => Int(it.letter)) {
        <HoldButton board={board}/>
      }
    </div>
  </div>
}

view HoldButton(board: Board) {
  <TwoHandedButton
    class="hold-button"
    class.on={board.is_clamped}
    aria-label={patch_view.label(:clamp(board.letter))}
    on.press={hands.tap(:clamp(board.letter))}
    on.keydown={arrow_keys.press(:board(board.letter), event)}
  >
    <b>{board.letter.label}</b>
    if board.is_clamped { "Let go" } else { "Hold" }
  </TwoHandedButton>
}
