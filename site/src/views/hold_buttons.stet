// On a phone the picture's Hold buttons are too small for a finger, so these stand in for them.
import ../arrow_keys
import ../bench
import ../hands
import ../rules/board { Board }
import ./patch_view

pub view HoldButtons() {
  <div class="narrow-only">
    <div class="holds">
      for board in bench.world.rig.boards.sorted_by(it => Int(it.letter)) {
        <HoldButton board={board}/>
      }
    </div>
  </div>
}

// A browser makes no click of a tap while another finger is down, so this hears touches itself.
view HoldButton(board: Board) {
  <button
    class.on={board.is_clamped}
    aria-label={patch_view.label(:clamp(board.letter))}
    on.click={hands.tap(:clamp(board.letter))}
    on.pointerup={if event.touch and is_on_target(event) { hands.tap(:clamp(board.letter)) }}
    on.touchend={event.prevent_default()}
    on.keydown={arrow_keys.press(:board(board.letter), event)}
  >
    <b>{board.letter.label}</b>
    if board.is_clamped { "Let go" } else { "Hold" }
  </button>
}

pub fn is_on_target(event: PointerEvent) -> Bool {
  0.0 <= event.x <= event.width and 0.0 <= event.y <= event.height
}
