// The invisible shapes that give each handle its cursor, its name and its keys.
import ../arrow_keys
import ../bench
import ../hands
import ../rules/handles { Handle, Patch }

pub view PatchView(patch: Patch) {
  live area = patch.area

  if label(patch.handle) is some(name) {
    <rect
      class="handle"
      class.selected={patch.handle is :label(piece) and bench.selected == piece}
      class.label={patch.handle is :label(_)}
      class.wide-only={patch.handle is :clamp(_)}
      x={@area.left}
      y={@area.top}
      width={@area.width}
      height={@area.height}
      rx="8"
      role="button"
      tabindex="0"
      aria-label={name}
      on.keydown.enter={if not event.repeat { hands.tap(patch.handle) }}
      on.keydown.space.prevent={if not event.repeat { hands.tap(patch.handle) }}
      on.keydown={arrow_keys.press(patch.handle.piece(), event)}
    />
  } else {
    <rect class="plank" x={@area.left} y={@area.top} width={@area.width} height={@area.height}/>
  }
}

pub fn label(handle: Handle) -> Text? {
  match handle {
    :arm(number) => "Flick metronome {number}"
    :clamp(letter) if bench.world.rig.board(letter)?.is_clamped == true =>
      "Let go of board {letter.label}"
    :clamp(letter) => "Hold board {letter.label}"
    :label(piece) => piece.title()
    :plank(_) => none
  }
}
