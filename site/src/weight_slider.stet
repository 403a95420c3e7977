// The Weight slider. The browser drags it, so this only has to tell when a slide is over.
import ./bench
import ./rules/arm { Tempo, fastest, slowest }
import ./rules/pieces { Number }

// The ids of the pointers that are down on it.
var pressed_by = Set<Int>()

pub live is_pressed = not @pressed_by.is_empty()

pub view WeightSlider(number: Number, tempo: Tempo) {
  <input
    type="range"
    aria-label="Weight"
    min={slowest}
    max={fastest}
    value={Int(tempo)}
    on.pointerdown={if event.button == 0 { _ = @pressed_by.add(event.id) }}
    on.input={slide_to(number, value)}
    // A key's slide is over when the browser reports a change.
    on.change={if not @is_pressed { bench.finish_change() }}
    // A pointer's goes by its own end, since a browser reports a change in the middle of a drag if
    // the focus moves, and none if the drag is interrupted.
    on.pointerup={bench.finish_change()}
    on.pointercancel={bench.finish_change()}
    // A touch can go on sliding it after the browser has canceled its pointer.
    on.touchcancel={bench.finish_change()}
  />
}

fn slide_to(number: Number, tempo: Int) {
  bench.change(rig => if edit rig.metronome(number) is some(it) {
    it.tempo = Tempo.of(tempo) else it.tempo
  })
}

// The whole page reports a pointer's end, since the slider may have gone by then. That finishes no
// slide, because a slider only goes with a change of selection, which has finished it already.
pub fn forget_pointer(id: Int) { _ = @pressed_by.swap_remove(id) }

// Ends a slide whose own end may never be heard.
pub fn let_go() {
  @pressed_by.clear()
  bench.finish_change()
}
