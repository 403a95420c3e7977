import ./board { Board }
import ./experiments { Experiment }
import ./fixtures { rig_of }
import ./arm { Tempo }

type Stroke { patch: u8, moves: List<(i8, i8)>, is_canceled: Bool }

test "no rough handling leaves a piece held, or throws one off" (
  experiment: Experiment,
  strokes: List<Stroke>,
) {
  var rig = experiment.rig()
  for stroke in strokes {
    patches = handles.patches(Layout.of(rig))
    patch = patches[stroke.patch % patches.size]
    var held = Gesture.begin(
      edit rig,
      patch.handle,
      Point { x: patch.area.left + 5.0, y: patch.area.top },
      7.0,
    )
    for (x, y) in stroke.moves {
      held.move(edit rig, Point { x: F64(x) * 9.0, y: F64(y) * 9.0 })
      for _ in 0..30 { rig = rig.stepped() }
    }

    if stroke.is_canceled { held.cancel(edit rig) } else { held.finish(edit rig) }
    for _ in 0..100 { rig = rig.stepped() }
    expect rig.metronomes.all(
      it => it.arm.grip is none and not it.place.is_lifted and it.arm.angle.abs() <= 1.05
    )
    expect rig.boards.all(
      it => it.hand is none and not it.place.is_lifted and it.motion.position.abs() < 0.6
    )
    expect Layout.of(rig).stands.size == arrange.all_pieces(experiment.rig()).size
  }
}

test "a tap counts even if the board has rolled its button out from under the pointer" {
  var rig = Experiment.gather.rig()
  held = Gesture.begin(edit rig, :clamp(:a), Point { x: -50.0, y: -20.0 }, 7.0)
  rig.boards[0] = Board(:a, position: 0.2)
  held.finish(edit rig)
  expect rig.boards[0].is_clamped
}

type Wobble = Int where -1 <= it <= 1
type PixelSize = Int where 1 <= it <= 5

// The scale's 140 beats take up 94 of the picture.
const beats_per_unit = 140.0 / 94.0

test "no move of a finger slides a weight further than the move is long, however it sets out" (
  tempo: Tempo,
  pixel_size: PixelSize,
  wobbles: List<(Wobble, Wobble)>,
) {
  var rig = rig_of("{tempo}")
  (pixel, slack, way) = (F64(pixel_size), each(4.0, 8.0), each(-1, 1))
  var held = Gesture.begin(edit rig, :arm(1), Point { x: 0.0, y: -100.0 }, slack * pixel)
  for (x, y) in wobbles.map(it => (Int(it.0), Int(it.1))) + List.filled(30, (0, way)) {
    (before, was_sliding) = (rig.metronomes[0].tempo, held.doing is :sliding(_, _))
    held.move(edit rig, Point { x: held.at.x + F64(x) * pixel, y: held.at.y + F64(y) * pixel })
    after = rig.metronomes[0].tempo
    (change, worth) = (F64(after - before), F64(y) * pixel * beats_per_unit)
    expect change.abs() <= worth.abs() + 1.0 and change * worth >= 0.0

    // Nor is it any less, once the slide is under way and clear of the scale's ends.
    if was_sliding and 60 < min(before, after) and max(before, after) < 200 {
      expect change.is_near(worth, 1.0)
    }
  }
}
