import ./board { Board }
import ./experiments { Experiment }

type Stroke { patch: u8, moves: List<(i8, i8)>, is_canceled: Bool }

test "no rough handling leaves a piece held, or throws one off" (
  experiment: Experiment,
  strokes: List<Stroke>,
) {
  var rig = experiment.rig()
  for stroke in strokes {
    patches = handles.patches(Layout.of(rig))
    patch = patches[stroke.patch % patches.size]
    var held = Gesture.begin(
      edit rig,
      patch.handle,
      Point { x: patch.area.left + 5.0, y: patch.area.top },
      7.0,
    )
    for (x, y) in stroke.moves {
      held.move(edit rig, Point { x: F64(x) * 9.0, y: F64(y) * 9.0 })
      for _ in 0..30 { rig = rig.stepped() }
    }

    if stroke.is_canceled { held.cancel(edit rig) } else { held.finish(edit rig) }
    for _ in 0..100 { rig = rig.stepped() }
    expect rig.metronomes.all(
      it => it.arm.grip is none and not it.place.is_lifted and it.arm.angle.abs() <= 1.05
    )
    expect rig.boards.all(
      it => it.hand is none and not it.place.is_lifted and it.motion.position.abs() < 0.6
    )
    expect Layout.of(rig).stands.size == arrange.all_pieces(experiment.rig()).size
  }
}

test "a tap counts even if the board has rolled its button out from under the pointer" {
  var rig = Experiment.gather.rig()
  held = Gesture.begin(edit rig, :clamp(:a), Point { x: -50.0, y: -20.0 }, 7.0)
  rig.boards[0] = Board(:a, position: 0.2)
  held.finish(edit rig)
  expect rig.boards[0].is_clamped
}
