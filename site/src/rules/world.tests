import ./experiments { Experiment }
import ./gesture { Gesture }
import ./layout { Point }

test "an arrangement that was saved in the middle of gestures comes back with nothing held" {
  var earlier = Experiment.tower.rig()
  start = Point { x: 0.0, y: 0.0 }
  _ = Gesture.begin(edit earlier, :plank(:a), start, 7.0)
  var carrying = Gesture.begin(edit earlier, :label(each(:metronome(1), :board(:b))), start, 7.0)
  carrying.move(edit earlier, Point { x: 0.0, y: -50.0 })
  expect earlier.metronomes[0].place.is_lifted != earlier.boards[1].place.is_lifted

  var world = World { rig: Experiment.tower.rig() }
  world.restore(earlier)
  expect world.rig == Experiment.tower.rig()
}
