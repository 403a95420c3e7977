import ./arm { Tempo }
import ./arrange
import ./board { Motion }
import ./experiments { Experiment }
import ./fixtures { rig_of }
import ./gesture { Gesture }
import ./layout { Point }
import ./pieces { Letter }

test "an arrangement that was saved in the middle of gestures comes back with nothing held" {
  var earlier = Experiment.tower.rig()
  start = Point { x: 0.0, y: 0.0 }
  _ = Gesture.begin(edit earlier, :plank(:a), start, 7.0)
  var carrying = Gesture.begin(edit earlier, :label(each(:metronome(1), :board(:b))), start, 7.0)
  carrying.move(edit earlier, Point { x: 0.0, y: -50.0 })
  expect earlier.metronomes[0].place.is_lifted != earlier.boards[1].place.is_lifted

  var world = World { rig: Experiment.tower.rig() }
  world.restore(earlier)
  expect world.rig == Experiment.tower.rig()
}

// A frame is 8 steps at 60 a second, and 180 at the very most.
test "the record, the roll and the colors follow the ticks, however short the frames are" {
  steps: Size = each(1, 2, 8, 50, 180)
  var world = World { rig: Experiment.gather.rig() }, heard = List<Tick>()
  world.scatter(0)
  while world.now() < 28_800 { heard.append(world.advance(0) + world.advance(steps)) }
  for number in 1..=5 {
    own = heard.filter(it => it.number == number)
    expect world.camps.timing.track(number) == own[own.size - 12..]
  }

  expect world.marks.map(it => it.tick) == heard.filter(it => it.at > 22_800)
  expect world.camps.members.values() == [[1, 2, 3, 4, 5]]
}

test "a tick keeps a color on the roll only if another was within 40 ms of it" {
  steps: Size = each(3, 8, 50)
  var world = World { rig: rig_of("118 120 120 121 122") }
  var heard = List<Tick>(), judged = Set<Tick>()
  world.scatter(each(0..3))
  while world.now() < 40_000 {
    heard.append(world.advance(steps))
    for mark in world.marks {
      tick = mark.tick
      if mark.color is none or world.now() < tick.at + 40 or judged.has(tick) { continue }
      expect heard.any(it => it.number != tick.number and (it.at - tick.at).abs() <= 40)
      judged.add(tick)
    }
  }

  expect judged.size > 10
}

test "going back leaves a free board rolling, and stops one that's clamped again" {
  var world = World { rig: Experiment.tower.rig() }, earlier = Experiment.tower.rig()
  earlier.boards[1].clamp(true)
  world.scatter(0)
  _ = world.advance(1500)
  [free, caught, _] = world.rig.boards.map(it => it.motion) else panic("not three boards")
  world.restore(earlier)
  expect free.speed != 0.0 and world.rig.boards[0].motion == free
  expect caught.speed != 0.0 and world.rig.boards[1].motion == Motion { position: caught.position }
}

// A quick camp throws its board hardest, and the slowest arm is the easiest to wake.
test "nothing ticks after Stop all, on any table and at any moment" (
  camp_tempo: Tempo,
  camp: List<Letter>,
  moment: u8,
) {
  var rig = rig_of("[60] [60 [60 [60]] [60]]")
  for base in camp { _ = arrange.add_metronome(edit rig, base, camp_tempo) }
  var world = World { rig }
  world.scatter(moment)
  _ = world.advance(4000 + Int(moment))
  world.stop_all()
  expect world.advance(2500).is_empty()
}

fn ticks_after_stop_all(take world: World) -> List<Tick> {
  world.stop_all()
  world.advance(2000)
}

// A light board rebounds hardest from its stop.
test "nothing ticks after Stop all, however soon after a knock it comes" {
  arrangement = each("[60]", "[66]", "[60 60 60]", "[60 []]", "[60 [!]]", "[[[[[60]]]]]")
  var world = World { rig: rig_of(arrangement) }
  for _ in 0..each(1, 5) {
    _ = world.advance(125)
    world.rig.knock()
  }

  for steps in [0, 1, 1] + List.filled(20, 15) {
    _ = world.advance(Size(steps))
    expect ticks_after_stop_all(world).is_empty()
  }
}

type Meddling = knock | clamp(Letter) | stop_all

test "nothing ticks after Stop all, whatever knocks and clamps came before it" (
  meddlings: List<(Meddling, u8)>,
) {
  set_time_limit(120s)
  arrangement = each("[60 [[60]]] [60 []]", "[[60] [60]] [60] [66]")
  var world = World { rig: rig_of(arrangement) }
  for (meddling, steps) in meddlings {
    match meddling {
      :knock => world.rig.knock()
      :clamp(letter) => gesture.tap(edit world.rig, :clamp(letter))
      :stop_all => world.stop_all()
    }

    _ = world.advance(Int(steps))
  }

  expect ticks_after_stop_all(world).is_empty()
}

test "a knock that follows Stop all is as hard as any other" {
  var stopped = World { rig: Rig { boards: [Board(:a, position: each(-0.4, 0.0, 0.4))] } }
  var free = copy stopped
  stopped.stop_all()
  stopped.rig.knock()
  free.rig.knock()
  _ = stopped.advance(100) + free.advance(100)
  expect stopped.rig == free.rig
}

test "nothing ticks after Stop all, when a board has swung away from one that's clamped far out" {
  var world = World { rig: rig_of("[60 [[[[60]]]]]") }
  for _ in 0..2 {
    world.rig.knock()
    _ = world.advance(90)
  }

  world.rig.boards[1].clamp(true)
  for _ in 0..40 {
    _ = world.advance(10)
    expect ticks_after_stop_all(world).is_empty()
  }
}

test "after Stop all, a board that's no further out than a hand can roll it comes back freely" {
  var stopped = World { rig: Rig { boards: [Board(:a, position: each(-0.3, 0.1, 0.3))] } }
  var free = copy stopped
  stopped.stop_all()
  _ = stopped.advance(300) + free.advance(300)
  expect stopped.rig == free.rig
}
