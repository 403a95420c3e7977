import ./fixtures { rig_of }

fn run(edit rig: Rig, seconds: Int) -> List<Tick> {
  var ticks = List<Tick>()
  for step in 1..=seconds * 1000 / step_ms {
    rig = rig.stepped()
    ticks.append(rig.ticks(step * step_ms))
  }

  ticks
}

fn pair_on(base: Letter?) -> Rig {
  place = Place { base }
  Rig {
    metronomes: [
      Metronome { number: 1, tempo: 120, place, arm: Arm(angle: 0.6) },
      Metronome { number: 2, tempo: 121, place, arm: Arm(speed: -3.5) },
    ],
    boards: [Board(:a)],
  }
}

// The furthest that one of metronome 1's ticks is from one of metronome 2's, from 20 to 30 seconds.
fn widest_gap(ticks: [Tick]) -> Int {
  var widest = 0
  for tick in ticks.filter(it => it.number == 1 and 20_000 < it.at < 30_000) {
    answers = ticks.filter(it => it.number == 2 and it.side == tick.side)
    widest = max(widest, answers.map(it => (it.at - tick.at).abs()).min() else panic("no answer"))
  }

  widest
}

test "two metronomes fall into step on a board, and drift on the table" {
  var rolling = pair_on(:a), standing = pair_on(none)
  expect 0 < widest_gap(run(edit rolling, 31)) < 15
  expect widest_gap(run(edit standing, 31)) > 100
}

test "metronomes on a held board tick just as they would on the table" {
  var held = pair_on(:a), standing = pair_on(none)
  if each(true, false) { held.boards[0].clamp(true) } else { held.boards[0].grab() }
  expect run(edit held, 5) == run(edit standing, 5)
  expect held.boards[0].motion == Motion {}
}

test "a board that's caught on the move stops dead" {
  var rig = pair_on(:a)
  _ = run(edit rig, 3)
  position = rig.boards[0].motion.position
  expect rig.boards[0].motion.speed != 0.0
  if each(true, false) { rig.boards[0].clamp(true) } else { rig.boards[0].grab() }
  _ = run(edit rig, 1)
  expect rig.boards[0].motion == Motion { position }
}

test "a board that's rolled aside comes back to its middle" {
  var rig = pair_on(none)
  rig.boards[0].roll_to(5.0)
  _ = run(edit rig, 1)
  expect rig.boards[0].motion.position.is_near(0.3, 0.001)
  rig.boards[0].let_go()
  _ = run(edit rig, 15)
  expect rig.boards[0].motion.position.abs() < 0.005
}

test "a lifted metronome doesn't move its board" {
  var rig = pair_on(:a)
  for edit metronome in rig.metronomes { metronome.place.is_lifted = true }
  expect run(edit rig, 2).size >= 7
  expect rig.boards[0].motion == Motion {}
}

test "yanking a board doesn't throw off the one above it" {
  var rig = Rig { boards: [Board(:a), Board(:b, place: Place { base: :a })] }
  rig.boards[0].roll_to(5.0)
  for step in 0..1000 {
    if step == 30 { rig.boards[0].let_go() }
    rig = rig.stepped()
    expect rig.boards[1].motion.position.abs() <= 0.45
  }
}

test "a table moves in just the same way, whichever of its pieces were added first" {
  var rig = rig_of("[119 [121 90 150] 120 [122] 118 [160]]")
  for i, edit it in rig.metronomes { it.arm = Arm(angle: 0.6 - 0.15 * F64(i)) }
  var other = Rig { metronomes: rig.metronomes.reversed(), boards: rig.boards.reversed() }
  _ = run(edit rig, 2)
  _ = run(edit other, 2)
  expect rig.metronomes == other.metronomes.reversed() and rig.boards == other.boards.reversed()
}

// Which boards are thrown well to the right in the next fifth of a second.
fn thrown(take rig: Rig) -> List<Bool> {
  for _ in 0..100 { rig = rig.stepped() }
  rig.boards.map(it => it.motion.position > 0.2)
}

fn thrown_by_a_knock(arrangement: Str) -> List<Bool> {
  var rig = rig_of(arrangement)
  rig.knock()
  thrown(rig)
}

test thrown_by_a_knock {
  "[] 120 [120]"    => [true, true]
  "[[[[[120]]]]]"   => [true, true, true, true, true]
  "[[120] [121]]"   => [true, true, true]
  "[![[120]]] [90]" => [false, false, false, true]
  "[[![120]] [90]]" => [true, false, false, true]
}

test "a knock climbs a stack, and adds the same speed to each board whatever it carries" {
  var rig = rig_of(each("[[[[[]]]]]", "[90 90 90 90 90 90 [[120 [[200 200 200 200 200]]]]]"))
  rig.knock()
  for floor in 0..5 {
    expect rig.boards[floor].motion.speed == 0.0
    rig = rig.stepped()
    expect rig.boards[floor].motion.speed.is_near(2.4, 0.01)
    expect rig.boards.count(it => it.motion.knock != 0.0) == 1
  }
}

test "two knocks before a step count as two" {
  var rig = rig_of("[[]]")
  for _ in 0..2 { rig.knock() }
  expect rig.stepped().stepped().boards.all(it => it.motion.speed.is_near(4.8, 0.02))
}

test "a board that's against its stop passes a knock on, as hard as any other" {
  var rig = rig_of("[120 []]"), middle = rig_of("[120 []]")
  for edit it in rig.boards { it = Board(it.letter, it.place, position: 0.449) }
  rig.knock()
  middle.knock()
  (after_two, expected) = (rig.stepped().stepped(), middle.stepped().stepped())
  expect after_two.boards[1].motion.knock == 2.4
  expect after_two.metronomes[0].arm.speed.is_near(expected.metronomes[0].arm.speed, 0.01)
}

test "a board that's caught as a knock climbs toward it stops the knock" {
  var rig = rig_of("[[[]]]")
  rig.knock()
  if each(true, false) { rig = rig.stepped() }
  match each("clamp", "hand", "carry") {
    "clamp" => rig.boards[1].clamp(true)
    "hand" => rig.boards[1].grab()
    else => rig.boards[1].place.is_lifted = true
  }

  expect thrown(rig) == [true, false, false]
}

test "a held board doesn't save a knock up for when it's let go" {
  var rig = rig_of("[[]]")
  rig.boards[0].place.is_lifted = true
  rig.knock()
  rig.boards[0].place.is_lifted = false
  expect rig == rig_of("[[]]")
}
