import ./arm { Side }
import ./arrange
import ./experiments { Experiment }
import ./fixtures { rig_of }
import ./rig { Tick }
import ./world { World }

test read_start {
  "1"     => 1
  " 42 "  => 42
  "9999"  => 9999
  "0"     => none
  "-7"    => none
  "10000" => none
  "2.5"   => none
  "x"     => none
  ""      => none
}

test other_start {
  1, 0       => 2
  1, 9997    => 9999
  7, 5       => 6
  7, 6       => 8
  9999, 0    => 1
  9999, 9997 => 9998
}

test "a trial begins at rest and in the middle, whatever was moving, and clamps stay on" {
  var world = World { rig: Experiment.tower.rig() }
  world.scatter(0)
  _ = world.advance(1500)
  world.rig.boards[1].clamp(true)
  rig = released(world.rig, 7)
  expect rig == released(rig_of("[118 [!119 [121 122] 121] 119]"), 7)
  expect rig.boards.map(it => it.is_clamped) == [false, true, false]
  expect rig.metronomes.all(it => it.arm.angle == 0.0 and it.arm.speed == 0.0)
}

// How far through its cycle each arm waits, after the quarter second in which it's drawn aside.
fn waits(rig: Rig, start: Start) -> List<F64> {
  begun = released(rig, start)
  Layout.of(rig).numbers().map(number => {
    it = begun.metronome(number) else panic("no metronome")
    F64((it.arm.grip?.ms_left else panic("no wait")) - 250) * F64(it.tempo) / 120_000.0
  })
}

test "an arm's wait goes only by the start and its place from the left" (start: Start) {
  var other = rig_of("[!200 [60]] 90 150")
  arrange.move(edit other, :metronome(4), arrange.Spot { base: :a, index: 1 })
  plain = waits(rig_of("120 120 120 120 120"), start)
  for place, wait in waits(other, start) { expect wait.is_near(plain[place], 0.002) }
  expect plain != waits(rig_of("120 120 120 120 120"), other_start(start, 0))
  expect plain.any(wait => wait != plain[0])
}

// Judges a pair who are given a fresh run of ticks at each tenth, either together or apart.
fn judge_pair(is_together: fn(Int) -> Bool) -> (Int, Outcome) {
  var trial = Trial(rig_of("120 120"), 1)
  loop {
    var camps = Camps()
    late = if is_together(trial.tenths + 1) { 0 } else { 200 }
    for at in 0..5000 by 500 {
      ticks = [Tick { number: 1, side: :left, at }, Tick { number: 2, side: :left, at: at + late }]
      camps.hear(ticks, at + 200)
    }

    if trial.judge(edit camps) is some(outcome) { return (trial.tenths, outcome) }
  }
}

test "the result is when five whole seconds in one color began, if they're over by 120" {
  expect judge_pair(tenth => tenth >= 184) == (234, :in_step(184))
  expect judge_pair(tenth => 184 <= tenth <= 234) == (234, :in_step(184))
  expect judge_pair(tenth => tenth >= 184 and tenth != 234) == (285, :in_step(235))
  expect judge_pair(tenth => tenth >= 1150) == (1200, :in_step(1150))
  expect judge_pair(tenth => tenth >= 1151) == (1200, :not_in_step([2]))
  expect judge_pair(tenth => 184 <= tenth < 234) == (1200, :not_in_step([]))
}

test "one that could join either neighbor joins the left one, whatever their names" {
  var rig = rig_of("120 120 120"), camps = Camps()
  row: List<Number> = each([1, 2, 3], [3, 2, 1], [2, 3, 1])
  for number in row {
    arrange.move(edit rig, :metronome(number), arrange.right_end(rig, none))
  }

  for at in 0..5000 by 500 {
    for place, number in row {
      camps.hear([Tick { number, side: Side.left, at: at + 30 * place }], at + 30 * place)
    }
  }

  var trial = Trial(rig, 1)
  _ = trial.judge(edit camps)
  expect camps.members.values() == [row[..2].sorted()]
}
