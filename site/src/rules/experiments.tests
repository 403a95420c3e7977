// Each experiment has to do what its hint says, however the arms happen to start.
import ./arrange
import ./pieces { Number }
import ./world { World }

fn started(experiment: Experiment, seed: Int) -> World {
  var world = World { rig: experiment.rig() }
  world.scatter(seed)
  world
}

fn camps_after(edit world: World, seconds: Int) -> List<List<Number>> {
  for _ in 0..seconds * 10 { _ = world.advance(50) }
  world.camps.members.values().sorted()
}

test "five gather in half a minute, and win back one that's flicked" {
  var world = started(:gather, each(0..12))
  expect camps_after(edit world, 4).is_empty()
  expect camps_after(edit world, 26) == [[1, 2, 3, 4, 5]]
  world.rig.metronomes[2].arm.flick(120)
  expect not camps_after(edit world, 1).any(camp => camp.has(3))
  expect camps_after(edit world, 20) == [[1, 2, 3, 4, 5]]
}

test "the board wakes a metronome that has been stopped" {
  var world = started(:gather, 0)
  _ = camps_after(edit world, 30)
  world.rig.metronomes[2].arm.stop()
  expect camps_after(edit world, 20) == [[1, 2, 3, 4, 5]]
}

test "the slow and the quick make two camps, and a weight changes one's side" {
  var world = started(:camps, each(0..4))
  expect camps_after(edit world, 45) == [[1, 3, 5], [2, 4, 6]]
  world.rig.metronomes[0].tempo = 160
  expect camps_after(edit world, 30) == [[1, 2, 4, 6], [3, 5]]
}

test "two crews agree across the bridge, and part when it's held" {
  var world = started(:bridge, each(0..4))
  expect camps_after(edit world, 45) == [[1, 2, 3, 4, 5, 6]]
  world.rig.boards[0].clamp(true)
  expect camps_after(edit world, 12) == [[1, 2, 3], [4, 5, 6]]
}

test "holding the middle of the tower cuts off the top from the bottom" {
  var world = started(:tower, each(0..4))
  expect camps_after(edit world, 45) == [[1, 2, 3, 4, 5, 6]]
  world.rig.boards[1].clamp(true)
  expect camps_after(edit world, 15) == [[1, 6], [3, 4]]
}

test "the outsiders only join in once they're aboard" {
  var world = started(:outsiders, each(0..4))
  expect camps_after(edit world, 45) == [[3, 4]]
  for number in [1, 2, 5, 6] {
    arrange.move(edit world.rig, :metronome(number), arrange.Spot { base: :a, index: 0 })
  }

  expect camps_after(edit world, 45) == [[1, 2, 3, 4, 5, 6]]
}

test "the rebel holds out until its weight is raised" {
  var world = started(:rebel, each(0..4))
  expect camps_after(edit world, 45) == [[1, 2, 4, 5]]
  world.rig.metronomes[2].tempo = 128
  expect camps_after(edit world, 30) == [[1, 2, 3, 4, 5]]
}

test "the crowd becomes one camp, and only half of it stays so when the upper board is held" {
  var world = started(:crowd, each(0..4))
  expect camps_after(edit world, 35).map(camp => camp.size) == [12]
  world.rig.boards[1].clamp(true)
  found = camps_after(edit world, 15)
  expect found.filter(camp => camp.size >= 6) == [[1, 2, 3, 10, 11, 12]]
}
