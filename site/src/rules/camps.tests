import ./arm { Side }

// Plays some beats, half a second apart. Metronome n is late by the nth number of milliseconds.
fn play(edit camps: Camps, beats: Int, lateness: [Int]) {
  for _ in 0..beats {
    start = camps.timing.now
    side = if start % 1000 == 0 { Side.left } else { Side.right }
    var ticks = List<Tick>()
    for i, late in lateness { ticks.push(Tick { number: i + 1, side, at: start + late }) }
    camps.hear(ticks, start + 500)
  }
}

test "two metronomes share a color after eight whole swings together, and no sooner" {
  var camps = Camps()
  play(edit camps, 8, [0, 40])
  expect camps.members.is_empty()
  play(edit camps, 1, [0, 40])
  expect camps.color_of(1) == :coral and camps.color_of(2) == :coral
  expect camps.timing.tempo(1) == 120.0
}

test "metronomes that are just too far apart get no color" {
  var camps = Camps()
  play(edit camps, 30, [0, 41])
  expect camps.members.is_empty()
}

test "being close to the same third metronome isn't enough" {
  var camps = Camps()
  play(edit camps, 12, [30, 0, 60])
  expect camps.members.values() == [[1, 2]]
}

test "arms that tick together but swing opposite ways aren't one camp" {
  var camps = Camps()
  for beat in 0..20 {
    (side, opposite) = (Side.all[beat % 2], Side.all[1 - beat % 2])
    at = beat * 500
    camps.hear([Tick { number: 1, side, at }, Tick { number: 2, side: opposite, at }], at)
  }

  expect camps.members.is_empty()
}

test "one stray tick loses the color, which then has to be earned again" {
  var camps = Camps()
  play(edit camps, 20, [0, 0])
  play(edit camps, 1, [0, 90])
  expect camps.members.is_empty()
  play(edit camps, 8, [0, 0])
  expect camps.members.is_empty()
  play(edit camps, 1, [0, 0])
  expect camps.members.size == 1
}

test "a color lasts while the answer to a tick could still come" {
  var camps = Camps()
  play(edit camps, 10, [0, 30])
  camps.hear([Tick { number: 1, side: :left, at: 5000 }], 5039)
  expect camps.members.size == 1
  camps.hear([], 5040)
  expect camps.members.is_empty()
}

test "a camp that falls silent loses its color, and starts again from nothing" {
  var camps = Camps()
  play(edit camps, 10, [0, 0])
  play(edit camps, 2, [])
  expect camps.members.is_empty() and camps.timing.tempo(1) is none
  play(edit camps, 8, [0, 0])
  expect camps.members.is_empty()
}

test "a camp keeps its color while others form, and the larger one's wins a merger" {
  var camps = Camps()
  play(edit camps, 10, [0, 100, 200, 300, 300])
  play(edit camps, 10, [0, 0, 0, 300, 300])
  expect camps.members.get(:coral) == [4, 5] and camps.members.get(:teal) == [1, 2, 3]
  play(edit camps, 10, [0, 0, 0, 0, 0])
  expect camps.members.size == 1 and camps.members.get(:teal) == [1, 2, 3, 4, 5]
}

test "six pairs get six colors" {
  var camps = Camps()
  play(edit camps, 10, List.filled_by(12, i => i / 2 * 70))
  expect camps.members.size == 6
  camps.forget(1)
  expect camps.members.size == 5 and camps.color_of(2) is none
}
