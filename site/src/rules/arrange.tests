import ./fixtures { rig_of }
import ./notation

test "a board takes its riders with it, and can't be put on one of them" {
  var rig = rig_of("[60 70] [80 [90]]")
  move(edit rig, :board(:b), Spot { base: :a, index: 1 })
  expect notation.write(rig) == "[60 [80 [90]] 70]"
  move(edit rig, :board(:a), Spot { base: each(Letter.a, Letter.c, Letter.e), index: 0 })
  expect notation.write(rig) == "[60 [80 [90]] 70]"
}

test "a metronome moves along its own board" {
  var rig = rig_of("[60 70 80]")
  move(edit rig, :metronome(1), Spot { base: :a, index: 1 })
  expect notation.write(rig) == "[70 60 80]"
}

test "removing a board sets its riders down in its place" {
  var rig = rig_of("[60 [80 [90]] 70]")
  remove(edit rig, :board(:b))
  expect notation.write(rig) == "[60 80 [90] 70]"
}

type Change = add_metronome(Letter?) | add_board(Letter?) | move(Piece, Spot) | remove(Piece)

test "no changes can lose a piece, or leave one in the air" (changes: List<Change>) {
  var rig = rig_of("[60 [70 [80]]] [90]")
  for change in changes {
    match change {
      :add_metronome(base) => _ = add_metronome(edit rig, base, 100)
      :add_board(base) => _ = add_board(edit rig, base)
      :move(piece, spot) => move(edit rig, piece, spot)
      :remove(piece) => remove(edit rig, piece)
    }

    // The notation only has the pieces that can be reached from the table.
    expect all_pieces(rig_of(notation.write(rig))).size == all_pieces(rig).size
  }
}
