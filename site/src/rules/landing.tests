import ./notation

fn after_carrying(piece: Piece, x: F64, y: F64) -> Text {
  var rig = notation.read("60 [70 [80]] []") else panic("not an arrangement")
  landing = find(rig, piece, Point { x, y }) else panic("no landing")
  arrange.move(edit rig, piece, landing.spot)
  notation.write(rig)
}

test after_carrying {
  :metronome(1), 0.0, -150.0   => "60 [70 [80]] []"
  :metronome(1), 200.0, -50.0  => "[70 60 [80]] []"
  :metronome(1), 350.0, -250.0 => "[70 [60 80]] []"
  :metronome(1), 750.0, -90.0  => "[70 [80]] [60]"
  :metronome(1), 5000.0, -90.0 => "[70 [80]] [] 60"
  :board(:a), 0.0, -128.0      => "60 [70 [80]] []"
  :board(:a), 440.0, -70.0     => "60 [[70 [80]]]"
  :board(:b), 0.0, 60.0        => "60 [70] [80] []"
}
