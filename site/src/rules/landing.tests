import ./fixtures { rig_of }
import ./notation

// Metronome 1 stands at -439, and metronome 2 at -273. Board B is at -45, and board C at 333.
fn after_carrying(piece: Piece, x: F64, lowered: F64) -> Text {
  var rig = rig_of("60 [70 [80]] []")
  landing = find(rig, piece, x, lowered) else panic("no landing")
  arrange.move(edit rig, piece, landing.spot)
  notation.write(rig)
}

test after_carrying {
  :metronome(1), -439.0, -150.0 => "60 [70 [80]] []"
  :metronome(1), -239.0, -50.0  => "[70 60 [80]] []"
  :metronome(1), -89.0, -250.0  => "[70 [60 80]] []"
  :metronome(1), 311.0, -90.0   => "[70 [80]] [60]"
  :metronome(1), 5000.0, -90.0  => "[70 [80]] [] 60"
  :board(:a), -106.0, -128.0    => "60 [70 [80]] []"
  :board(:a), 334.0, -70.0      => "60 [[70 [80]]]"
  :board(:b), -45.0, 60.0       => "60 [70] [80] []"
}
