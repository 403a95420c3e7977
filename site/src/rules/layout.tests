import ./board { Board }
import ./fixtures { rig_of }

fn feet(rig: Rig) -> List<(F64, F64)> { Layout.of(rig).stands.map(it => (it.foot.x, it.foot.y)) }

test "pieces stand side by side, and roll with the board that's directly under them" {
  var rig = rig_of("[100 [110]]")
  expect feet(rig) == [(0.0, 0.0), (-167.0, -64.0), (61.0, -64.0), (61.0, -128.0)]
  rig.boards[0] = Board(:a, position: 0.1)
  expect feet(rig) == [(7.0, 0.0), (-160.0, -64.0), (61.0, -64.0), (61.0, -128.0)]
}

test "the frame holds every piece" {
  rig = rig_of(each("90", "[[[[[90]]]]]", "[[[[[]]]]]", "90 90 90 90 [] [90 90 90]"))
  layout = Layout.of(rig)
  for stand in layout.stands {
    expect stand.foot.x.abs() + stand.width / 2.0 < layout.frame.width / 2.0
    expect stand.foot.y - metronome_height > layout.frame.top
  }
}

// An arm's spark reaches 173 from its pivot, and a can is 62 from its board's end.
test "however a table is knocked, its arms stay in the frame and its boards on their cans" (
  waits: List<u8>,
) {
  set_time_limit(120s)
  var rig = rig_of(each("[60 [200] 60]", "[[[[![90]]]]]"))
  for steps in waits {
    rig.knock()
    for _ in 0..Int(steps) { rig = rig.stepped() }
    layout = Layout.of(rig)
    for it in rig.metronomes {
      foot = layout.stand(:metronome(it.number))?.foot else panic("it isn't drawn")
      expect (foot.x + 173.0 * (it.arm.angle * lean_scale).sin()).abs() < layout.frame.width / 2.0
    }

    for it in rig.boards {
      expect (rolled(rig, it.letter) - rolled(rig, it.place.base)).abs() / 2.0 < 62.0 - can_radius
    }
  }
}

test "a weight's height gives back its tempo" (tempo: Tempo) {
  expect tempo_at(weight_height(tempo)) == tempo
}
