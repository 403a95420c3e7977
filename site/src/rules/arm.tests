// Runs an arm on firm ground, and returns the side of each kick.
fn kicks_in(edit arm: Arm, tempo: Tempo, seconds: Int) -> List<Side> {
  var sides = List<Side>()
  for _ in 0..seconds * 1000 / step_ms {
    arm = arm.stepped(tempo, 0.0)
    if arm.escapement is :kicked(side) { sides.push(side) }
  }

  sides
}

test "an arm on firm ground ticks at its marked tempo, left and right in turn" {
  tempo: Tempo = each(60, 97, 120, 200)
  var arm = Arm { angle: usual_swing }
  sides = kicks_in(edit arm, tempo, 300)
  expect sides.size == 5 * tempo
  for i, side in sides {
    expect side == (if i % 2 == 0 { Side.left } else { Side.right })
  }
}

test "an arm that's barely nudged comes to rest without a tick" {
  var arm = Arm { angle: 0.2 }
  expect kicks_in(edit arm, 120, 20).is_empty()
  expect arm.angle.abs() < 0.001
}

test "a weak swing and a wild one both settle to the usual width" {
  var arm = Arm { angle: each(0.3, widest_swing), speed: each(0.0, 9.0) }
  _ = kicks_in(edit arm, 120, 20)
  var widest = 0.0
  for _ in 0..500 {
    arm = arm.stepped(120, 0.0)
    widest = max(widest, arm.angle)
  }

  expect widest.is_near(usual_swing, 0.02)
}

test "an arm is silent while it's held, and swings when the finger lets go" {
  var arm = Arm {
    angle: -0.5,
    escapement: :cocked(:right),
    grip: Grip { toward: 0.6, ms_left: 2000 },
  }

  expect kicks_in(edit arm, 120, 2).is_empty()
  expect arm.angle.is_near(0.6, 0.001)
  expect kicks_in(edit arm, 120, 1) == [Side.left, Side.right]
}

test "an arm that falls to the left pushes its base to the right" {
  expect Arm { angle: 0.5 }.stepped(120, 0.0).recoil > 0.0
}

test "a flick puts an arm well out of step, whenever it comes" {
  var calm = Arm { angle: usual_swing }
  for _ in 0..each(0..20) * 25 { calm = calm.stepped(120, 0.0) }
  var flicked = copy calm
  flicked.flick(120)
  _ = kicks_in(edit calm, 120, 2)
  _ = kicks_in(edit flicked, 120, 2)
  expect flicked.is_swinging(120)
  expect (calm.phase(120) - flicked.phase(120)).cos() < 0.3
}

test "an arm that's stopped stays stopped" {
  var arm = Arm { speed: 4.0 }
  arm.stop()
  expect kicks_in(edit arm, 120, 5).is_empty() and not arm.is_swinging(120)
}
