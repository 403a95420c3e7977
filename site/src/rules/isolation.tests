import ./arm { Arm }
import ./fixtures { rig_of }

// Whether pushing one metronome's arm makes any difference to another's, two seconds later.
fn is_felt(arrangement: Str, pushed: Int, watched: Int) -> Bool {
  var calm = rig_of(arrangement)
  for edit metronome in calm.metronomes { metronome.arm = Arm(angle: 0.5) }
  var disturbed = copy calm
  disturbed.metronomes[pushed - 1].arm = Arm(angle: -0.8)
  for _ in 0..1000 {
    calm = calm.stepped()
    disturbed = disturbed.stepped()
  }

  calm.metronomes[watched - 1] != disturbed.metronomes[watched - 1]
}

test is_felt {
  "[120 121]", 1, 2        => true
  "[!120 121]", 1, 2       => false
  "[120] [121]", 1, 2      => false
  "[[120] [121]]", 1, 2    => true
  "[![120] [121]]", 1, 2   => false
  "[![120 121]]", 1, 2     => true
  "[120 [[121]]]", 1, 2    => true
  "[120 [[121]]]", 2, 1    => true
  "[120 [![121]]]", 1, 2   => false
  "[120 [![121]]]", 2, 1   => false
  "[120 121 [!122]]", 1, 2 => true
  "[120 121 [!122]]", 3, 2 => false
}

// The numbers of the metronomes to which a knock has made any difference, two seconds later.
fn knock_is_felt_by(arrangement: Str) -> List<Int> {
  var calm = rig_of(arrangement)
  for edit metronome in calm.metronomes { metronome.arm = Arm(angle: 0.5) }
  var knocked = copy calm
  knocked.knock()
  for _ in 0..1000 {
    calm = calm.stepped()
    knocked = knocked.stepped()
  }

  knocked.metronomes.filter(it => not calm.metronomes.has(it)).map(it => Int(it.number))
}

test knock_is_felt_by {
  "120 121"                => []
  "120 [121 122]"          => [2, 3]
  "[120 [121 [122]]]"      => [1, 2, 3]
  "[!120 [121 [122]]]"     => []
  "[120 [!121 [122]]]"     => [1]
  "[120 [121 [!122]]]"     => [1, 2]
  "[[![120]] [121]] [122]" => [2, 3]
}
