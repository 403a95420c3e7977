// What the tests of the rules share. Those of the page have ../helpers.tests too.
import ./notation
import ./rig { Rig, Tick }

// A table, written as it is in the address.
pub fn rig_of(arrangement: Str) -> Rig {
  notation.read(arrangement) else panic("not an arrangement")
}

// A tick's time since the trial began, its place from the left, and whether it's to the right.
pub type Heard = (Int, Int, Bool)

// A trial's ticks up to a time, without the metronomes' names. `row` has those from left to right.
pub fn heard_by_place(ticks: [Tick], row: [Int], until_ms: Int) -> List<Heard> {
  ticks
    .filter(it => it.at <= until_ms)
    .map(it => (it.at, row.find(it.number) else panic("no place"), it.side == :right))
    .sorted()
}
