// A trial lets a table go from rest, and times how long it takes to agree.

pub const last_start = 9999

// The number that fixes a trial's luck.
pub type Start = Int where 1 <= it <= last_start

pub const first_start: Start = 1

pub fn read_start(text: Str) -> Start? { Start.of(try text.trim().to_int()) }

// Each of the other starts goes with exactly one choice.
pub fn other_start(start: Start, choice: Int) -> Start {
  require 0 <= choice < last_start - 1
  claim result != start

  if choice + 1 < start { choice + 1 } else { choice + 2 }
}
