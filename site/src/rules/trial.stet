// A trial lets a table go from rest, and times how long it takes to agree.
import random
import ./arm { Arm }
import ./board { Motion }
import ./camps { Camps }
import ./holds { keeps_holds }
import ./layout { Layout }
import ./pieces { Number }
import ./rig { Rig }
import ./timing { have_stayed_close }

// A trial is timed in tenths of a second, and judged at each one.
pub const tenth_ms = 100
const tenths_to_stay = 50
const most_tenths = 1200

pub const last_start = 9999

// The number that fixes a trial's luck.
pub type Start = Int where 1 <= it <= last_start

pub const first_start: Start = 1

pub fn read_start(text: Str) -> Start? { Start.of(try text.trim().to_int()) }

// Each of the other starts goes with exactly one choice.
pub fn other_start(start: Start, choice: Int) -> Start {
  require 0 <= choice < last_start - 1
  claim result != start

  if choice + 1 < start { choice + 1 } else { choice + 2 }
}

// The rig as a trial begins. Nothing of how it was moving is left, and its names play no part.
pub fn released(take rig: Rig, start: Start) -> Rig {
  claim keeps_holds(old rig, result)
  claim every board in result.boards { board.motion == Motion {} }

  var rng = random.new(start)
  for number in Layout.of(rig).numbers() {
    if edit rig.metronome(number) is some(it) {
      it.arm = Arm()
      it.arm.restart(it.tempo, rng.float())
    }
  }

  for edit board in rig.boards { board = board.centered() }
  rig
}

// `sizes` are those of the camps, largest first.
pub type Outcome = in_step(tenths: Int) | not_in_step(sizes: List<Int>)

pub fn seconds(tenths: Int) -> Text { "{tenths / 10}.{tenths % 10} s" }

pub type Trial {
  pub readonly rig: Rig,
  pub readonly start: Start,
  pub readonly tenths: Int = 0,
  // For how many of the latest tenths all have had one color.
  streak: Int = 0,
  // Every metronome, camp by camp as they stood at the last tenth, and at first from left to right.
  seniority: List<Number>,
}

pub fn Trial.new(rig: Rig, start: Start) -> Trial {
  Trial { rig, start, seniority: Layout.of(rig).numbers() }
}

// Judges one more tenth, and returns the outcome once there is one.
pub fn Trial.judge(edit self, edit camps: Camps) -> Outcome? {
  claim @tenths == old @tenths + 1 and identical(camps.timing, old camps.timing)
  claim identical(@rig, old @rig) and @start == old @start

  // None is left out of "In step", and no trial gives up before 120 seconds, or goes on after.
  claim if result is some(:in_step(_)) {
    every one in @rig.metronomes {
      every other in @rig.metronomes {
        one.number == other.number or have_stayed_close(camps.timing, one.number, other.number)
      }
    }
  }

  claim if result is not some(:in_step(_)) { (result is none) == (@tenths < 1200) }

  // One that's close to two others, who aren't close to each other, could join either. The trial
  // settles that by its own order, so that no name or frame has a say in its result.
  camps.regroup(@seniority)
  groups = camps.members.values()
  @seniority.sort_by(number => groups.find_where(group => group.has(number)) else groups.size)

  @tenths += 1
  @streak = if share_one_color(@rig, camps) { @streak + 1 } else { 0 }
  if @streak > tenths_to_stay { return :in_step(@tenths - tenths_to_stay) }
  if @tenths < most_tenths { return none }
  :not_in_step(groups.map(group => group.size))
}

fn share_one_color(rig: Rig, camps: Camps) -> Bool {
  first = rig.metronomes.first() else return false
  color = camps.color_of(first.number) else return false
  rig.metronomes.all(it => camps.color_of(it.number) == color)
}
