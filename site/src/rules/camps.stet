// Sorts the metronomes that are keeping time into camps, and gives each camp a color.
import ./pieces { Number, most_metronomes }
import ./rig { Tick }
import ./timing { Timing, have_stayed_close, is_shadowed, is_still_ticking, ticks_of }

// A camp has at least two metronomes, so there are enough of these.
pub table Color | label: Str | paint: Literal {
  coral         | "Coral"    | "#ff7a66"
  teal          | "Teal"     | "#35d0ba"
  gold          | "Gold"     | "#ffcf4d"
  violet        | "Violet"   | "#b99aff"
  sky           | "Sky"      | "#62b5ff"
  lime          | "Lime"     | "#b4e05a"
}

// The paint of a metronome that's in no camp.
pub const plain_paint: Literal = "#d9cfba"

pub type Camps { pub readonly timing: Timing, pub readonly members: Map<Color, List<Number>> }
  // It isn't enough that two metronomes are each close to a third.
  claim every _, camp in @members { are_all_close(@timing, camp) }

pub fn Camps.new() -> Camps { Camps { timing: Timing(), members: Map() } }

pub fn Camps.color_of(self, number: Number) -> Color? {
  Color.all.first_where(color => @members.get(color)?.has(number) else false)
}

pub proof fn a_shared_color_is_earned(camps: Camps, one: Number, other: Number) {
  require one != other, camps.color_of(one) is not none
  require camps.color_of(one) == camps.color_of(other)
  claim have_stayed_close(camps.timing, one, other)
}

// The same, by all the ticks that were heard, whatever the page has kept of them.
pub proof fn a_shared_color_was_heard(camps: Camps, one: Number, other: Number) {
  require one != other, camps.color_of(one) is not none
  require camps.color_of(one) == camps.color_of(other)

  spec ticks = ticks_of(camps.timing.heard, one)
  claim is_shadowed(ticks, ticks_of(camps.timing.heard, other), camps.timing.now)
  claim is_still_ticking(ticks, camps.timing.now)
}

spec fn are_all_close(timing: Timing, group: [Number]) -> Bool {
  every one in group {
    every other in group { one == other or have_stayed_close(timing, one, other) }
  }
}

pub fn Camps.hear(edit self, ticks: [Tick], now: Int) {
  claim @timing.now == now
  claim @timing.heard == old @timing.heard + ticks

  @timing.hear(ticks, now)
  @members = regrouped(@timing, @members, seniors_first(@members))
}

pub fn Camps.forget(edit self, number: Number) {
  claim @timing.heard == old @timing.heard and @timing.now == old @timing.now
  claim @timing.track(number).is_empty()

  @timing.forget(number)
  @members = regrouped(@timing, @members, seniors_first(@members))
}

// Sorts the metronomes into camps again, taking them in this order.
pub fn Camps.regroup(edit self, order: [Number]) { @members = regrouped(@timing, @members, order) }

// The largest group chooses first, and keeps the color that most of its members already had. A new
// camp takes a color that nobody was wearing.
fn regrouped(
  timing: Timing,
  before: Map<Color, List<Number>>,
  order: [Number],
) -> Map<Color, List<Number>> {
  claim every _, camp in result { are_all_close(timing, camp) }

  var camps = Map<Color, List<Number>>()
  for group in groups(timing, order).sorted_by(it => -it.size) {
    if group.size < 2 { continue }
    free = Color.all.filter(it => not camps.has(it))
    color = free.min_by(it => (-wearers(before, it, group), before.has(it)))
    camps[color else panic("more camps than colors")] = group.sorted()
  }

  camps
}

fn wearers(camps: Map<Color, List<Number>>, color: Color, group: [Number]) -> Int {
  camps.get(color)?.count(number => group.has(number)) else 0
}

// Grouping the members of the largest camps first stops a passing stranger from breaking one up.
fn seniors_first(camps: Map<Color, List<Number>>) -> List<Number> {
  var order = camps.values().sorted_by(camp => -camp.size).flat_map(camp => camp)
  for number in 1..=most_metronomes {
    if not order.has(number) { order.push(number) }
  }

  order
}

// Each metronome joins the first group in which it keeps time with everyone.
fn groups(timing: Timing, order: [Number]) -> List<List<Number>> {
  claim every group in result { are_all_close(timing, group) }

  var found = List<List<Number>>()
  for number in order {
    if found.find_where(group => group.all(it => timing.keep_time(number, it))) is some(index) {
      found[index].push(number)
    } else {
      found.push([number])
    }
  }

  found
}
