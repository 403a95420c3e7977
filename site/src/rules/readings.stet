// The figures that the page reports about a world.
import ./camps { Color }
import ./pieces { Number }
import ./rig { Metronome }
import ./world { World }

pub data Camp { key color: Color, members: List<Number>, tempo: F64 }

// The largest camp comes first.
pub fn camps(world: World) -> List<Camp> {
  var found = List<Camp>()
  for color, members in world.camps.members {
    tempos = members.filter_map(number => world.camps.timing.tempo(number))
    found.push(Camp { color, members, tempo: tempos.sum() / F64(tempos.size) })
  }

  found.sorted_by(camp => (-camp.members.size, Int(camp.color)))
}

// The metronomes that are ticking, but aren't in a camp.
pub fn loners(world: World) -> List<Number> {
  numbers = world.rig.metronomes.map(it => it.number).sorted()
  numbers.filter(
    it => world.camps.color_of(it) is none and not world.camps.timing.track(it).is_empty()
  )
}

pub fn headline(world: World) -> Text {
  total = world.rig.metronomes.size
  match camps(world) {
    [] if total == 0 => "No metronomes"
    [] if loners(world).is_empty() => "All quiet"
    [] => "Scattered"
    [only] if only.members.size == total => "All in step"
    [only] => "{only.members.size} of {total} in step"
    several => "{several.size} camps"
  }
}

// `ahead` is in radians of a swing there and back.
pub data Lead { key number: Number, ahead: F64 }

// How far each swinging arm is ahead of the first in the largest camp, or else of the first of all.
pub fn leads(world: World) -> List<Lead> {
  swinging = world.rig.metronomes.filter(it => it.arm.is_swinging(it.tempo))
  leader = camps(world).first()?.members.first()
  pacer = swinging.first_where(it => it.number == leader) else swinging.first() else return []
  swinging.map(it => Lead { number: it.number, ahead: phase(it) - phase(pacer) })
}

fn phase(metronome: Metronome) -> F64 { metronome.arm.phase(metronome.tempo) }
