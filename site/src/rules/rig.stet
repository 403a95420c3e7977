// All that stands on the table, and how it moves. In one step, each piece feels only the pieces
// that it touches, as they were a step before.
import ./arm { Arm, Side, Tempo, step_ms }
import ./board { Board, Load, Motion, knock_speed }
import ./pieces { Letter, Number, Place }

pub data Metronome { key number: Number, tempo: Tempo, place: Place = Place {}, arm: Arm = Arm() }

// The sound of one kick, at a time in milliseconds.
pub data Tick { number: Number, side: Side, at: Int }

pub data Rig { metronomes: List<Metronome> = [], boards: List<Board> = [] }

pub fn Rig.metronome(self, number: Number) -> edit Metronome? {
  @metronomes[try @metronomes.find_where(it => it.number == number)]
}

pub fn Rig.board(self, letter: Letter) -> edit Board? {
  @boards[try @boards.find_where(it => it.letter == letter)]
}

pub fn Rig.stepped(self) -> Rig {
  // Each arm takes exactly one step, so no kick is passed over, or left to be reported again.
  claim result.metronomes.size == @metronomes.size
  claim every i, it in @metronomes {
    felt = @motion_under(it.place).felt_acceleration()
    identical(result.metronomes[i], Metronome { ..it, arm: it.arm.stepped(it.tempo, felt) })
  }

  Rig {
    metronomes: @metronomes.map(metronome => @swung(metronome)),
    boards: @boards.map(board => board.stepped(@motion_under(board.place), @load_on(board))),
  }
}

// A knock on the table, which the next steps carry up each stack of boards.
pub fn Rig.knock(edit self) {
  // No arm, weight, place or hold changes, and each free board on the table is due one more knock.
  claim identical(@metronomes, old @metronomes) and @boards.size == old @boards.size
  claim every i, was in old @boards {
    board = @boards[i]
    is_reached = was.place.base is none and not was.is_held()
    board.letter == was.letter
      and board.place == was.place
      and board.is_clamped == was.is_clamped
      and identical(board.hand, was.hand)
      and if is_reached {
        identical(board.knock_due, was.knock_due + knock_speed)
      } else {
        identical(board, was)
      }
  }

  for edit board in @boards { board.knock() }
}

pub spec fn after(rig: Rig, steps: Int) -> Rig {
  if steps <= 0 { rig } else { after(rig, steps - 1).stepped() }
}

fn Rig.swung(self, metronome: Metronome) -> Metronome {
  felt = @motion_under(metronome.place).felt_acceleration()
  Metronome { ..metronome, arm: metronome.arm.stepped(metronome.tempo, felt) }
}

// The table, and a hand that's carrying a piece, are both steady.
fn Rig.motion_under(self, place: Place) -> Motion {
  index = @boards.find_where(board => place.support() == board.letter) else return Motion {}
  @boards[index].motion
}

fn Rig.load_on(self, board: Board) -> Load {
  total(@metronomes.map(it => it.load_on(board)), @boards.map(it => it.load_on(board)))
}

fn Metronome.load_on(self, below: Board) -> Load {
  if @place.support() != below.letter { return Load {} }
  Load { force: @arm.recoil, mass: 1.0, rank: @place.rank }
}

fn total(metronomes: [Load], boards: [Load]) -> Load {
  Load {
    force: force_of(metronomes) + force_of(boards),
    mass: metronomes.sum(load => load.mass) + boards.sum(load => load.mass),
  }
}

// A sum's rounding depends on its order. Going from left to right makes a table move in the same
// way however it was built.
fn force_of(loads: [Load]) -> F64 {
  loads.filter(load => load.mass > 0.0).sorted_by(load => load.rank).sum(load => load.force)
}

// The ticks of the step that has just been taken.
pub fn Rig.ticks(self, now: Int) -> List<Tick> {
  claim result.map(cause) == kicks_in(self, now)

  var ticks = List<Tick>()
  for metronome in @metronomes {
    if metronome.arm.escapement is :kicked(side) {
      ticks.push(Tick { number: metronome.number, side, at: now })
    }
  }

  ticks
}

pub spec data Kick { number: Number, side: Side, at: Int }

// The kick that a tick says it came from.
pub spec fn cause(tick: Tick) -> Kick { Kick { number: tick.number, side: tick.side, at: tick.at } }

// The kicks that the escapements gave in the last step.
pub spec fn kicks_in(rig: Rig, at: Int) -> [Kick] {
  rig.metronomes.flat_map(it => match it.arm.escapement {
    :kicked(side) => [Kick { number: it.number, side, at }]
    else => []
  })
}
