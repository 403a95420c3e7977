// Judges whether two metronomes are keeping time, by their ticks alone.
import ./pieces { Number }
import ./rig { Tick }

pub const swings_to_agree = 8
pub const closeness_ms = 40

// A metronome that's silent for longer than this has stopped.
const longest_pause_ms = 1300

// This is more than the swings that are judged, so the oldest of those can still find its answer.
const ticks_remembered = 12

pub type Timing {
  // Each metronome's latest ticks, oldest first, since it last stopped.
  tracks: Map<Number, List<Tick>>,
  pub readonly now: Int,
  // Every tick so far. Only the proofs keep this.
  pub readonly heard: ProofOnly<List<Tick>>,
}
  // A track is the end of what was heard, with no tick added, moved, repeated or skipped.
  claim every number, track in @tracks { is_end_of(ticks_of(@heard, number), track) }
  // A metronome that has fallen silent has no ticks to be judged by.
  claim every _, track in @tracks { is_still_ticking(track, @now) }

pub spec fn ticks_of(heard: [Tick], number: Number) -> [Tick] {
  heard.filter(tick => tick.number == number)
}

spec fn is_end_of(ticks: [Tick], end: [Tick]) -> Bool {
  end.size <= ticks.size and ticks[ticks.size - end.size..] == end
}

pub spec fn is_still_ticking(ticks: [Tick], now: Int) -> Bool {
  ticks.last() is some(tick) and now - tick.at <= 1300
}

pub fn Timing.new() -> Timing {
  claim result.heard.is_empty()

  Timing { tracks: Map(), now: 0, heard: proof_only([]) }
}

pub fn Timing.track(self, number: Number) -> [Tick] { @tracks.get(number) else return [] }

pub fn Timing.hear(edit self, ticks: [Tick], now: Int) {
  // No tick is made up, or credited to the wrong metronome.
  claim every number, track in @tracks {
    every tick in track {
      (old self).track(number).has(tick) or (ticks.has(tick) and tick.number == number)
    }
  }

  claim @heard == old @heard + ticks

  @now = now
  for tick in ticks {
    invariant every number, track in @tracks { is_end_of(ticks_of(@heard, number), track) }
    invariant every number, track in @tracks {
      every kept in track {
        (old self).track(number).has(kept) or (ticks.has(kept) and kept.number == number)
      }
    }

    @heard = proof_only(@heard + [tick])
    edit track = @tracks.get_or_insert(tick.number, [])
    if has_stopped(track, tick.at) { track.clear() }
    if track.size == ticks_remembered { track.remove(0) }
    track.push(tick)
  }

  @tracks.retain((_, track) => not has_stopped(track, now))
}

pub fn Timing.forget(edit self, number: Number) { _ = @tracks.swap_remove(number) }

fn has_stopped(track: [Tick], now: Int) -> Bool {
  last = track.last() else return true
  now - last.at > longest_pause_ms
}

// The ticks a minute that a metronome is really making, over its last four swings.
pub fn Timing.tempo(self, number: Number) -> F64? {
  [.., first, _, _, _, last] = @track(number) else return none
  4.0 * 60_000.0 / F64(last.at - first.at)
}

pub fn Timing.keep_time(self, one: Number, other: Number) -> Bool {
  claim result == have_stayed_close(self, one, other)

  is_answered(@track(one), @track(other), @now) and is_answered(@track(other), @track(one), @now)
}

fn is_answered(track: [Tick], answers: [Tick], now: Int) -> Bool {
  if track.size <= swings_to_agree { return false }
  newest = track.size - 1
  track[newest - swings_to_agree..newest].all(tick => has_answer(tick, answers))
    and (has_answer(track[newest], answers) or now - track[newest].at < closeness_ms)
}

fn has_answer(tick: Tick, answers: [Tick]) -> Bool {
  answers.any(answer => answer.side == tick.side and (answer.at - tick.at).abs() <= closeness_ms)
}

// The rule for sharing a color. It spells out its own numbers, so that a slip in the constants
// above can't change it.
pub spec fn have_stayed_close(timing: Timing, one: Number, other: Number) -> Bool {
  is_shadowed(timing.track(one), timing.track(other), timing.now)
    and is_shadowed(timing.track(other), timing.track(one), timing.now)
}

// Each of the last nine ticks had one of the other's within 40 ms, toward the same side. Only the
// newest may still be waiting for it.
pub spec fn is_shadowed(ticks: [Tick], others: [Tick], now: Int) -> Bool {
  ticks.size >= 9 and every i in ticks.size - 9..ticks.size {
    (any other in others {
      other.side == ticks[i].side and -40 <= other.at - ticks[i].at <= 40
    }) or (i == ticks.size - 1 and now < ticks[i].at + 40)
  }
}
