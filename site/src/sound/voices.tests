fn peak(samples: [F32]) -> F32 { samples.map(it => it.abs()).max() else panic("no samples") }

test "each voice is a single stroke, which starts at once and fades to silence" {
  peaks = each(Voice.all).samples(48_000.0).chunks(960).map(chunk => peak(chunk))
  expect 0.3 < peaks[0] <= 1.0
  for i in 1..peaks.size { expect peaks[i] < peaks[i - 1] }
  expect peaks[peaks.size - 1] < 0.002
}

test "every metronome has a pitch of its own" {
  voice = each(Voice.all)
  pitches = List.filled_by(12, i => voice.pitch(Tick { number: i + 1, side: :left, at: 0 }).bits())
  expect Set.of(pitches).size == 12
}
