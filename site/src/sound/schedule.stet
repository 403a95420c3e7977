// Ticks are found a frame at a time, just after they've happened. Playing them all the same short
// time late keeps the spaces between them exact. Times here are in seconds.

const usual_lead = 0.04
const least_lead = 0.005
const most_lead = 0.2

// `lag` is what to add to a time on the page's clock, to get one on the sound card's.
pub data Schedule { lag: F64 = 0.0 }

// When to play a tick that happened at `page_time`. No tick is dropped, however late it is.
pub fn Schedule.place(edit self, page_time: F64, audio_now: F64) -> F64 {
  lead = page_time + @lag - audio_now
  if not (least_lead <= lead <= most_lead) {
    @lag = audio_now + usual_lead - page_time
  } else if lead > 1.5 * usual_lead {
    // A slow frame leaves the sound behind the picture. This catches up too gently to hear.
    @lag -= 0.0005
  }

  page_time + @lag
}

test "ticks keep their spacing, whichever frame they're found in" {
  var schedule = Schedule {}
  expect schedule.place(100.0, 2.0).is_near(2.04, 1e-9)
  expect schedule.place(100.004, 2.0).is_near(2.044, 1e-9)
  expect schedule.place(100.5, 2.516).is_near(2.54, 1e-9)
}

test "a late tick is still played, and the sound then catches up with the picture" {
  var schedule = Schedule { lag: 0.04 }
  expect schedule.place(1.0, 1.1).is_near(1.14, 1e-9)
  for second in 2..200 { _ = schedule.place(F64(second), F64(second)) }
  expect schedule.place(200.0, 200.0).is_near(200.06, 0.001)
}
