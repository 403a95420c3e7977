// Ticks are found a frame at a time, just after they've happened. Playing them all the same short
// time late keeps the spaces between them exact. That time goes by the slowest recent frame, since
// a tick can fall at the very beginning of one. Times here are in seconds.

// A lead is how long there is to wait before a tick is played.
const usual_lead = 0.024
const least_lead = 0.005
const most_lead = 0.25

// For how long another frame is expected to be as slow as one that has been seen.
const memory = 10.0

// How far the lag is eased in a second of the table's. That's about the longest gap between an
// arm's kicks, however many others are ticking.
const easing = 0.005

// The lag at which a tick from `page_time` would only just have been in time.
data Need { page_time: F64, lag: F64 }

pub type Schedule {
  // What to add to a time on the page's clock, to get one on the sound card's.
  lag: F64 = 0.0,
  // Each recent need that no later one has matched, so the greatest comes first.
  needs: List<Need> = [],
  has_played: Bool = false,
}

pub fn Schedule.new() -> Schedule { Schedule {} }

// Gets ready for the ticks of a frame that began at `page_time`, whether or not it has any.
pub fn Schedule.keep_pace(edit self, page_time: F64, audio_now: F64, table_seconds: F64) {
  // Waking the sound card is slow, and its clock is late to start. Until a tick has been heard,
  // there's no beat to keep, and so no reason to remember that.
  if not @has_played { @begin_afresh(audio_now - page_time) }
  @allow_for(page_time, audio_now)
  most_change = easing * table_seconds
  @lag += (@needs[0].lag + usual_lead - @lag).clamp(-most_change, most_change)
}

// When to play a tick that happened at `page_time`. No tick is dropped, however late it is.
pub fn Schedule.place(edit self, page_time: F64, audio_now: F64) -> F64 {
  @allow_for(page_time, audio_now)
  @has_played = true
  page_time + @lag
}

fn Schedule.allow_for(edit self, page_time: F64, audio_now: F64) {
  need = audio_now - page_time
  if not (least_lead <= @lag - need <= most_lead) { @begin_afresh(need) }
  @needs.retain(it => it.lag > need and page_time - it.page_time <= memory)
  @needs.push(Need { page_time, lag: need })
}

// If anything is ticking, this is heard as a stumble.
fn Schedule.begin_afresh(edit self, need: F64) {
  @lag = need + usual_lead
  @needs.clear()
}
