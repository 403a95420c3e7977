# Reviews

## 2027-01-08, at 5f4bba0

Tried the built page in Chromium, with its own mouse, touch and key events and its real Web Audio.

- Knock as the first thing done, by mouse, key and finger, and K with the focus on each kind of
  control. Sixty bursts of knocks on six of the widest and tallest tables, at 1280 and 390 pixels,
  left every piece in the picture and every board on its cans.
- Stop all after random knocks, clamps and rolls, on 2,500 random tables in a test of the rules.
  Nothing ticked.
- The proved rules. Through knocks on three experiments, 3,234 kicks gave 3,234 strokes, and every
  shared color was earned. Forty knocks and flicks below a clamped board changed nothing above it.
- Trials, Run again after knocks, a deletion and a reload, Back and Forward over a table built by
  hand, odd links and starts, and 1,300 random touches and keys with up to three fingers. No hold
  was left on, and nothing panicked.

### Bug: at 12 frames a second, a steady metronome is heard to stumble

**Input.** This is the ticket's case 4, at a frame rate that its case 5 and README.md both allow.
With frames at a steady 12 a second, open `?table=120 [121 122]`, press Start them, wait 20 seconds,
and knock five times, a second apart. Note the times at which Web Audio is told to start metronome
1's strokes.

**Right answer.** Every gap is within 10 ms of half a second, as case 4 says. Metronome 1 stands on
the table, so its kicks are even, and the page is there for hearing who keeps time.

**What it did.** In 45 seconds, one gap was 540 ms and another 536 ms, though no frame took over
84 ms. That's about as much as the 40 ms that parts one camp from another. It needs no knock, and it
comes more often with more metronomes.

To repeat it without a slow screen, use test/support/studio.js with `frameMs = 80` and
`longestRecording = 64000`. Open `?table=120 [159 162 160 158 161 160 159 162 160 161 158]`, press
Run trial, and play 60 seconds. Of 113 gaps between metronome 1's strokes, twelve were 530 to 541 ms,
about one every five seconds, and four were 489 ms. With `frameMs` at 16 or 48, all were within 10 ms.

### For the owner to decide

Each of these was seen. README.md names the first two.

1. **A knock just after Stop all starts nothing.** Press Start them, Stop all, and Knock 0.3 seconds
   later. No tick comes, though the ticket says that every knock is hard enough to start the five.
   At ¼×, the same happens 1.4 seconds later. After Stop all and a quick Pause, it happens however
   long you wait.
2. **A quick reload loses the last change.** Add two metronomes in quick succession and reload at
   once, and six of the seven come back.
3. **K does nothing after a voice is chosen,** until the focus leaves that menu. The same goes for
   the Stands on menu. In the Voice menu, M chooses Marimba and doesn't mute. The ticket only excuses
   the Start field.
4. **Knock and the Hold buttons ignore a near miss.** At 390 by 844, a fingertip that lands 3 or 6
   pixels outside Start them still presses it. As far outside Knock or Hold, it does nothing.
5. **A deleted notebook row can't be brought back.** One click deletes it, with no question, and
   Undo doesn't return it.
