# Reviews

## 2027-01-08, at 5f4bba0

Tried the built page in Chromium, with its own mouse, touch and key events and its real Web Audio.

- Knock as the first thing done, by mouse, key and finger, and K with the focus on each kind of
  control. Sixty bursts of knocks on six of the widest and tallest tables, at 1280 and 390 pixels,
  left every piece in the picture and every board on its cans.
- Stop all after random knocks, clamps and rolls, on 2,500 random tables in a test of the rules.
  Nothing ticked.
- The proved rules. Through knocks on three experiments, 3,234 kicks gave 3,234 strokes, and every
  shared color was earned. Forty knocks and flicks below a clamped board changed nothing above it.
- Trials, Run again after knocks, a deletion and a reload, Back and Forward over a table built by
  hand, odd links and starts, and 1,300 random touches and keys with up to three fingers. No hold
  was left on, and nothing panicked.

### Bug: at 12 frames a second, a steady metronome is heard to stumble

**Input.** This is the ticket's case 4, at a frame rate that its case 5 and README.md both allow.
With frames at a steady 12 a second, open `?table=120 [121 122]`, press Start them, wait 20 seconds,
and knock five times, a second apart. Note the times at which Web Audio is told to start metronome
1's strokes.

**Right answer.** Every gap is within 10 ms of half a second, as case 4 says. Metronome 1 stands on
the table, so its kicks are even, and the page is there for hearing who keeps time.

**What it did.** In 45 seconds, one gap was 540 ms and another 536 ms, though no frame took over
84 ms. That's about as much as the 40 ms that parts one camp from another. It needs no knock, and it
comes more often with more metronomes.

To repeat it without a slow screen, use test/support/studio.js with `frameMs = 80` and
`longestRecording = 64000`. Open `?table=120 [159 162 160 158 161 160 159 162 160 161 158]`, press
Run trial, and play 60 seconds. Of 113 gaps between metronome 1's strokes, twelve were 530 to 541 ms,
about one every five seconds, and four were 489 ms. With `frameMs` at 16 or 48, all were within 10 ms.

### For the owner to decide

Each of these was seen. README.md names the first two.

1. **A knock just after Stop all starts nothing.** Press Start them, Stop all, and Knock 0.3 seconds
   later. No tick comes, though the ticket says that every knock is hard enough to start the five.
   At ¼×, the same happens 1.4 seconds later. After Stop all and a quick Pause, it happens however
   long you wait.
2. **A quick reload loses the last change.** Add two metronomes in quick succession and reload at
   once, and six of the seven come back.
3. **K does nothing after a voice is chosen,** until the focus leaves that menu. The same goes for
   the Stands on menu. In the Voice menu, M chooses Marimba and doesn't mute. The ticket only excuses
   the Start field.
4. **Knock and the Hold buttons ignore a near miss.** At 390 by 844, a fingertip that lands 3 or 6
   pixels outside Start them still presses it. As far outside Knock or Hold, it does nothing.
5. **A deleted notebook row can't be brought back.** One click deletes it, with no question, and
   Undo doesn't return it.

## 2027-01-08, at e005009

A second look at the same code, in Chromium, at what the review above left out. Its bug and its five
questions still stand.

- Gestures cut short. A held board was let go properly after the help opened over it, after an Undo
  moved it, after a right click, and on a release outside the picture. The Weight slider was cut
  short in eight ways, and one of them is the bug below.
- The notebook after Back from another page, with storage forbidden, with storage really full, and
  in two windows at once. Odd text in Start, Caps Lock, and a reload of a bare table.
- Sound. A touch that pulls an arm is enough to get it allowed. Twelve metronomes in each voice, at
  1× and 3×, peak at 0.79 of full scale. Three minutes of twelve at 3× kept an even beat.
- The physics, in a test of the rules. Alone on the table, every tempo from 60 to 200 ticks within
  0.4 of its mark. Starts 1 to 300 of Falling into step all agree, the slowest at 34.1 seconds.
- Six screens from 320 to 1366 pixels wide, with a full notebook. None scrolls sideways.

### Bug: after an interrupted touch on the Weight slider, Copy a link copies the wrong table

**Input.** On a touch screen at 390 by 844, open `?table=[120 130]`, and tap metronome 1's number.
Drag the Weight slider to 163, and have the touch interrupted before the finger lifts, as a phone's
own gesture or a call can do. I sent Chromium a `touchCancel` by `Input.dispatchTouchEvent`. Wait
five seconds, press Copy a link, and reload.

**Right answer.** The page keeps 163, so the address, the link and the reload should have
`[163 130]`, and Undo should be able to take it back. README.md says that the address is never half
a second behind, and that a reload can miss only the last 0.4 seconds. A weight that's dragged in the
picture and interrupted in the same way does all of that.

**What it did.** The picture showed 163, but the address stayed at `[120 130]`, and Undo stayed
disabled. The page said "A link to this table has been copied", and the link had `[120 130]`. The
reload lost the weight. Waiting doesn't help: after a whole trial, whose row read `163 130`, the
address still had 120. Closing the metronome's controls did bring it up to date.

### More on the stumble

It isn't only on slow screens. With `?table=120 [159 162 160 [158 161 160 159 162] 161 158 160]` at
60 frames a second, opening and closing the help five times made frames of up to 67 ms, and one of
metronome 1's gaps was 555 ms.

### For the owner to decide

Each of these was seen. README.md names only the last.

1. **One slide by the keyboard can use up all of Undo.** Open `?table=[60 120 130]`, remove
   metronome 3, and keep → down on metronome 1's Weight slider until it reads 170, which takes about
   four seconds. Each beat is a step, and Undo has only 100, so it stops at `[70 120]`. Metronome 3
   can't be brought back.
2. **On a phone, a weight in the picture begins with a jump.** The rebel's hint says to slide it "a
   little at a time". At 390 by 844, eight pixels of a drag change nothing, and the ninth takes it
   from 168 to 140. In The crowd, that pixel goes from 160 to 100.
3. **Scrolling can change a weight.** On a phone, an upward swipe that begins on the Weight slider's
   track scrolls the page, but also sets the weight to where it began, and interrupts a trial.
4. **A board that an arrow key holds is let go when the mouse flicks an arm,** though the key is
   still down. So you can't hold with one hand and flick with the other, as you can by touch.
5. **Two windows can lose a notebook row, without a word.** With the same trial begun in both at the
   same instant, five tries of eight kept only one row. Begun 50 to 250 ms apart, nine of nine kept
   both, so it would be hard to do by hand.
