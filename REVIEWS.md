# Reviews

## 2027-01-09, at 597be8d

One small bug, in scrolling. No wrong wait, figure, title or warning was seen, and no pick was lost
without a notice.

### Bug: Start over leaves the hall scrolled down

- **Input.** At 390 by 664, with at least one afternoon played, press Report, scroll down to Start
  over, press it, and press Erase.
- **Right answer.** The hall shows from its top. README.md says that the page goes back to its top
  "on coming back from the report".
- **What it did.** The hall is left scrolled by 65 pixels with a touch screen, and 53 without. The
  masthead and both tabs are off the screen, and the top of Start watching is cut off. At 375 by 553
  it's 164 pixels, and Start watching, the only button that goes on, is wholly out of view. The Hall
  tab does the same: pressed with the report scrolled by 35 pixels, it leaves the hall at 35.

### For the owner to decide

Each of these was seen, and none breaks a written rule.

- **A second tab gives a race away.** From `{"seed":1,"entries":[]}`, take the fewest heads four
  times, open the report in a second tab, and join the dark horse in the first. Two seconds into the
  race, the second tab says 1 of 5 and 68 min, and its warning has gone. The tickets hide a race only
  "in this tab", but the must-hold about warnings doesn't say so.
- **A slow second tap on Back to the hall can pick a line for good.** At tea, the button's lowest
  8 pixels lie over the first lane. A double tap there is dropped, but a second tap about half a
  second after the first joins that line and is saved.
- **A short phone hides the fourth clerk.** At 375 by 553, that clerk's picture is wholly below the
  window. It fits at 375 by 667 and 360 by 640.
- **A failed save hides the fourth clerk too.** At 390 by 664, "Your changes couldn't be saved on
  this device" covers that line until it's dismissed. Later picks aren't saved either, and bring no
  new notice.
- **One damaged entry loses the whole diary.** With one bad entry among 100, the game starts a new
  diary. It says so and keeps the old text, but the page offers no way to get the other 99 back.
- **README.md's open question stands.** One or two slips bring no warning, though they reach √n.
  Its "about 19%" of guessers' terms works out at 19.6%, and its other chances agree with mine.

### What was tried

All of it was on the built page, in Chromium, with its timers sped up for most of it.

- The learner's 21 afternoons, with each wait worked out from the screen, and a whole practice.
- About 5,000 random steps in two tabs, with 273 picks, reloads, practices and looks back. After
  each, the saved diary and both tabs' results, totals, titles and warnings were checked against a
  separate model.
- The four lanes in 64 windows from 390 by 664 up, at tea and in the race, on each afternoon of a
  term, on afternoon 4,000 and in a practice.
- Double taps, the keyboard, the browser's Back after another tab's pick, full and blocked storage,
  four lost diaries in a row, and a diary of 60,000 afternoons.
- Four slips, planted in a copy, which together left all 138 claims proved: every afternoon gets the
  first hall, Look back always marks the first line, Practice aims at another kind, and a gauge's two
  counts are swapped. The tests weren't run on that copy.
