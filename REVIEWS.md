# Reviews

## 2027-01-09, at 597be8d

One small bug, in scrolling. No wrong wait, figure, title or warning was seen, and no pick was lost
without a notice.

### Bug: Start over leaves the hall scrolled down

- **Input.** At 390 by 664, with at least one afternoon played, press Report, scroll down to Start
  over, press it, and press Erase.
- **Right answer.** The hall shows from its top. README.md says that the page goes back to its top
  "on coming back from the report".
- **What it did.** The hall is left scrolled by 65 pixels with a touch screen, and 53 without. The
  masthead and both tabs are off the screen, and the top of Start watching is cut off. At 375 by 553
  it's 164 pixels, and Start watching, the only button that goes on, is wholly out of view. The Hall
  tab does the same: pressed with the report scrolled by 35 pixels, it leaves the hall at 35.

### For the owner to decide

Each of these was seen, and none breaks a written rule.

- **A second tab gives a race away.** From `{"seed":1,"entries":[]}`, take the fewest heads four
  times, open the report in a second tab, and join the dark horse in the first. Two seconds into the
  race, the second tab says 1 of 5 and 68 min, and its warning has gone. The tickets hide a race only
  "in this tab", but the must-hold about warnings doesn't say so.
- **A slow second tap on Back to the hall can pick a line for good.** At tea, the button's lowest
  8 pixels lie over the first lane. A double tap there is dropped, but a second tap about half a
  second after the first joins that line and is saved.
- **A short phone hides the fourth clerk.** At 375 by 553, that clerk's picture is wholly below the
  window. It fits at 375 by 667 and 360 by 640.
- **A failed save hides the fourth clerk too.** At 390 by 664, "Your changes couldn't be saved on
  this device" covers that line until it's dismissed. Later picks aren't saved either, and bring no
  new notice.
- **One damaged entry loses the whole diary.** With one bad entry among 100, the game starts a new
  diary. It says so and keeps the old text, but the page offers no way to get the other 99 back.
- **README.md's open question stands.** One or two slips bring no warning, though they reach √n.
  Its "about 19%" of guessers' terms works out at 19.6%, and its other chances agree with mine.

### What was tried

All of it was on the built page, in Chromium, with its timers sped up for most of it.

- The learner's 21 afternoons, with each wait worked out from the screen, and a whole practice.
- About 5,000 random steps in two tabs, with 273 picks, reloads, practices and looks back. After
  each, the saved diary and both tabs' results, totals, titles and warnings were checked against a
  separate model.
- The four lanes in 64 windows from 390 by 664 up, at tea and in the race, on each afternoon of a
  term, on afternoon 4,000 and in a practice.
- Double taps, the keyboard, the browser's Back after another tab's pick, full and blocked storage,
  four lost diaries in a row, and a diary of 60,000 afternoons.
- Four slips, planted in a copy, which together left all 138 claims proved: every afternoon gets the
  first hall, Look back always marks the first line, Practice aims at another kind, and a gauge's two
  counts are swapped. The tests weren't run on that copy.

## 2027-01-09, second review, at c1c4a33

The code is the same as above, and this review looked where that one didn't. It found two bugs, and
one of them loses picks. No wrong wait or figure was seen.

### Bug: after a failed save and another tab's pick, a tab stops saving

- **Input.** Start from `{"seed":1,"entries":[]}`, with the site's storage filled by another key.
  1. In tab A, join Tancred's line, and dismiss the notice that it couldn't be saved.
  2. Remove the other key, so that there's room again.
  3. Open tab B, join Maud's line on afternoon 1, and close the tab.
  4. In tab A, join the first line on afternoons 2 to 8, read the report, and reload.
- **Right answer.** The page opens on afternoon 9, as it does if step 3 is left out, or if the storage
  is never full. README.md says "Your picks are kept in your browser", and only the first pick was
  made while there was no room. If the others can't be kept, the player should be told.
- **What it did.** Tab A ran all seven races with no notice, and its report gave Wanderer of the Hall,
  2 of 8 and 113 min. None of the seven was saved, and the reload opened on afternoon 2.
- **The tab stops following others too.** If tab B also presses Start over and Erase in step 3, tab A
  keeps its result, and plays on to a title in the erased diary. None of that is saved either.

### Bug: in high contrast, the ledgers and their key are blank

- **Input.** With forced colors on, as in a Windows contrast theme, watch an afternoon until tea.
  This was seen with `forced-colors: active` emulated, both light and dark.
- **Right answer.** A ledger shows a block for each greeting and each scroll. README.md says that its
  "colors are those of the key, and the two differ", and the ticket in c92c1c2 says "that's how a
  player tells the two rates apart".
- **What it did.** No block is drawn, in a ledger or in the key. On seed 1's eighth afternoon,
  Perpetua's ledger is just "9 min" and "11 min". Nothing on the screen at tea says how many scrolls
  those were, so her rates can't be worked out from it.

### For the owner to decide

- **A slow second tap on Start over can erase the diary for good.** Erase can open over Start over.
  With eight afternoons and a touch screen of 1180 by 750, it covers about a third of that button.
  A second tap there after 450 ms is dropped, but one after 550 ms erases everything, with no undo.
  The same happens with a mouse at 1366 by 657. They didn't overlap on any phone that was tried.
- **A reload from a scrolled report hides the way on.** At 375 by 553, the hall opens scrolled by 164
  pixels, with Start watching out of view. At 390 by 664 it's 65. It looks like the bug above with
  Start over, so try both after a fix.
- **Larger text, or a phone on its side, hides clerks.** At 390 by 664, the fourth clerk's picture is
  cut off with the browser's text at 18 pixels, and all but gone at 20. At 844 by 390, only two clerks
  are in view. README.md names both gaps, but its rule says "On a phone, you can see all four".
- **The report does the counting for the eighth winner.** README.md says that a player who keeps count
  can know it. At tea on seed 1's eighth afternoon, the Report tab shows "It was quickest 1 of 7" for
  Latest movement alone, and that line then wins.

### What was tried

All of it was on the built page, in Chromium, with touch emulated and the timers mostly sped up. The
first bug was seen at the real speed too.

- Every minute of the preview and the race in 64 halls, against a separate model: speech bubbles,
  scrolls in hand, ledger times, stopwatches and the pictures' descriptions. The eight seeds included
  0, 2³¹ and 2³² − 1, and half had reduced motion. Each hall's labels and margin were right too.
- Diaries played in four earlier builds, from 4fd5fe2 on. All 28 looks back had the names, sums and
  places of the old result, and an old tab and a new one could play on in one diary.
- Storage that fills and is freed, is cleared or damaged by another tab, or is full when a lost diary
  has to be kept, and 15 odd saved texts.
- Enter held on Skip, the Erase dialog by keyboard and while another tab erases, and the pages of
  terms by keyboard and after an erase.
- Dark mode, forced dark, and a result at 320 pixels wide.
- Starting 800 practices, of which the slowest took 32 ms.
