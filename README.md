# Pick the Quicker Line

Watch four palace clerks work until tea, then join the line that you expect to clear first. Your
ghosts join the others, and the afternoon plays out. The report shows how much you rely on head
count, scroll count and the line that moved last, and each term of eight afternoons earns a title.
Before then, you're warned if a habit may be forming. From the report you can look back at an
afternoon, or practice against a habit. Your picks are kept in your browser.

Run `stet run` to serve it. It's written in Stet, whose pages are experimental.

## Rules

These must always hold:

- You're never told of a habit unless that kind of line has misled you at least three times.
- If you always take one kind of line for eight afternoons or more, and it wins at most half of
  them, you're told clearly of that habit and of no other.
- On a phone of 390 by 664 and up, with text at its usual size, you can see all four clerks work
  without scrolling.
- Nothing that you do in practice or looking back changes your diary, or the afternoon that's waiting
  for you.
- A term is judged on its own afternoons alone, and the terms' figures add up to those of All
  afternoons.
- A practice hall is as fair as a real one.
- A warning goes by its own term alone, and gives away nothing of a race that's running in its own
  tab.
- If you take one kind of line on a term's first five afternoons, the fifth result warns you of it,
  and of no other.
- A warning never changes a title.
- When a save fails, you're told, and once there's room again your picks are saved.
- A repeated tap on Start over never erases your diary.
- However you get from the report to the hall, it shows from its top.

**Habits.** These rules judge a term, or All afternoons, on its own afternoons. A kind's *excess* is
how many more times you followed it than it won. After n afternoons, from eight on, a habit is named
when the largest excess is at least √n ("may overweight"), and it's clear from √(2n). Old diaries
are judged the same way. Someone who only guesses is still told of a habit 11% of the time after
eight afternoons, and of a clear one 2% of the time. The chance is highest after nine, at 16%. It's
11% after sixteen, and about 5% after 400.

**Warnings.** After n afternoons of an unfinished term, you're told that "A habit may be forming" for
the kind with the largest excess, if that's at least √n and the kind has misled you three times in
those afternoons. Kinds that tie get a sentence each, in the gauges' order. It's worked out afresh
each time, so it can go away again. It isn't a title, turns no gauge red and isn't saved. Someone who
only guesses is warned at some point in about 20% of terms.

- A real afternoon's result has it once the race has ended, and counts the term up to and including
  that afternoon, even if another tab has since played on or finished the term. A term's eighth
  result has none, and neither has a practice or a look back.
- The report has it wherever it says to play more afternoons, and counts the afternoons on show.

**Terms.** Afternoons 1 to 8 are Term 1, and so on. The report lists each term that has a pick,
newest first and ten to a page, and shows one of them or All afternoons. The Report tab and Read
your report open on the latest finished term, or else on Term 1. An unfinished term has no title. A
gauge is red only for a kind that the title on show names. If another tab erases the term on show,
the report goes to Term 1.

**A running race.** Until its race ends in this tab, an afternoon doesn't count as played anywhere
in the report. Its pick is already in the diary, so Start over is still offered. Afternoons that
another tab plays meanwhile do count, each in its own term. A race is hidden only in its own tab.

**Looking back.** A term's report lists its afternoons, and Look back shows one's result as it ended.
A saved afternoon whose winner or waits disagree with its hall still counts, but has no Look back.

**Practice.** A gauge's Practice deals four fresh halls, by the rules of a real one. Each kind wins
one, in shuffled order, and where the practiced kind doesn't win, it comes second, alone or tied.
The fourth result gives your right picks, your minutes lost and how often that kind misled you,
which is how often you took it and lost. A report with no afternoon has no gauges, and so no
Practice.

**The real afternoon waits** through a practice or a look back, to the minute, unless another tab
plays or erases it. Back to the report returns to the term that you left, and the Report tab or a
reload ends either one too. Start over in another tab ends a look back and shows the hall, but a
practice goes on whatever other tabs do. Both are shown under the Hall tab.

**Winners.** Each kind of line wins twice a term, so that a bad habit can't have a lucky term. The
price is that a player who keeps count can know the eighth winner's kind, and the fourth's in a
practice.

**What's in view.** In a window of at least 390 by 664, the preview, tea and the race need no
scrolling to see the four clerks with their ledgers, lines and Join buttons, the announcement's
heading, and its buttons or countdown. That holds in practice too. The page goes back to its top when
watching starts, on coming back from the report and on a reload. The key, the result and smaller
windows may need scrolling. From 390 by 664 up, the report opens with its title and Back to the hall
in view. It never scrolls sideways on a phone.

**High contrast.** With forced colors, the blocks of a ledger, a trail, a sum and the key keep their
own two colors, and get a black edge.

**Start over.** Erase opens well to one side of it. A page that's been pinched larger can still pan
Erase under the finger, so for its first 1.2 seconds Erase is also dimmed, and takes no tap or click.
The keyboard doesn't have to wait.

**A failed save.** If storage is full or blocked, a real afternoon's race and result say that its pick
couldn't be saved. If Start over couldn't be, the hall says so until watching starts. Both are lines
of the announcement, so they cover nothing.

The tab plays on, and its next save that works keeps its unsaved picks too, even if the storage was
cleared meanwhile. But when another tab saves, the saved diary stands: this tab's unsaved picks go,
and it follows that diary and saves as any tab does. A race or a result stays on show unless the
diary was erased. If its pick has gone, Back to the hall leads to the diary's next afternoon. A look
back at a pick that has gone ends.

**A lost diary.** If the page opens on a saved diary that can't be read, it says so, and a new one
begins. The notice goes when watching starts, or when another tab saves a diary that can be read.

## Known limits

- At tea, a slow second tap on the foot of Back to the hall can join the first line, for good.
- The report's gauges count each kind's wins, so they give away the kind of a term's eighth winner.

## Proved

The proofs cover the game's rules, and not the page that uses them. So for every rule below, it's only
tested that:

- each button takes the step that it names, and no other;
- you get the hall that was dealt for your afternoon, and a practice against the kind that you chose;
- the rules are given the right diary, pick, term and running race;
- the page draws their answer, in the right words.

The proofs say nothing about code that crashes or never ends.

**The hall**

- A line's wait is exactly its greetings plus its scrolls, and whoever joins it arrives at that
  minute. Each petitioner ahead leaves when the same sum says. An earlier arrival gets a better place.
- Each clerk's preview has petitions of at least two sizes, whose times fit only one pair of rates.
- Every other line takes at least six minutes longer than the best, and at least a fifth longer.
- The lines labeled fewest heads, fewest scrolls and moved last really are that, with no ties. They
  are three different lines, and the fourth is the dark horse.
- Each of those four kinds wins twice in a term of eight afternoons.
- At tea, each line has three to seven people, and none takes over twice as long as the best.
- All of that holds for a practice's four halls too, except that each kind wins one of them. At most
  one line is quicker than the practiced one.

Halls are drawn at random. The preview, the margin, the labels and the winner are checked on every
deal, and a hall that fails, or has two clerks alike, is drawn again. What's proved is that the check
lets no unfair hall through and refuses no fair one. That the dealer ever finds one is only tested.

**The afternoon**

- The clock moves a minute at a time. The choice opens once every petition of the preview has
  finished, and not before, and nobody is half served at tea.
- A line can be joined exactly at tea, and not during a replay, so a pick is judged on the lines as
  they then stand.
- A pick is final, and a diary takes only the first pick for an afternoon.
- Only a pick or Start over writes to the browser's storage, and Start over only runs after a yes.
  What they write is only tested.

**Practice and looking back**

- No step of a practice or a look back changes the real afternoon, from beginning it to ending it.
- A pick in a practice is never saved, and no line can be joined in a look back.
- A saved afternoon has a result to look back at exactly when its kinds and waits agree with its
  hall. That Look back then shows that hall, with your line marked, is only tested.

**The report**

- Every saved afternoon counts, in order, except one whose race is still running in this tab.
- Each term that has a pick is listed once, newest first, with all of its own afternoons and no
  others. The report opens on the latest finished term, or else on Term 1.
- The terms' afternoons, right picks, lost minutes and each gauge's three figures add up to those of
  All afternoons.
- A right pick loses no time, and a wrong one loses some, which goes to the kind that you followed.
- The four gauges' picks, wins and lost minutes add up to the totals. Counting each gauge's picks and
  wins, and your right picks, is only tested.
- After n afternoons, from eight on, a habit is named exactly when the largest excess is at least √n,
  and it's a clear one from √(2n). The kinds that are named are those with that excess.
- From eight afternoons on, with no habit, you're a Reader of Clerks exactly when at least three picks
  in four were right. If you never miss, you are one.
- If you always take one kind of line for eight afternoons or more, and it wins at most half of them,
  that habit is named as a clear one, and no other is.
- A kind that has misled you fewer than three times is never named, in a title or a warning.

**Warnings**

- After n afternoons, fewer than eight, a kind is warned of exactly when its excess is the largest
  and at least √n, and it has misled you three times. Each comes once, in the gauges' order.
- A result's warning goes by its own term, up to and including that afternoon. There's none before
  the race has ended, after a term's eighth afternoon, in a practice or in a look back.
- A report's warning never mixes terms, even for All afternoons, and never counts a race that's still
  running in this tab. A report in another tab counts that afternoon at once.
- If you take one kind of line on a term's first five afternoons, and the diary has the winners that
  were dealt, the fifth result warns you of that kind and of no other.

## Checked as it runs

A saved diary is checked as it's read. If it's malformed, or an entry's pick and lost minutes
disagree, the game starts a new diary, and the next save keeps the old text as `diary.unread`. Entries
are checked against their halls only to offer Look back, so a consistent edit by hand still counts.

## Only tested

- The dealer finds a hall, with a short preview and a last shuffle that stands out. No desk is the
  lucky one, and no afternoon of a term favors a kind of line. The same goes for a practice.
- A practice's score, and that its halls are new each time.
- A guesser's chances after eight afternoons, by trying all 65,536 ways to pick. The later figures,
  and the chances of a warning, were worked out once and have no test.
- All that the page draws and says. Three whole terms are played from only what's on the screen, and
  so is a practice of each kind. Every title, piece of advice, warning, gauge and list of the report
  is read back.
- The report opens with its title and Back to the hall in view, and a double click on Read your
  report leaves it on show. That's tried with a touch screen, at seven widths from 390 to 1280 pixels.
  The two are in view with 4,000 afternoons too, at 390 by 664 and 1280 by 800.
- The report doesn't scroll sideways at four widths from 320 to 430 pixels, and terms, looking back
  and practice work from the keyboard. With 4,000 afternoons it opens within a second, which
  test/long_diary.mjs times.
- The longest line at tea is wholly in view with the player behind it, and each scroll count is
  on its robe, clear of its neighbors. Counts and ledger times are in type of about 12 pixels or more.
  That's tried in Chromium on one hall, in nine windows from 320 to 1920 pixels wide.
- All four clerks are in view in the preview, at tea and in the race. That's tried in 30 windows from
  390 by 664 up, most of them with a touch screen too, with the browser's text at its usual size.
  So is the return to the top after a scrolled result or report, in fewer windows. A practice is
  tried throughout at 390 by 664, and at tea in 28 windows with a touch screen.
- The hall shows from its top after each control of a scrolled report that leads there, and after a
  reload. That's tried at 375 by 553, and in part at 390 by 664.
- What can really be seen, from the pixels of the built page on a wide screen and a phone, in one
  hall, with ordinary colors and with forced ones, light and dark. That's test/on_screen.mjs, which
  `stet test --scripts` runs.
  - Each petition in a ledger or a trail is a greeting and its scrolls, in the key's colors. Those
    differ from each other and from their background.
  - Two seconds into tea, just those who are waiting can be seen, and each stands still where the
    race will find them. The walk itself isn't checked.
  - Ledgers are blank before watching starts, and at minutes 0 and 10 of the race each trail shows
    just the minutes that have passed.
- A second press on Start over erases nothing, by touch, mouse or keyboard. The room between it and
  Erase is measured at 14 widths from 240 to 3840 pixels, and test/second_tap.mjs tries Erase's first
  second.
- A click or a tap anywhere on a lane joins that line.
- The page's timer, its saving and the notice of a lost diary. A browser that's killed can lose its
  last minute of picks.
- Play in two tabs, including Start over in one during the other's race, result, report, look back
  or practice. A tab that missed another's pick moves on to the next afternoon when you join, and
  runs no race. A browser has no lock on its storage, so of two saves within a few milliseconds, one
  may be lost.
- Telling of a failed save, and saving after one. Two tabs pick, start over and reload at random while
  the storage fills and empties, and are compared with a model. The notice leaves all four clerks in
  view, and test/blocked_storage.mjs plays with no storage at all.

## Stet's parts

The page uses the look, icons, tabs and dialog, and extra/data_table for the terms and their
afternoons. It leaves shortcuts and tooltips, since it has only labeled buttons. It leaves toasts,
since the notice of a lost diary has to go when watching starts, and the page can't take a toast back.
A toast would also cover a line, as would the storage library's own notice of a failed save.
