# Pick the Quicker Line

This is a game for anyone who always picks the wrong checkout. You watch four palace clerks work,
and join the line that you expect to clear first. Over time, a report shows how much you rely on
head count, scroll count and the line that moved last. It's a web page, written in Stet, whose pages
are experimental.

## The game's words

- A **hall** is four clerks and their lines, and an **afternoon** is one round in one hall. You
  watch a **preview** until the clerks stop for **tea**, and then pick a line. In the **race**, your
  ghosts try the other three.
- A **ledger** is the strip beside a clerk's name. For each petition that was heard before tea, it
  has a block for the greeting, a block for each scroll, and the minutes that they took. A **trail**
  is the same strip under a line, for the race. The **key** under the hall gives the two colors.
- A line's **kind** is what makes it tempting, and the code calls a kind a **lure**. Each hall has
  one line with the fewest heads, one with the fewest scrolls and one that moved last before tea.
  The fourth kind is the **dark horse**, which has none of those in its favor.
- A kind **misleads** you when you take it and it loses. Its **excess** is how many more times you
  took it than it won.
- A **term** is eight afternoons, and earns a title. In the report, each kind has a **gauge**, which
  sets how often you took it beside how often it won.
- Your **diary** is kept in your browser. It has your picks, and the **seed** that deals your halls.

## Playing

Run `stet run`, and open the address that it prints. Each new diary has a random seed, so to follow
this example, enter this in the browser's console. It replaces any diary that you have there.

```js
localStorage.diary = '{"seed":1,"entries":[]}'; location.reload()
```

Press Start watching. By tea, Osric's ledger shows that three scrolls took him 9 minutes, and five
took 11. Two more scrolls cost two more minutes, so he reads a scroll in 1 minute, which leaves 6
for a greeting. Six people are waiting for him with 23 scrolls, so his line will take 6 × 6 + 23 × 1
= 59 minutes. The other ledgers work the same way.

| Clerk | From the ledger | Greeting | Scroll | Heads | Scrolls | Wait | Kind |
|-|-|-|-|-|-|-|-|
| Osric | 3 scrolls in 9 min, 5 in 11 | 6 min | 1 min | 6 | 23 | 59 min | Dark horse |
| Maud | 4 scrolls in 11 min, 3 in 9 | 3 min | 2 min | 7 | 8 | 37 min | Fewest scrolls |
| Tancred | 1 scroll in 3 min, 2 in 5 | 1 min | 2 min | 4 | 23 | 50 min | Fewest heads |
| Ysolde | 2 scrolls in 6 min, 3 in 8 | 2 min | 2 min | 7 | 24 | 62 min | Moved last |

Join Maud's line, and the result says "You picked the quickest line!" Tancred's looks shorter, but
there a ghost would beat you by 13 minutes. Next afternoon plays on. From the Report tab, you can
look back at an afternoon, practice against a kind of line, or start over.

## Rules that must always hold

The first three are SPEC.md's.

1. A line's wait is an exact sum of its clerk's greeting times and scroll times, with no hidden
   luck.
2. The preview shows enough finished petitions to reveal both of each clerk's rates.
3. The best line always wins by a clear margin.
4. A practice hall is as fair as a real one.
5. You're never told of a habit, in a title or a warning, unless that kind has misled you at least
   three times in the afternoons that are being judged.
6. If you always take one kind for eight afternoons or more, and it wins at most half of them,
   you're told clearly of that habit and of no other.
7. If you take one kind on a term's first five afternoons, the fifth result warns you of it, and of
   no other.
8. A term's title and warnings go by its own afternoons alone, and a warning never changes a title.
   The terms' figures add up to those of All afternoons.
9. A tab gives away nothing of a race that's running in it. Until the race ends, that afternoon
   counts nowhere in the tab's report or warnings.
10. Nothing that you do in a practice or a look back changes your diary, or the afternoon that's
    waiting for you.
11. When a save fails, you're told, and once there's room again your picks are saved.
12. A saved diary keeps its halls.
13. A repeated tap on Start over never erases your diary.
14. On a phone of 390 by 664 and up, with text at its usual size, you can see all four clerks work
    without scrolling.
15. The hall shows from its top when watching starts, after a reload, and however you get there from
    the report.

## The other rules

**Winners.** Each kind wins twice a term, so that a bad habit can't have a lucky term.

**Titles.** After n afternoons, from eight on, the kinds with the largest excess are named as habits
if it's at least √n ("may overweight"), and as clear ones from √(2n). With no habit, you're a Reader
of Clerks if three picks in four were right, and otherwise a Wanderer of the Hall. A gauge is red
only for a kind that the title on show names.

**Warnings.** After n afternoons of an unfinished term, "A habit may be forming" for each kind with
the largest excess, if that's at least √n and rule 5 allows it. Kinds that tie get a sentence each,
in the gauges' order. A warning is worked out afresh each time and isn't saved, so it can go away
again. A real afternoon's result counts its term up to and including that afternoon, whatever
another tab has played since. A term's eighth result, a practice and a look back have no warning.
The report has one wherever it says to play more afternoons, and counts the afternoons on show.

**The report.** It lists each term that has a pick, newest first and ten to a page, and shows one of
them or All afternoons. The Report tab and Read your report open on the latest finished term, or
else on Term 1. An unfinished term has no title. Back to the hall moves on from an afternoon that's
over, while the Hall tab shows its result again.

**Looking back.** A term's report lists its afternoons, and Look back shows one's result as it
ended. A saved afternoon whose winner or waits disagree with its hall still counts, but has no Look
back.

**Practice.** A gauge's Practice deals four fresh halls. Each kind wins one, in shuffled order, and
where the practiced kind doesn't win, it comes second, alone or tied. The fourth result gives your
right picks, your minutes lost and how often that kind misled you. A report with no afternoon has no
gauges, and so no Practice.

A practice or a look back is shown under the Hall tab, and the real afternoon waits for it, to the
minute. Back to the report returns to the term that you left, and the Report tab or a reload ends
either one too.

**Saving.** A pick is saved as its race begins, so Start over is offered even during a first race.
If storage is full or blocked, a real afternoon's race and result say that its pick couldn't be
saved. If Start over couldn't be, the hall says so until watching starts. Neither notice covers
anything. The tab plays on, and its next save that works keeps its unsaved picks too, even if the
storage was cleared meanwhile.

**Other tabs.** What another tab saves stands, and counts here at once, each afternoon in its own
term. That goes even for a race that's still running there.

- This tab drops any unsaved picks, follows that diary and goes on saving.
- An afternoon that was played or erased there can't be played here. A tab that missed the save
  moves on to the next afternoon when you join a line, and runs no race.
- A race or a result stays on show unless the diary was erased. If its pick has gone, Back to the
  hall leads to the diary's next afternoon.
- A look back at a pick that has gone ends, and the hall shows. A practice always goes on.
- If the term on show is erased, the report goes to Term 1.

**A lost diary.** A saved diary is checked as it's read. If it's malformed, or any entry's pick and
lost minutes disagree, a new diary begins, and the next save keeps the old text as `diary.unread`. A
page that opens on such a diary says so, until watching starts or another tab saves one that can be
read.

**Start over.** It asks first, and Erase opens well to one side of it. For its first 1.2 seconds,
Erase is also dimmed and takes no tap or click. The keyboard doesn't have to wait.

**What's in view.** Rule 14 covers the preview, tea and the race, in a practice too. It takes in the
clerks' ledgers, lines and Join buttons, and the heading above them with its buttons or
countdown. The key, the result and smaller windows may need scrolling. In the same windows, the
report opens with its title and Back to the hall in view. It never scrolls sideways on a phone.

**Colors and motion.** With forced colors, the blocks of a ledger, a trail, a result's sums and the
key keep their own two colors, and get a black edge. With reduced motion, nothing is animated in a
line's picture, a ledger, a trail or the clock.

## Known limits

- At tea, a slow second tap on the foot of Back to the hall can join the first line, for good.
- The report's gauges count each kind's wins, so they give away the kind of a term's eighth winner.
  A player who keeps count can know the fourth winner's kind in a practice too.
- Someone who only guesses is told of a habit 11% of the time after eight afternoons, and of a clear
  one 2% of the time. The chance peaks at 16% after nine, and is 11% after sixteen and about 5%
  after 400. They're warned at some point in about 20% of terms.
- A page that's been pinched larger can pan Erase under the finger, and then only its delay protects
  you.
- A browser that's killed can lose its last minute of picks, and of two tabs' saves within a few
  milliseconds, one may be lost.

## What's proved

Run `stet prove --thorough`. The proofs cover the game's rules for every input, but say nothing
about code that crashes or never ends. Nor do they cover the page. It's only tested that each button
takes the step that it names, that the rules are given the right diary, hall, pick, term, kind and
running race, and that the page draws their answer in the right words.

**The hall**

- A line's wait is exactly its greetings plus its scrolls, and whoever joins it arrives at that
  minute. Each petitioner ahead leaves when the same sum says. An earlier arrival gets a better
  place.
- Each clerk's preview has petitions of at least two sizes, whose times fit only one pair of rates.
- Every other line takes at least six minutes longer than the best, and at least a fifth longer.
- Each line really is of its kind, with no ties, and each kind wins twice in a term.
- At tea, each line has three to seven people, and none takes over twice as long as the best.
- All of that holds for a practice's four halls too, except that each kind wins one of them. At most
  one line is quicker than the practiced one.

Halls are drawn at random. The preview, the margin, the kinds and the winner are checked on every
deal, and a hall that fails, or has two clerks alike, is drawn again. What's proved is that the
check lets no unfair hall through and refuses no fair one. That the dealer ever finds one is only
tested.

**The afternoon**

- The clock moves a minute at a time. The choice opens once every petition of the preview has
  finished, and nobody is half served at tea.
- A line can be joined exactly at tea, and not during a replay. A pick is final, and a diary takes
  only the first pick for an afternoon.
- Only a pick or Start over writes to the browser's storage, and Start over only runs after a yes.
  What they write is only tested.
- No step of a practice or a look back changes the real afternoon. A pick in a practice is never
  saved, and no line can be joined in a look back.
- A saved afternoon has a result to look back at exactly when its kinds and waits agree with its
  hall.

**The report**

- Every saved afternoon counts, in order, except the one that rule 9 hides.
- Each term that has a pick is listed once, newest first, with just its own afternoons. The report
  opens on the latest finished term, or else on Term 1.
- The terms' afternoons, right picks, lost minutes and gauges add up to those of All afternoons.
- A right pick loses no time, and a wrong one loses some, which goes to the kind that you took. The
  four gauges add up to the totals. Counting each gauge's picks and wins, and your right picks, is
  only tested.
- Habits are named, Readers of Clerks are told from Wanderers, and kinds are warned of exactly as
  Titles and Warnings say above. If you never miss in eight afternoons or more, you're a Reader of
  Clerks.
- A result's warning counts the afternoons that Warnings says, and there's none before its race has
  ended. A report's warning never mixes terms, even for All afternoons.
- Rules 5 and 6 hold. So does rule 7, for a diary that has the winners that were dealt.

## What's only tested

Run `stet test --thorough --scripts`, which needs Chromium and takes about five minutes. For one
file, run `stet test site/src/saving.tests`. Every other rule above is only tested, including the
rest of saving, other tabs, and what the page draws and says. So are these:

- The dealer finds a hall, with a short preview and a last shuffle that stands out. No desk is the
  lucky one, and no afternoon of a term or a practice favors a kind.
- Three whole terms, and a practice of each kind, turn out as a player works out from the screen.
- The longest line is wholly in view, and its scroll counts and ledger times are large enough to
  read. A click or a tap anywhere on a line joins it, and terms, looking back and practice work from
  the keyboard.
- With 4,000 afternoons, the report opens within a second.
- A guesser's chances after eight afternoons are tested by trying every way to pick. The other
  chances were worked out once, and have no test.

Layout and pixels are tried in Chromium alone, in a few halls and in the windows that the tests
list. Touch, forced colors and blocked storage are emulated, and the petitioners' walk isn't
checked.

A module's tests are beside it in site/src, as dealer.tests is beside dealer.stet. A subject that
spans modules has a file named for it, such as two_tabs, lost_diary, erasing, looking_back, layout
or scrolling. The tests share their steps in playing.tests, their layout checks in measuring.tests
and their data in samples.tests. The scripts in test/ open the built page, for what needs real
pixels, motion or time.

## Stet's parts

The page uses the look, icons, tabs and dialog, and extra/data_table for the terms and their
afternoons. It leaves shortcuts and tooltips, since it has only labeled buttons. It leaves toasts,
since the notice of a lost diary has to go when watching starts, and the page can't take a toast
back. A toast would also cover a line, as would the storage library's own notice of a failed save.
