# Pick the Quicker Line

Watch four palace clerks work until tea, then join the line that you expect to clear first. Your
ghosts join the others, and the afternoon plays out. The report shows how much you rely on head
count, scroll count and the line that moved last, and after eight afternoons it gives you a title.
Your picks are kept in your browser.

Run `stet run` to serve it. It's written in Stet, whose pages are experimental.

## Proved

The proofs are about the rules, and stop where the page begins: no claim says what's drawn. They say
nothing about a call that panics or never ends.

**The hall**

- A line's wait is exactly its greetings plus its scrolls, and whoever joins it arrives at that
  minute. An earlier arrival gets a better place.
- Each clerk's preview has petitions of two sizes, whose times fit only one pair of rates.
- Every other line takes at least six minutes longer than the best, and at least a fifth longer.
- The lines labeled fewest heads, fewest scrolls and moved last really are that, with no ties. They
  are three different lines, and the fourth is the dark horse.
- Each of those four kinds wins twice in a term of eight afternoons.
- At tea, each line has three to seven people.

Halls are drawn at random. The preview, the margin, the labels and the winner are checked on every
deal, and a hall that fails is drawn again. What's proved is that the check lets no unfair hall
through and refuses no fair one. That the dealer ever finds one is only tested.

**The afternoon**

- The clock moves a minute at a time. The choice opens once every petition of the preview has
  finished, and not before, and nobody is half served at tea.
- A pick is final, and a diary takes only the first pick for an afternoon. That the page hands it the
  right afternoon and pick is only tested.
- Only a pick or Start over writes to the browser's storage, and Start over only runs after a yes.

**The report**

- A right pick loses no time, and a wrong one loses some. Each pick, win and lost minute is charged
  to exactly one kind of line.
- A kind's *excess* is how many more times you followed it than it won. After n afternoons, from
  eight on, a habit is named exactly when the largest excess is at least √(n/2), and it's a clear one
  from √n. The kinds that are named are those with that excess.
- With no habit, you're rated sharp exactly when at least three picks in four were right.
- Someone who always takes one kind of line, which wins at most half of the time, has that habit
  named as a clear one, and no other. Someone who never misses is rated sharp.
- A kind that never misled you is never named, and nor is one that misled you only once.

Eight picks are a small sample, so guessing can earn a habit's title too.

## Checked as it runs

A saved diary is checked as it's read. If it's malformed, or an entry's pick and lost minutes
disagree, the game starts a new diary, and the next save keeps the old text as `diary.unread`. Entries
aren't checked against the halls that were dealt, so a consistent edit by hand is believed.

## Only tested

- The dealer finds a hall, with a short preview and a last shuffle that stands out. No desk is the
  lucky one, and no afternoon of a term favors a kind of line.
- All that the page draws and says. Three whole terms are played from only what's on the screen, and
  every title, piece of advice and gauge of the report is read back.
- The longest line at tea is wholly in view with the player behind it, and each scroll count is
  on its robe, clear of its neighbors, in type of about 12 pixels or more. That's tried in Chromium
  on one hall, in six windows from 320 to 1920 pixels wide. Colors and motion aren't checked.
- The page's timer and its saving.
- Play in two tabs, including Start over in one during the other's race or result. A browser has no
  lock on its storage, so of two saves within a few milliseconds, one may be lost.

## Stet's parts

The page uses the look, icons, tabs and dialog. It leaves extra/data_table, since the report is bars
and has no table, and shortcuts, toasts and tooltips, since it has only a few labeled buttons.
