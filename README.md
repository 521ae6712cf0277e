# Pick the Quicker Line

Watch four palace clerks work until tea, then join the line that you expect to clear first. Your
ghosts join the others, and the afternoon plays out. The report shows how much you rely on head
count, scroll count and the line that moved last, and after eight afternoons it gives you a title.
Your picks are kept in your browser.

Run `stet run` to serve it. It's written in Stet, whose pages are experimental.

## Questions for the owner

- **Should a habit take more evidence?** Someone who picks at random is told of a habit about 42% of
  the time after eight afternoons, and of a clear one 11% of the time. Playing on doesn't cure it:
  after 400 it's about 18% and 5%. A higher bar would take longer to name a real habit.
- **Should winners be drawn independently?** Each kind of line wins twice in a term, so a player who
  keeps count knows the eighth winner's kind. Independent draws would hide it, but a bad habit could
  then have a lucky term.
- **Should a phone show all four clerks at once?** At 320 by 568 it shows two, and the player has to
  scroll, read the ledgers or watch again. Fitting four would mean a much smaller picture.
- **Should the player be told when a diary can't be read?** Today a new one starts without a word.
  The game never writes such a diary itself.

## Proved

The proofs are about the rules, and stop where the page begins: no claim says what's drawn. They say
nothing about a call that panics or never ends.

**The hall**

- A line's wait is exactly its greetings plus its scrolls, and whoever joins it arrives at that
  minute. Each petitioner ahead leaves when the same sum says. An earlier arrival gets a better place.
- Each clerk's preview has petitions of two sizes, whose times fit only one pair of rates.
- Every other line takes at least six minutes longer than the best, and at least a fifth longer.
- The lines labeled fewest heads, fewest scrolls and moved last really are that, with no ties. They
  are three different lines, and the fourth is the dark horse.
- Each of those four kinds wins twice in a term of eight afternoons.
- At tea, each line has three to seven people.

Halls are drawn at random. The preview, the margin, the labels and the winner are checked on every
deal, and a hall that fails, or has two clerks alike, is drawn again. What's proved is that the check
lets no unfair hall through and refuses no fair one. That the dealer ever finds one is only tested.

**The afternoon**

- The clock moves a minute at a time. The choice opens once every petition of the preview has
  finished, and not before, and nobody is half served at tea.
- A line can be joined exactly at tea, and not during a replay, so a pick is judged on the lines as
  they then stand.
- A pick is final, and a diary takes only the first pick for an afternoon. That the page hands it the
  right afternoon and pick is only tested.
- Only a pick or Start over writes to the browser's storage, and Start over only runs after a yes.
  What they write is only tested.

**The report**

- A right pick loses no time, and a wrong one loses some. Each pick, win and lost minute is charged
  to exactly one kind of line, and lost minutes go to the kind that you followed.
- A kind's *excess* is how many more times you followed it than it won. After n afternoons, from
  eight on, a habit is named exactly when the largest excess is at least √(n/2), and it's a clear one
  from √n. The kinds that are named are those with that excess.
- With no habit, you're rated sharp exactly when at least three picks in four were right.
- Someone who always takes one kind of line, which wins at most half of the time, has that habit
  named as a clear one, and no other. Someone who never misses is rated sharp.
- A kind that never misled you is never named, and nor is one that misled you only once.

## Checked as it runs

A saved diary is checked as it's read. If it's malformed, or an entry's pick and lost minutes
disagree, the game starts a new diary, and the next save keeps the old text as `diary.unread`. Entries
aren't checked against the halls that were dealt, so a consistent edit by hand is believed.

## Only tested

- The dealer finds a hall, with a short preview and a last shuffle that stands out. No desk is the
  lucky one, and no afternoon of a term favors a kind of line.
- All that the page draws and says. Three whole terms are played from only what's on the screen, and
  every title, piece of advice and gauge of the report is read back.
- The longest line at tea is wholly in view with the player behind it, and each scroll count is
  on its robe, clear of its neighbors, in type of about 12 pixels or more. That's tried in Chromium
  on one hall, in six windows from 320 to 1920 pixels wide. Colors and motion aren't checked.
- A click or a tap anywhere on a lane joins that line.
- The page's timer and its saving. A browser that's killed can lose its last minute of picks.
- Play in two tabs, including Start over in one during the other's race or result. A tab that missed
  another's pick moves on to the next afternoon when you join, and runs no race. A browser has no
  lock on its storage, so of two saves within a few milliseconds, one may be lost.

## Stet's parts

The page uses the look, icons, tabs and dialog. It leaves extra/data_table, since the report is bars
and has no table, and shortcuts, toasts and tooltips, since it has only a few labeled buttons.
