# Pick the Quicker Line

Watch four palace clerks work until tea, then join the line that you expect to clear first. Your
ghosts join the others, and the afternoon plays out. The report shows how much you rely on head
count, scroll count and the line that moved last, and after eight afternoons it gives you a title.
Your picks are kept in your browser.

Run `stet run` to serve it. It's written in Stet, whose pages are experimental.

## Proved

- A line's wait is exactly its greetings plus its scrolls, and the race ends at that minute.
- Each clerk's preview has petitions of two sizes, whose times fit only one pair of rates. The
  choice doesn't open until they've all finished.
- Every other line takes at least six minutes longer than the best, and at least a fifth longer.
- Fewest heads, fewest scrolls and moved last are three different lines, with no ties.
- The report's sums charge each pick and each lost minute to exactly one kind of line. A kind that
  never misled you is never counted as overweighted.
- The diary records only the first choice of an afternoon.

Halls are drawn at random, and the rules about them hold because each is checked as it's dealt, and
drawn again if it fails.

## Only tested

- The dealer finds a hall, and each kind of line wins twice in a term of eight afternoons.
- A player with one habit is told of it, and one who does the sums never loses. Eight picks are a
  small sample, so guessing can earn a title too.
- All that the page draws and says, its clock, its saving, and play in two tabs.

## Stet's parts

The page uses the look, icons, tabs and dialog. It leaves extra/data_table, since the report is bars
and has no table, and shortcuts, toasts and tooltips, since it has only a few labeled buttons.
