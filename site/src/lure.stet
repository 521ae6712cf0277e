import json { Json }

// What makes a line tempting. A hall has one line of each kind, so every choice follows exactly one
// lure, and the report never has to guess between two. The dark horse has none of the other three.
pub table Lure   | label: Str       | line: Str {
  fewest_heads   | "Fewest heads"   | "the line with the fewest heads"
  fewest_scrolls | "Fewest scrolls" | "the line with the fewest scrolls"
  moved_last     | "Moved last"     | "the line that moved last"
  dark_horse     | "Dark horse"     | "the line with nothing obvious in its favor"
}

pub Lure is Json
