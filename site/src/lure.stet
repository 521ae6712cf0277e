import json { Json }

// What makes a line tempting. A hall has one line of each kind, so every choice follows exactly one
// lure, and the report never has to guess between two. The dark horse has none of the other three.
pub table Lure   | label: Str       | habit: Str {
  fewest_heads   | "Fewest heads"   | "Head count"
  fewest_scrolls | "Fewest scrolls" | "Scroll count"
  moved_last     | "Moved last"     | "Latest movement"
  dark_horse     | "Dark horse"     | "None of the three"
}

pub Lure is Json
