// The titles that a term, or All afternoons, can earn.
import ./diary { Entry }
import ./habits
import ./lure { Lure }

table habit_title(lure: Lure) -> Str {
  :fewest_heads   => "Counter of Heads"
  :fewest_scrolls => "Weigher of Scrolls"
  :moved_last     => "Chaser of Motion"
  :dark_horse     => "Backer of Dark Horses"
}

pub table advice(lure: Lure) -> Str {
  :fewest_heads   => "A short line can hide a lot of reading."
  :fewest_scrolls => "Even one scroll costs a whole greeting."
  :moved_last     => "One step forward says little about the next."
  :dark_horse     => "The obvious line isn’t always a trap."
}

pub fn title_for(entries: [Entry]) -> Text? {
  match habits.verdict(entries) {
    :too_early => none
    :leaning(lures, _) => lures.map(one => "{habit_title(one)}").join(" and ")
    :sharp => "Reader of Clerks"
    :scattered => "Wanderer of the Hall"
  }
}
