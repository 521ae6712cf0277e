// Four halls that are aimed at one kind of line, and how the player fares in them.
import ./dealer { deal_practice }
import ./diary { Entry }
import ./habits
import ./hall { Desk, Hall }
import ./lure { Lure }

pub const halls_per_practice = 4

// `picks` has the player's choice in each hall before the present one.
pub type Practice {
  pub readonly lure: Lure,
  pub readonly halls: List<Hall>,
  pub readonly picks: List<Desk>,
}
  claim @halls.size == halls_per_practice and @picks.size < halls_per_practice
  claim every method { @lure == old @lure and @halls == old @halls }

pub fn Practice.new(seed: u64, lure: Lure) -> Practice {
  claim result.lure == lure and result.halls == deal_practice(seed, lure) and result.round() == 0

  Practice { lure, halls: deal_practice(seed, lure), picks: [] }
}

// This counts from 0.
pub fn Practice.round(self) -> Size { @picks.size }

pub fn Practice.hall(self) -> read Hall { @halls[@round()] }

pub fn Practice.is_at_last_hall(self) -> Bool { @round() + 1 == halls_per_practice }

// Returns false if there's no other hall to go to.
pub fn Practice.move_on(edit self, chosen: Desk) -> Bool {
  claim result == (old @picks.size < 3)
  claim @picks == if result { old @picks + [chosen] } else { old @picks }

  if @is_at_last_hall() { return false }
  @picks.push(chosen)
  true
}

// `misled` counts the halls in which the practiced kind was taken and didn't win.
pub data Score { right: Int, minutes_lost: Int, misled: Int }

// Scores the halls so far, given the choice in the present one.
pub fn Practice.score(self, chosen: Desk) -> Score {
  desks = @picks + [chosen]
  entries = List.filled_by(desks.size, round => Entry(@halls[round], desks[round]))
  Score {
    right: habits.count_right(entries),
    minutes_lost: habits.minutes_lost(entries),
    misled: habits.count_misled(@lure, entries),
  }
}
