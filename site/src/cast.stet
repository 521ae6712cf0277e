// Names and clothes. They say nothing about anyone's speed, since they never see the hall's seed.
// A `cast_number` chooses one set of them. A real afternoon's is its own number.
import random
import ./hall { Desk, line_count }

const names: List<Text> = [
  "Osric", "Maud", "Tancred", "Ysolde", "Bertram", "Hawise", "Piers", "Sabeth",
  "Anselm", "Rohese", "Idris", "Wynn", "Crispin", "Leofa", "Jocelyn", "Nesta",
  "Dunstan", "Farah", "Gervase", "Una", "Emeric", "Zahra", "Kenelm", "Odile",
  "Lambert", "Thora", "Quentin", "Avice", "Hamon", "Perpetua", "Vasco", "Edith",
]

const robes: List<Literal> = [
  "#8c4a3c", "#4f6b8a", "#5f7a4a", "#7b5a8c", "#3f7473", "#96643a", "#8a4766",
]

const skins: List<Literal> = ["#f6d3b3", "#e8b88c", "#c98f62", "#a06a45", "#835236"]

pub type Hat = hood | feather | cone | straw | turban | bare

pub data Outfit { robe: Literal, skin: Literal, hat: Hat }

// The clerks have new names each afternoon, so that nobody expects yesterday's pace of them.
pub fn clerk_name(cast_number: Size, desk: Desk) -> Text {
  names[(cast_number * line_count + desk) % names.size]
}

// `person` counts the petitioners in a line, from the first to be heard.
pub fn outfit(cast_number: Size, desk: Desk, person: Size) -> Outfit {
  var rng = random.stream(cast_number * line_count + desk, person)
  Outfit {
    robe: robes[rng.below(robes.size)],
    skin: skins[rng.below(skins.size)],
    hat: Hat.all[rng.below(Hat.all.size)],
  }
}

pub fn clerk_skin(cast_number: Size, desk: Desk) -> Literal {
  skins[(cast_number + 3 * desk) % skins.size]
}
