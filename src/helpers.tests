// Input that several modules' tests share.
import random

// Pieces that between them trigger every rule about markers, notes and footers.
const scraps: List<Text> = [
  "club",
  "Club",
  " The",
  " in ",
  "Ibid.",
  "é",
  "1",
  "2",
  "3",
  "8",
  "1921",
  "l",
  "²",
  ".",
  ",",
  "\"",
  "'",
  "*",
  " ",
  "   ",
  "\n",
  "\n\n",
  "\n____\n",
  "\u{c}",
  "boat.1 ",
  "boat.2 ",
  "\n1 Ann",
  "\n2 Bob.",
  "\n\n1 Ann.",
  " 2 Cy.",
  "[^1]",
]

pub fn jumble(seed: u32) -> Text {
  var rng = random.new(seed)
  List.filled_by(rng.below(60), _ => scraps[rng.below(scraps.size)]).join("")
}
