// A panel is one row of pegs. Each peg posts its odds, and the same few repeat along the row like
// the teeth of a saw.
import json { Json }

pub const shortest_tooth = 2
pub const longest_tooth = 5

// How many balls in ten a peg sends to the right. No peg is certain.
pub type Odds = Int where 1 <= it <= 9

pub type Mood = stingy | fair | generous

pub table mood_of(odds: Odds) -> Mood {
  1..=4 => :stingy
  5     => :fair
  else  => :generous
}

pub type Tooth = List<Odds> where shortest_tooth <= it.size <= longest_tooth

pub data Panel { tooth: Tooth }
pub Panel is Json

// Column 0 is the middle of the board, and a tooth begins there.
pub fn Panel.odds_at(self, column: Int) -> Odds { @tooth[column.floor_mod(@tooth.size)] }

pub proof fn the_posted_tooth_repeats(panel: Panel, column: i32) {
  claim if 0 <= column < panel.tooth.size { panel.odds_at(column) == panel.tooth[column] }
  claim panel.odds_at(column + panel.tooth.size) == panel.odds_at(column)
}

// Which of a pair's two panels something is.
pub table Kind | letter: Str {
  a            | "A"
  b            | "B"
}

pub Kind is Json

pub fn Kind.other(self) -> Kind {
  if self == :a { :b } else { :a }
}

pub data Pair { a: Panel, b: Panel }
pub Pair is Json

pub fn Pair.new(take a: Tooth, take b: Tooth) -> Pair {
  Pair { a: Panel { tooth: a }, b: Panel { tooth: b } }
}

pub fn Pair.panel(self, kind: Kind) -> read Panel {
  if kind == :a { @a } else { @b }
}

// Writes both teeth, as in "17-71".
pub fn Pair.spelling(self) -> Text {
  Kind.all.map(kind => @panel(kind).tooth.map(odds => "{odds}").join("")).join("-")
}

test "a tooth repeats on both sides of the middle" {
  panel = Panel { tooth: [1, 5, 7] }
  expect [-4, -3, -2, -1, 0, 1, 2, 3].map(at => panel.odds_at(at)) == [7, 1, 5, 7, 1, 5, 7, 1]
}
