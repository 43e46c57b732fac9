// The pairs that the stall comes with, from the easiest to the hardest.
import ./bolts { Challenge }
import ./offer { Offer, inspect }
import ./panel { Pair }

pub data Puzzle { name: Text, clue: Text, offer: Offer }

// These are inspected while the page is built, so one that didn't pass would stop the build.
pub const puzzles: List<Puzzle> = [
  stock("Zigzag", Pair([1, 7], [7, 1]), "Every generous peg drops a ball on a stingy one. Unless…"),
  stock("Ripsaw", Pair([1, 3, 3, 8], [7, 1, 5, 5]), "The teeth are longer, so mind your aim."),
  stock(
    "Two-Step",
    Pair([1, 7, 6, 3], [6, 3, 1, 7]),
    "Taking turns won't do. Find another rhythm.",
  ),
  stock(
    "Misfits",
    Pair([1, 5, 5, 7], [5, 5, 4, 1, 7]),
    "Four pegs meet five, and mesh best off to one side.",
  ),
]

fn stock(name: Str, pair: Pair, clue: Str) -> Puzzle {
  offer = inspect(pair) catch _ { panic("{name} doesn't pass inspection") }
  Puzzle { name, clue, offer }
}

fn in_stock(pair: Pair) -> Puzzle? {
  claim if result is some(found) { found.offer.pair == pair }

  puzzles.first_where(puzzle => puzzle.offer.pair == pair)
}

pub fn is_home_made(pair: Pair) -> Bool { in_stock(pair) is none }

pub fn name_of(pair: Pair) -> Text { in_stock(pair)?.name else "Yours" }

// A home-made pair is inspected each time, since anyone can write a link or change what's saved.
pub fn puzzle_for(pair: Pair) -> Puzzle {
  claim if succeeds { result.offer.pair == pair }
  claim if fails refusal { refusal.is_true_of(pair, none) }

  clue = "This pair is home-made, and has passed inspection."
  in_stock(pair) else Puzzle { name: name_of(pair), clue, offer: inspect(pair) }
}

// A challenge is inspected each time too.
pub fn puzzle_for_challenge(challenge: Challenge) -> Puzzle {
  claim if succeeds {
    result.offer.pair == challenge.pair and result.offer.bolts == challenge.bolts
  }

  claim if fails refusal { refusal.is_true_of(challenge.pair, challenge.bolts) }

  clue = "The bolted rows won't move. Read the pegs, and win within three drops."
  Puzzle { name: "Challenge", clue, offer: inspect(challenge.pair, bolts: copy challenge.bolts) }
}
