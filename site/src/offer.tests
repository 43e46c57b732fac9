import ./board { spell }
import ./helpers { challenge_of, zigzag }
import ./insight { bounce_count, bounces_right }
import ./link

test "a pair that loses alone and wins together is offered, with its best stack" {
  best = inspect(zigzag).survey.best
  expect spell(best.order) == "BABABABABABAB" and best.aim == 0
  expect best_alone(zigzag, :a) == 2_381_355_375_112
}

test "a panel that wins alone is refused, and so is one that only ties" {
  expect inspect(Pair([6, 7], [7, 1])) fails Refusal.does_not_lose(:a)
  expect inspect(Pair([1, 7], [5, 5])) fails Refusal.does_not_lose(:b)
}

test "a panel that loses from the middle is refused if it wins from another aim" {
  pair = Pair([1, 9], [7, 1])
  expect verdict(Board.alone(pair, :a, 0)) == :loses
  expect inspect(pair) fails Refusal.does_not_lose(:a)
}

test "two losers that no order can rescue are refused" {
  expect inspect(Pair([1, 7], [1, 7])) fails Refusal.no_mixture_wins(2_381_355_375_112)
}

test "a pair whose best mixture only ties is refused, and one notch more is offered" {
  expect inspect(Pair([1, 5], [5, 1])) fails Refusal.no_mixture_wins(5_000_000_000_000)
  expect inspect(Pair([1, 6], [5, 1])).survey.winners == 70
}

fn inspect_challenge(text: Str) -> Offer {
  challenge = challenge_of(text)
  inspect(challenge.pair, bolts: challenge.bolts)
}

// These came from a separate program.
test "a challenge is offered with the figures of the set-ups that keep its bolts" {
  (text, winners, tried, best_chance) = each(
    ("17-71_xxBxxxAxxxxxB", 640, 5120, 8_900_760_507_184),
    ("1763-6317_xxxAAAAAAxxxx", 2, 640, 5_196_162_507_480),
    ("3715-327_xxxxxxxABxxxB", 114, 5120, 6_963_094_137_475),
  )
  found = inspect_challenge(text).survey
  expect (found.winners, found.tried, found.best_chance) == (winners, tried, best_chance)
}

test "a challenge is refused for its bolts, or for its pair" {
  expect inspect_challenge("1557-55417_BBBBBBxxxxxxx") fails Refusal.no_mixture_wins(
    4_898_355_800_842
  )
  expect inspect_challenge("99-71_xxBxxxAxxxxxB") fails Refusal.does_not_lose(:a)
}

// The brief and the explanation both say so, though inspection only asks which bin gets more.
test "every panel that loses alone also drifts left, from every aim" {
  set_time_limit(120s)
  var losers = 0
  for digits in 11..=99_999 {
    pair = link.parse("{digits}-11_A_0")?.pair else continue
    if not loses_alone(pair, :a) { continue }
    losers += 1
    for aim in -2..=2 {
      expect 2 * bounces_right(Board.alone(pair, :a, aim)) < bounce_count
    }
  }

  // This came from a separate program.
  expect losers == 15_866
}
