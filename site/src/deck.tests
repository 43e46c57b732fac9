import json
import test_tabs { open_blank_tab, open_tab }
import ./attempts { Attempts }
import ./forecast { chance, verdict }
import ./helpers { challenge_of, numbered }
import ./offer { inspect }
import ./playing { challenges_listed, standing }
import ./shelf { is_home_made }

// This goes by README.md's rule for "New challenge", and works out each set-up by itself.
fn is_fit(challenge: Challenge) -> Bool {
  pair = challenge.pair
  var (bolted, bolted_b, count) = (0, 0, 0)
  for row, bolt in challenge.bolts {
    kind = bolt else continue
    bolted |= 1 << row
    bolted_b |= Int(kind) << row
    count += 1
  }

  _ = inspect(pair) catch _ { return false }
  var chances = List<Int>(), repeats_won = 0
  for aim in -2..=2 {
    for bits in 0..8192 {
      if bits & bolted == bolted_b { chances.push(chance(numbered(pair, bits, aim), :winning)) }
    }

    for bits in [0b0101010101010, 0b1010101010101] {
      repeats_won += Int(verdict(numbered(pair, (bits & ~bolted) | bolted_b, aim)) == :wins)
    }
  }

  is_home_made(pair)
    and count == 3
    and verdict(numbered(pair, bolted_b, 0)) == :loses
    and chances.any(tickets => tickets >= 6_000_000_000_000)
    and 20 * chances.count(tickets => tickets > 5_000_000_000_000) <= chances.size
    and repeats_won <= 1
}

expect is_fit(challenge_of("3715-327_xxxxxxxABxxxB"))
expect not is_fit(challenge_of(each("17-71_xxBxxxAxxxxxB", "18-71_xxxBxxAxxxxxB")))

test "the deck has 240 different challenges, and every one is fit to be dealt" {
  set_time_limit(120s)
  expect Set.of(deck).size == 240 and deck.size == 240
  expect deck.filter(challenge => not is_fit(challenge)) == []
}

test "fifty deals, with a reload halfway, are all different" with test_tabs {
  set_time_limit(180s)
  tab = open_tab("/")
  var dealt = Set<Challenge>()
  for deal in 0..50 {
    if deal == 25 { tab.reload() }
    tab.click("New challenge")
    challenge = challenge_of(tab.address().cut('=').1 else panic("there's no query"))
    expect deck.has(challenge) and standing(tab) == "3 drops left"
    dealt.add(challenge)
  }

  expect dealt.size == 50 and challenges_listed(tab)[0].starts_with("50 ")
}

test "the last challenge is dealt, and then the page says that there are no more" with test_tabs {
  var had = Attempts()
  for challenge in deck[1..] { had.keep_opened(challenge) }

  tab = open_blank_tab()
  tab.store(:local, "peg-boards.challenges", json.encode(had))
  tab.visit("/")
  for is_spent in [false, true] {
    tab.click("New challenge")
    expect tab.address().ends_with("?challenge={link.write_challenge(deck[0])}")
    expect tab.screen().contains("You've had every challenge") == is_spent
  }
}
