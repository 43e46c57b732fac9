// Turns exact counts of tickets into the figures that people read.
import ./ball { ticket_count }
import ./cascade { ball_count }

pub fn expected_balls(tickets: Int) -> F64 { F64(tickets * ball_count) / F64(ticket_count) }

expect expected_balls(ticket_count / 4) == 125.0

pub fn exact_percent(tickets: Int) -> Text {
  one_percent = ticket_count / 100
  "{tickets / one_percent}.{(tickets % one_percent).zero_pad(11)}%"
}

pub fn column_words(column: Int) -> Text {
  if column == 0 { "middle" } else if column < 0 { "{-column} left" } else { "{column} right" }
}

// This has one decimal, or more if that would pass for exactly none, half or all when it isn't.
pub fn percent(part: Int, whole: Int) -> Text {
  value = 100.0 * F64(part) / F64(whole)
  var decimals = 1
  while decimals < 11 and is_misleading(value, decimals) { decimals += 1 }
  "{value.to_fixed(decimals)}%"
}

fn is_misleading(value: F64, decimals: Int) -> Bool {
  [0.0, 50.0, 100.0].any(mark => {
    value != mark and value.to_fixed(decimals) == mark.to_fixed(decimals)
  })
}

expect percent(1, 3) == "33.3%" and percent(1, 2) == "50.0%" and percent(0, 9) == "0.0%"
expect percent(49_996, 100_000) == "49.996%" and percent(1, 10_000) == "0.01%"
