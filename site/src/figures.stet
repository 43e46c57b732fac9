// Turns exact counts of tickets into the figures that people read.
import ./ball { ticket_count }
import ./drop { ball_count }

pub fn expected_balls(tickets: Int) -> F64 { F64(tickets * ball_count) / F64(ticket_count) }

expect expected_balls(ticket_count / 4) == 125.0

pub fn column_words(column: Int) -> Text {
  if column == 0 { "middle" } else if column < 0 { "{-column} left" } else { "{column} right" }
}
