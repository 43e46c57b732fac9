// Why orders that begin alike can share the work of their first rows.
part of search

spec fn begin_alike(one: Board, other: Board, rows: Int) -> Bool {
  require 0 <= rows <= row_count

  one.pair == other.pair and one.aim == other.aim and one.order[..rows] == other.order[..rows]
}

// Partway through a search, the best so far is one of these set-ups, and is as good as it's said to
// be.
spec fn Survey.can_reach_best(self, pair: Pair, bolts: Bolts?) -> Bool {
  is_set_up_of(@best, pair, bolts) and @best_chance <= tickets_into(@best, :winning)
}

proof fn lower_rows_change_no_spread(one: Board, other: Board, places: [Int]) {
  require is_spread(one, places) and begin_alike(one, other, places.size - 1)
  claim is_spread(other, places)

  rows = places.size - 1
  prove every rights in 0..=rows {
    tickets_to(one, rows, rights, tickets_for(rows))
      == tickets_to(other, rows, rights, tickets_for(rows))
  } by {
    lower_rows_change_no_count(one, other, rows, rights, tickets_for(rows))
  }
}

proof fn lower_rows_change_no_count(one: Board, other: Board, rows: Int, rights: Int, limit: Int) {
  require 0 <= rows <= row_count and begin_alike(one, other, rows)
  claim tickets_to(one, rows, rights, limit) == tickets_to(other, rows, rights, limit)

  if limit > 0 {
    lower_rows_change_no_count(one, other, rows, rights, limit - 1)
    lower_rows_change_no_place(one, other, rows, limit - 1)
  }
}

proof fn lower_rows_change_no_place(one: Board, other: Board, rows: Int, digits: Int) {
  require 0 <= rows <= row_count and begin_alike(one, other, rows)
  claim place_after(one, rows, digits) == place_after(other, rows, digits)

  if rows > 0 {
    lower_rows_change_no_place(one, other, rows - 1, digits / 10)
  }
}
