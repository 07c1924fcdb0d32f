// Lemmas that tie labels to positions in the walk.
part of route

proof fn rank_splits(rows: [Row], label: Int) {
  require sorted.is_ascending(rows)
  claim every i in 0..rows.size {
    (i < sorted.count_below(rows, label)) == (rows[i].key < label)
  }

  if rows.size > 0 { rank_splits(rows[1..], label) }
}

proof fn rank_is(rows: [Row], label: Int, at: Int) {
  require sorted.is_ascending(rows) and 0 <= at <= rows.size
  require at == 0 or rows[at - 1].key < label
  require at == rows.size or label <= rows[at].key
  claim sorted.count_below(rows, label) == at
}

proof fn Route.ranks(self, label: Int) {
  spec rows = @stop_at.entries()
  claim every i in 0..rows.size { (i < @rank(label)) == (rows[i].key < label) }
  claim @rank(0) == 0 and @rank(labels.limit) == rows.size

  rank_splits(rows, label)
  rank_is(rows, labels.limit, rows.size)
}

proof fn ranks_of_rows_ascend(rows: [Row], low: Int, high: Int) {
  require low <= high

  spec below = sorted.count_below(rows, low)
  claim sorted.count_below(rows, high) == below + sorted.count_below(rows[below..], high)

  if rows.size > 0 { ranks_of_rows_ascend(rows[1..], low, high) }
}

proof fn Route.ranks_ascend(self, low: Int, high: Int) {
  require low <= high
  claim @rank(low) <= @rank(high)

  ranks_of_rows_ascend(@stop_at.entries(), low, high)
}

proof fn Route.rank_of_row(self, at: Int) {
  spec rows = @stop_at.entries()
  claim if 0 <= at < rows.size {
    @rank(rows[at].key) == at and @rank(rows[at].key + 1) == at + 1
  }

  @stop_at.is_ascending_when_valid()
  if 0 <= at < rows.size {
    rank_is(rows, rows[at].key, at)
    rank_is(rows, rows[at].key + 1, at + 1)
  }
}

proof fn Route.rows_in(self, span: Span) {
  spec rows = @stop_at.entries()
  claim @rank(span.low) <= @rank(span.high)
    and sorted.entries_below(sorted.entries_from(rows, span.low), span.high)
      == rows[@rank(span.low)..@rank(span.high)]

  ranks_of_rows_ascend(rows, span.low, span.high)
}

proof fn row_added(was: [Row], now: [Row], row: Row) {
  require sorted.is_ascending(was) and sorted.is_ascending(now) and row.key < labels.limit
  require now == sorted.with_entry(was, row)
  require sorted.count_below(was, row.key) == sorted.count_below(was, row.key + 1)

  spec at = sorted.count_below(was, row.key)
  claim now == was[..at] + [row] + was[at..]
  claim order_of(now) == spliced(order_of(was), at, [row.value])
  claim every label: Int {
    sorted.count_below(now, label)
      == sorted.count_below(was, label) + if row.key < label { 1 } else { 0 }
  } by {
    rank_splits(was, label)
    rank_is(now, label, sorted.count_below(was, label) + if row.key < label { 1 } else { 0 })
  }

  rank_splits(was, row.key + 1)
}

proof fn row_removed(was: [Row], now: [Row], at: Int) {
  require sorted.is_ascending(was) and sorted.is_ascending(now) and 0 <= at < was.size
  require now == sorted.without_key(was, was[at].key)
  claim now == was[..at] + was[at + 1..]
  claim order_of(now) == cut(order_of(was), at, at + 1)
  claim every label: Int {
    sorted.count_below(now, label)
      == sorted.count_below(was, label) - if at < sorted.count_below(was, label) { 1 } else { 0 }
  } by {
    rank_splits(was, label)
    rank_is(now, label, sorted.count_below(was, label) - if was[at].key < label { 1 } else { 0 })
  }

  rank_is(was, was[at].key, at)
}
