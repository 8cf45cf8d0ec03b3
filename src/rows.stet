// Reads of a lab's rows. Each is proved to give just the rows that a plain filter of the whole
// table would, and other claims are written in terms of those filters.
part of state

pub type TicketRow = (TicketKey, Ticket)

pub spec fn State.rows_in(self, lab: Str) -> [TicketRow] {
  @tickets.entries().filter(row => row.0.0 == lab)
}

pub spec fn State.rows_of(self, lab: Str, student: Str) -> [TicketRow] {
  @tickets.entries().filter(row => row.0.0 == lab and row.0.1 == student)
}

// All the help that a student has had in a lab. It counts their earlier tickets too, so that asking
// again doesn't start them at 0.
pub spec fn State.help_had(self, lab: Str, student: Str) -> Int {
  @rows_of(lab, student).sum(row => row.1.minutes)
}

pub fn State.tickets_in(self, lab: Str) -> List<TicketRow> {
  claim identical(result, @rows_in(lab))

  rows = @tickets.all().under(lab).to_list()
  prove every row in @tickets.entries() { row.0.0 != lab or rows.map(other => other.0).has(row.0) }
  proof walk_is_filter(rows, @tickets.entries(), row => row.0.0 == lab, (a, b) => a < b)
  rows
}

// Returns a student's tickets in a lab, oldest first.
pub fn State.tickets_of(self, lab: Str, student: Str) -> List<TicketRow> {
  claim identical(result, @rows_of(lab, student))

  rows = @tickets.all().under((lab, student)).to_list()
  prove every row in @tickets.entries() {
    row.0.0 != lab or row.0.1 != student or rows.map(other => other.0).has(row.0)
  }

  proof walk_is_filter(
    rows,
    @tickets.entries(),
    row => row.0.0 == lab and row.0.1 == student,
    (a, b) => a < b,
  )
  rows
}

pub fn State.visits_in(self, lab: Str) -> List<(VisitKey, Visit)> {
  claim identical(result, @visits.entries().filter(row => row.0.0 == lab))

  rows = @visits.all().under(lab).to_list()
  prove every row in @visits.entries() { row.0.0 != lab or rows.map(other => other.0).has(row.0) }
  proof walk_is_filter(rows, @visits.entries(), row => row.0.0 == lab, (a, b) => a < b)
  rows
}

// `State.rules` checks that the visit with the highest id is the last to have started.
pub spec fn State.is_last_visit(self, lab: Str, key: VisitKey) -> Bool {
  key.0 == lab and @visits.row(key) is not none and every other: VisitKey {
    if other.0 == lab and @visits.row(other) is not none { other <= key }
  }
}

pub fn State.last_was_out_of_turn(self, lab: Str) -> Bool {
  claim result == any key: VisitKey {
    @is_last_visit(lab, key) and @visits.row(key)?.is_out_of_turn == true
  }

  for row in @visits.all().under(lab).reversed() { return row.value().is_out_of_turn }
  false
}

// A walk that has the wanted rows of a table and no others, in the table's order, is a filter of
// it.
proof fn walk_is_filter<K: Exact, V: Exact>(
  walk: [(K, V)],
  table_rows: [(K, V)],
  is_wanted: fn((K, V)) -> Bool,
  precedes: fn(K, K) -> Bool,
) {
  require walk.strictly_sorted((a, b) => precedes(a.0, b.0))
  require table_rows.strictly_sorted((a, b) => precedes(a.0, b.0))
  require every row in walk {
    is_wanted(row) and any saved in table_rows { identical(saved, row) }
  }

  require every saved in table_rows {
    not is_wanted(saved) or any row in walk { identical(row.0, saved.0) }
  }

  claim identical(walk, table_rows.filter(is_wanted))

  spec wanted = table_rows.filter(is_wanted)
  prove wanted.strictly_sorted((a, b) => precedes(a.0, b.0))
  prove every saved in table_rows {
    every other in table_rows { not identical(saved.0, other.0) or identical(saved, other) }
  }

  same_members_sorted(walk, wanted, (a, b) => precedes(a.0, b.0))
}
