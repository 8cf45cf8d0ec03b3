// Reads of a lab's rows. Each is proved to give just the rows that a plain filter of the whole
// table would, and other claims are written in terms of those filters.
part of state

pub type TicketRow = (TicketKey, Ticket)

pub spec fn State.rows_in(self, lab: Str) -> [TicketRow] {
  @tickets.entries().filter(row => row.0.0 == lab)
}

pub spec fn State.rows_of(self, lab: Str, student: Str) -> [TicketRow] {
  @tickets.entries().filter(row => row.0.0 == lab and row.0.1 == student)
}

// All the help that a student has had in a lab. It counts their earlier tickets too, so that asking
// again doesn't start them at 0.
pub spec fn State.help_had(self, lab: Str, student: Str) -> Int {
  @rows_of(lab, student).sum(row => row.1.minutes)
}

pub fn State.tickets_in(self, lab: Str) -> List<TicketRow> {
  claim identical(result, @rows_in(lab))

  rows = @tickets.all().under(lab).to_list()
  prove every row in rows {
    any saved in @tickets.entries() { identical(saved, row) }
  }

  prove rows.strictly_sorted((a, b) => a.0 < b.0)
  prove @tickets.entries().strictly_sorted((a, b) => a.0 < b.0)
  prove @rows_in(lab).strictly_sorted((a, b) => a.0 < b.0)
  prove every row in @rows_in(lab) { identical(@tickets.row(row.0), some(row.1)) }
  prove every row in @rows_in(lab) { rows.map(other => other.0).has(row.0) }
  prove every row in @rows_in(lab) {
    any other in rows { identical(other, row) }
  }

  prove every row in rows {
    any other in @rows_in(lab) { identical(other, row) }
  }

  proof same_members_sorted(rows, @rows_in(lab), (a, b) => a.0 < b.0)
  rows
}

// Returns a student's tickets in a lab, oldest first.
pub fn State.tickets_of(self, lab: Str, student: Str) -> List<TicketRow> {
  claim identical(result, @rows_of(lab, student))

  rows = @tickets.all().under((lab, student)).to_list()
  prove every row in rows {
    any saved in @tickets.entries() { identical(saved, row) }
  }

  prove rows.strictly_sorted((a, b) => a.0 < b.0)
  prove @tickets.entries().strictly_sorted((a, b) => a.0 < b.0)
  prove @rows_of(lab, student).strictly_sorted((a, b) => a.0 < b.0)
  prove every row in @rows_of(lab, student) { identical(@tickets.row(row.0), some(row.1)) }
  prove every row in @rows_of(lab, student) { rows.map(other => other.0).has(row.0) }
  prove every row in @rows_of(lab, student) {
    any other in rows { identical(other, row) }
  }

  prove every row in rows {
    any other in @rows_of(lab, student) { identical(other, row) }
  }

  proof same_members_sorted(rows, @rows_of(lab, student), (a, b) => a.0 < b.0)
  rows
}

pub fn State.visits_in(self, lab: Str) -> List<(VisitKey, Visit)> {
  claim identical(result, @visits.entries().filter(row => row.0.0 == lab))

  spec wanted = @visits.entries().filter(row => row.0.0 == lab)
  rows = @visits.all().under(lab).to_list()
  prove every row in rows {
    any saved in @visits.entries() { identical(saved, row) }
  }

  prove rows.strictly_sorted((a, b) => a.0 < b.0)
  prove @visits.entries().strictly_sorted((a, b) => a.0 < b.0)
  prove wanted.strictly_sorted((a, b) => a.0 < b.0)
  prove every row in wanted { identical(@visits.row(row.0), some(row.1)) }
  prove every row in wanted { rows.map(other => other.0).has(row.0) }
  prove every row in wanted {
    any other in rows { identical(other, row) }
  }

  prove every row in rows {
    any other in wanted { identical(other, row) }
  }

  proof same_members_sorted(rows, wanted, (a, b) => a.0 < b.0)
  rows
}
