// The stored data and its lookups. rules.stet has the rules that every change to it has to follow.
part invariants, lab_rules, minute_rules, rows, rules, ticket_rules, visit_rules

import error
import server/members { Members }
import server/saved_state { Tx }
import server/store
import ./access { assistant_role, instructor_role }
import ./fairness
import ./problem { Problem }
import ./ticket { Status, Ticket, TicketKey }

pub type Title = Text
  where not it.is_blank() and it.char_count() <= 100, "must have 1 to 100 characters"

// In seconds.
pub type WaitLimit = Int where 1 <= it <= 86_400

// One session of the lab.
pub data Lab {
  title: Title,
  opened_at: Moment,
  closed_at: Moment? = none,
  wait_limit: WaitLimit? = none,
  times_stretches: Bool = false,  // false if it was opened before tickets kept their longest one
}

pub data TicketIndexes { open: store.Index<(Text, Text)> }  // by lab and student

pub TicketIndexes is store.Indexes<TicketKey, Ticket> {
  fn add_keys(edit self, key: TicketKey, ticket: Ticket) {
    // This is unique, so nobody has two places in the queue.
    if ticket.status.is_open { @open.add_unique((key.0, key.1)) }
  }
}

// An assistant's visit to one student or a group.
pub data Visit {
  assistant: Text,
  started_at: Moment,
  // The one that it's for, then the rest that it began with in the usual order, and then those that
  // were added, in the order of adding.
  tickets: List<TicketKey>,
  minutes: Size? = none,  // its length, once it has finished
  is_out_of_turn: Bool = false,
  lead_rank: Size = 0,  // how many of the rest were ahead of the first in the usual order
}

pub fn Visit.is_under_way(self) -> Bool { @minutes is none }

// The ids of the lab and the visit.
pub type VisitKey = (Text, Text)

pub data VisitIndexes { under_way: store.Index<Text> }  // by assistant

pub VisitIndexes is store.Indexes<VisitKey, Visit> {
  fn add_keys(edit self, _key: VisitKey, visit: Visit) {
    if visit.is_under_way() { @under_way.add_unique(visit.assistant) }
  }
}

pub type State {
  pub labs: store.Table<Text, Lab> = store.Table(),
  pub open_lab: Text? = none,  // the id of the lab that's running
  pub tickets: store.Table<TicketKey, Ticket, store.InMemory, TicketIndexes> = store.Table(),
  pub visits: store.Table<VisitKey, Visit, store.InMemory, VisitIndexes> = store.Table(),
  // The lines of each lab's report, by lab and id. Each is the first problem that was filed there.
  pub topics: store.Table<(Text, Text), Frozen<Problem>> = store.Table(),
  // The names of those who may ask for help, as the instructor gave them. With none, anyone may.
  pub class_list: Frozen<List<Text>>? = none,
}

pub State is store.Tables

pub const database = saved_state.Database<State>.new()

// Returns the id of the lab that's running.
pub fn State.require_open_lab(self) -> Text {
  @open_lab else fail error.conflict("No lab is open.", code: "no_open_lab")
}

// Whether a member may make a ticket. A listed name stands for whoever would log in with it.
// `by_name` would miss one with an @, which it takes for an address that hasn't been confirmed.
pub fn State.may_ask(self, accounts: Members, member: Str) -> Bool {
  // The route and the rule share this function, so the rule alone wouldn't notice a slip in it.
  claim if result and @class_list is some(listed) {
    any name in listed.value { accounts.any_by_name(name)?.id == member }
  }

  names = @class_list else return true
  names.any(name => accounts.any_by_name(name)?.id == member)
}

// For an id that came from the stored data.
pub fn State.lab(self, id: Str) -> Lab { @labs.get(id) else panic("a lab is never removed") }

// For a key that came from a stored row.
pub fn State.ticket(self, key: TicketKey) -> Ticket {
  @tickets.get(key) else panic("a ticket is never removed")
}

// Returns the id of the oldest topic that matches, and adds one if none does. Taking the closest
// could part two identical errors, if a closer topic was added between them.
pub fn State.file_under_topic(edit self, edit tx: Tx, lab: Str, problem: Frozen<Problem>) -> Text {
  for row in @topics.all().under(lab) {
    if row.value().matches(problem) { return row.key().1 }
  }

  id = tx.new_id()
  @topics.insert((lab, id), problem)
  id
}
