// The stored data, and the rules that every change to it has to follow.
part invariants, rows

import error
import server/members { Members }
import server/saved_state { Tx }
import server/store
import ./access { assistant_role, instructor_role }
import ./fairness
import ./problem { Problem }
import ./ticket { Status, Ticket, TicketKey }

pub type Title = Text
  where not it.is_blank() and it.char_count() <= 100, "must have 1 to 100 characters"

// In seconds.
pub type WaitLimit = Int where 1 <= it <= 86_400

// One session of the lab.
pub data Lab {
  title: Title,
  opened_at: Moment,
  closed_at: Moment? = none,
  wait_limit: WaitLimit? = none,
  times_stretches: Bool = false,  // false if it was opened before tickets kept their longest one
}

pub data TicketIndexes { open: store.Index<(Text, Text)> }  // by lab and student

pub TicketIndexes is store.Indexes<TicketKey, Ticket> {
  fn add_keys(edit self, key: TicketKey, ticket: Ticket) {
    // This is unique, so nobody has two places in the queue.
    if ticket.status.is_open { @open.add_unique((key.0, key.1)) }
  }
}

// An assistant's visit to one student or a group.
pub data Visit {
  assistant: Text,
  started_at: Moment,
  // The one that it's for, then the rest that it began with in the usual order, and then those that
  // were added, in the order of adding.
  tickets: List<TicketKey>,
  minutes: Size? = none,  // its length, once it has finished
  is_out_of_turn: Bool = false,
  lead_rank: Size = 0,  // how many of the rest were ahead of the first in the usual order
}

pub fn Visit.is_under_way(self) -> Bool { @minutes is none }

// The ids of the lab and the visit.
pub type VisitKey = (Text, Text)

pub data VisitIndexes { under_way: store.Index<Text> }  // by assistant

pub VisitIndexes is store.Indexes<VisitKey, Visit> {
  fn add_keys(edit self, _key: VisitKey, visit: Visit) {
    if visit.is_under_way() { @under_way.add_unique(visit.assistant) }
  }
}

pub type State {
  pub labs: store.Table<Text, Lab> = store.Table(),
  pub open_lab: Text? = none,  // the id of the lab that's running
  pub tickets: store.Table<TicketKey, Ticket, store.InMemory, TicketIndexes> = store.Table(),
  pub visits: store.Table<VisitKey, Visit, store.InMemory, VisitIndexes> = store.Table(),
  // The lines of each lab's report, by lab and id. Each is the first problem that was filed there.
  pub topics: store.Table<(Text, Text), Frozen<Problem>> = store.Table(),
  // The names of those who may ask for help, as the instructor gave them. With none, anyone may.
  pub class_list: Frozen<List<Text>>? = none,
}

pub State is store.Tables

pub const database = saved_state.Database<State>.new()

// Returns the id of the lab that's running.
pub fn State.require_open_lab(self) -> Text {
  @open_lab else fail error.conflict("No lab is open.", code: "no_open_lab")
}

// Whether a member may make a ticket. A listed name stands for whoever would log in with it.
// `by_name` would miss one with an @, which it takes for an address that hasn't been confirmed.
pub fn State.may_ask(self, accounts: Members, member: Str) -> Bool {
  // The route and the rule share this function, so the rule alone wouldn't notice a slip in it.
  claim if result and @class_list is some(listed) {
    any name in listed.value { accounts.any_by_name(name)?.id == member }
  }

  names = @class_list else return true
  names.any(name => accounts.any_by_name(name)?.id == member)
}

// For an id that came from the stored data.
pub fn State.lab(self, id: Str) -> Lab { @labs.get(id) else panic("a lab is never removed") }

// For a key that came from a stored row.
pub fn State.ticket(self, key: TicketKey) -> Ticket {
  @tickets.get(key) else panic("a ticket is never removed")
}

// Returns the id of the oldest topic that matches, and adds one if none does. Taking the closest
// could part two identical errors, if a closer topic was added between them.
pub fn State.file_under_topic(edit self, edit tx: Tx, lab: Str, problem: Frozen<Problem>) -> Text {
  for row in @topics.all().under(lab) {
    if row.value().matches(problem) { return row.key().1 }
  }

  id = tx.new_id()
  @topics.insert((lab, id), problem)
  id
}

// A problem with no words left matches nothing, so it's filed under itself.
fn State.is_topic_for(self, lab: Str, id: Str, problem: Problem) -> Bool {
  @topics.get((lab, id)) is some(topic) and (topic.matches(problem) or topic.value == problem)
}

const most_tickets_per_student = 100
const most_tickets_per_lab = 5_000

pub State is saved_state.Stored {
  keeps_members = true

  fn rules(before: State, after: State, edit tx: Tx) {
    // A new table won't compile until it's listed here.
    State { labs, open_lab, tickets, visits, topics, class_list } = after

    labs_are_unchanged =
      open_lab == before.open_lab and labs.all_changes(before.labs, (_, _, _) => false)
    tx.guard_rule(
      "only an instructor opens, changes or closes a lab",
      labs_are_unchanged or tx.role >= instructor_role,
    )

    tx.guard_rule(
      "only an instructor changes the class list",
      class_list == before.class_list or tx.role >= instructor_role,
    )

    stays_closed = open_lab == before.open_lab or not (open_lab is some(id) and before.labs.has(id))
    kept_stays_closed = tx.keeps_rule("a closed lab is never opened again", stays_closed)
    proved require kept_stays_closed

    shows_if_open = labs.all_changes(before.labs, (id, _, now) => {
      now is some(lab) and (lab.closed_at is none) == (open_lab == id)
    })

    shows_closing = open_lab == before.open_lab
      or not (before.open_lab is some(id) and labs.get(id)?.closed_at is none)
    kept_shows_if_open = tx.keeps_rule(
      "a lab is kept, and is open just until it has a closing time",
      shows_if_open and shows_closing,
    )
    proved require kept_shows_if_open

    in_open_lab = tickets.all_changes(before.tickets, ((lab, _, _), _, _) => before.open_lab == lab)
    kept_in_open_lab = tx.keeps_rule("a closed lab's tickets don't change", in_open_lab)
    proved require kept_in_open_lab

    as_asked = tickets.all_changes(before.tickets, (_, was, now) => stays_as_asked(was, now))
    kept_as_asked = tx.keeps_rule("only a ticket's status, minutes and stretches change", as_asked)
    proved require kept_as_asked

    starts_afresh = tickets.all_changes(before.tickets, (_, was, now) => {
      was is not none or (now?.status == :waiting and now?.asked_at == tx.now and now?.minutes == 0)
    })

    kept_starts_afresh = tx.keeps_rule("a new ticket starts to wait now", starts_afresh)
    proved require kept_starts_afresh

    in_class = tickets.all_changes(before.tickets, ((_, student, _), was, _) => {
      was is not none or before.may_ask(tx.members, student)
    })

    kept_in_class = tx.keeps_rule("nobody who's off the class list makes a ticket", in_class)
    proved require kept_in_class

    in_steps = tickets.all_changes(before.tickets, (_, was, now) => {
      was is none or (was is some(from) and now is some(to) and may_become(from.status, to.status))
    })

    kept_in_steps = tx.keeps_rule("a ticket's status moves one step at a time", in_steps)
    proved require kept_in_steps

    well_timed = tickets.all_changes(before.tickets, (_, was, now) => is_timed(was, now, tx.now))
    kept_well_timed = tx.keeps_rule("a ticket times each of its stretches", well_timed)
    proved require kept_well_timed

    topics_are_fixed = topics.all_old_rows(before.topics, _ => false)
    kept_topics_are_fixed =
      tx.keeps_rule("a line of the report keeps its problem", topics_are_fixed)
    proved require kept_topics_are_fixed

    well_filed = tickets.all_changes(before.tickets, ((lab, _, _), was, now) => {
      was is not none
        or (now is some(ticket) and after.is_topic_for(lab, ticket.topic, ticket.problem))
    })

    kept_well_filed = tx.keeps_rule("a ticket is filed under a problem like its own", well_filed)
    proved require kept_well_filed

    by_its_student = tickets.all_changes(before.tickets, ((_, student, _), was, now) => {
      student == tx.user_id or is_step_of_visit(was?.status, now?.status)
    })

    kept_by_its_student = tx.keeps_rule("only its student speaks for a ticket", by_its_student)
    proved require kept_by_its_student

    in_private = visits.all_new_values(
      before.visits,
      visit => visit.tickets,
      keys => {
        keys.size == 1 or keys.all(key => before.tickets.get(key)?.is_private == false)
      },
    )

    kept_in_private = tx.keeps_rule("a private student is never grouped", in_private)
    proved require kept_in_private

    were_waiting = visits.all_changes(before.visits, (_, was, now) => {
      visit = now else return true
      visit.tickets.all(
        key => was?.tickets.has(key) == true
          or (before.tickets.get(key)?.status == :waiting
            and tickets.get(key)?.status == :being_helped)
      )
    })

    kept_were_waiting = tx.keeps_rule("a visit takes its students out of the queue", were_waiting)
    proved require kept_were_waiting

    in_moderation = visits.all_changes(before.visits, ((lab, _), was, now) => {
      was is not none
        or now?.is_out_of_turn != true
        or (before.labs.get(lab)?.wait_limit is not none and not before.last_was_out_of_turn(lab))
    })

    kept_in_moderation = tx.keeps_rule(
      "a visit only goes out of turn under a limit, and never twice in a row",
      in_moderation,
    )
    proved require kept_in_moderation

    minutes_add_up = tickets.total_change(before.tickets, minutes_charged)
      == visits.total_change(before.visits, visit => visit.minutes else 0)
    kept_minutes_add_up =
      tx.keeps_rule("students are charged just what visits took", minutes_add_up)
    proved require kept_minutes_add_up

    in_course =
      visits.all_changes(before.visits, (_, was, now) => starts_grows_or_finishes(was, now))
    kept_in_course =
      tx.keeps_rule("a visit only changes by gaining a student, or by finishing once", in_course)
    proved require kept_in_course

    in_shares = visits.all_changes(before.visits, (_, _, now) => {
      visit = now else return true
      charges_shares(before, after, visit, visit.minutes else return true)
    })

    kept_in_shares = tx.keeps_rule("a visit charges each of its students their share", in_shares)
    proved require kept_in_shares

    by_own_visit = tickets.all_changes(before.tickets, (key, was, now) => {
      not is_charged_or_released(was, now) or is_in_finished_visit(before, after, key)
    })

    kept_by_own_visit = tx.keeps_rule("only its own visit charges a ticket", by_own_visit)
    proved require kept_by_own_visit

    guard_visits(before, after, edit tx)
    guard_quotas(after, edit tx)

    // These are proved and never run, since they would read whole tables.
    if not tx.skips_proof {
      proved require if before.is_balanced() { after.is_balanced() }
      proved require if before.has_no_double_visit() { after.has_no_double_visit() }
      proved require every key: VisitKey {
        if before.visits.row(key) is none and visits.row(key) is some(visit) {
          before.open_lab == key.0
            and visit.started_at == tx.now
            and fairness.is_next_visit(before, key.0, visit)
        }
      }
    }
  }
}

// This names the fields that may change, so a field that's added later is fixed too.
fn stays_as_asked(old_ticket: Ticket?, new_ticket: Ticket?) -> Bool {
  was = old_ticket else return true
  new_ticket is some(now)
    and now == Ticket {
      ..was,
      status: now.status,
      minutes: now.minutes,
      requeued_at: now.requeued_at,
      longest_ended_stretch: now.longest_ended_stretch,
    }
}

// A stretch begins just when a ticket joins the queue, and ends when it leaves. This checks
// `Ticket.move_to`, so it doesn't call it.
fn is_timed(old_ticket: Ticket?, new_ticket: Ticket?, time: Moment) -> Bool {
  now = new_ticket else return true
  was = old_ticket else return now.requeued_at is none and now.longest_ended_stretch == 0s
  rejoins = was.status is not :waiting and now.status is :waiting
  leaves = was.status is :waiting and now.status is not :waiting
  stretch = time - (was.requeued_at else was.asked_at)
  is_longest = leaves and stretch > was.longest_ended_stretch
  now.requeued_at == (if rejoins { some(time) } else { was.requeued_at })
    and now.longest_ended_stretch == if is_longest { stretch } else { was.longest_ended_stretch }
}

// Nothing follows `unstuck` or `withdrawn`, so an old waiting time can't be used again. This checks
// the routes, so it doesn't share `status_after` with them.
table may_become(was: Status, now: Status) -> Bool {
  :waiting      | :being_helped or :withdrawn        => true
  :being_helped | :visited                           => true
  :visited      | :waiting or :unstuck or :withdrawn => true
  _             | _                                  => was == now
}

// The changes to a ticket that an assistant makes. The rest are for its student.
fn is_step_of_visit(was: Status?, now: Status?) -> Bool {
  (was, now) is (some(:waiting), some(:being_helped)) | (some(:being_helped), some(:visited))
}

// A proof about a total is much quicker if the rule and the route name the same function.
pub fn minutes_charged(ticket: Ticket) -> Int { ticket.minutes }

fn starts_grows_or_finishes(old_visit: Visit?, new_visit: Visit?) -> Bool {
  now = new_visit else return false
  was = old_visit else return now.is_under_way() and not now.tickets.is_empty()
  was.is_under_way() and (now == Visit { ..was, minutes: now.minutes } or gains_one(was, now))
}

// The newcomer is listed last, there's room for them, and nothing else changes.
fn gains_one(was: Visit, now: Visit) -> Bool {
  newcomer = now.tickets.last() else return false
  now.tickets.size <= 6
    and not was.tickets.has(newcomer)
    and now == Visit { ..was, tickets: was.tickets + [newcomer] }
}

fn charges_shares(before: State, after: State, visit: Visit, length: Size) -> Bool {
  claim result == every at, key in visit.tickets {
    is_charged(before, after, key, share_of(length, visit.tickets.size, visit.lead_rank, at))
  }

  for at, key in visit.tickets {
    share = share_of(length, visit.tickets.size, visit.lead_rank, at)
    if not is_charged(before, after, key, share) { return false }
  }

  true
}

// The odd minutes go by the usual order. This checks `minutes.divide`, so it doesn't call it.
pub fn share_of(length: Size, members: Size, lead_rank: Size, at: Size) -> Size {
  require at < members

  rank = if at == 0 { lead_rank } else if at <= lead_rank { at - 1 } else { at }
  length / members + if rank < length % members { 1 } else { 0 }
}

// Whether a ticket has been visited, and charged just this share.
pub fn is_charged(before: State, after: State, key: TicketKey, share: Size) -> Bool {
  was = before.tickets.get(key) else return false
  now = after.tickets.get(key) else return false
  was.status is :being_helped and now.status is :visited and now.minutes - was.minutes == share
}

fn is_charged_or_released(old_ticket: Ticket?, new_ticket: Ticket?) -> Bool {
  was = old_ticket else return false
  now = new_ticket else return false
  now.minutes != was.minutes or (was.status is :being_helped and now.status is not :being_helped)
}

// Whether this change finishes a visit that the ticket is in.
fn is_in_finished_visit(before: State, after: State, key: TicketKey) -> Bool {
  not after.visits.all_changes(before.visits, (_, _, now) => {
    not (now is some(visit) and not visit.is_under_way() and visit.tickets.has(key))
  })
}

fn guard_visits(before: State, after: State, edit tx: Tx) {
  tx.guard_rule(
    "only an assistant makes a visit",
    tx.role >= assistant_role or after.visits.all_changes(before.visits, (_, _, _) => false),
  )

  are_last = after.visits.all_changes(before.visits, (key, was, _) => {
    was is not none or after.visits.all().under(key.0).after(key).count() == 0
  })

  tx.guard_rule("a new visit has its lab's highest id", are_last)

  being_helped = after.tickets.total_change(
    before.tickets,
    ticket => if ticket.status is :being_helped { 1 } else { 0 },
  )
  in_visits = after.visits.total_change(before.visits, visit => if visit.is_under_way() {
    visit.tickets.size
  } else {
    0
  })

  tx.guard_rule("a student is being helped just while their visit lasts", being_helped == in_visits)
}

// An honest request can break these, so they have a message for the caller.
fn guard_quotas(after: State, edit tx: Tx) {
  lab = after.open_lab else return
  tx.guard_rule(
    "a student has at most 100 tickets in a lab",
    after.tickets.count_under((lab, tx.user_id)) <= most_tickets_per_student,
    message: "You have too many tickets in this lab.",
  )

  tx.guard_rule(
    "a lab has at most 5,000 tickets",
    after.tickets.count_under(lab) <= most_tickets_per_lab,
    message: "This lab has too many tickets.",
  )
}
