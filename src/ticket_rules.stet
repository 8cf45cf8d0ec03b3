// The rules on tickets, on the topics that they're filed under, and on how many there may be.
// rules.stet says how each kind of rule is kept.
part of state

// ## Tickets

fn ticket_rules(before: State, after: State, edit tx: Tx) {
  are_in_open_lab = tx.keeps_rule(
    "a closed lab's tickets don't change",
    after.tickets.all_changes(before.tickets, ((lab, _, _), _, _) => before.open_lab == lab),
  )
  proved require are_in_open_lab

  are_as_asked = tx.keeps_rule(
    "only a ticket's status, minutes and stretches change",
    after.tickets.all_changes(before.tickets, (_, was, new) => stays_as_asked(was, new)),
  )
  proved require are_as_asked

  start_afresh = tx.keeps_rule(
    "a new ticket starts to wait now",
    after.tickets.all_changes(before.tickets, (_, was, new) => {
      was is not none or (new?.status == :waiting and new?.asked_at == tx.now and new?.minutes == 0)
    }),
  )
  proved require start_afresh

  move_by_steps = tx.keeps_rule(
    "a ticket's status moves one step at a time",
    after.tickets.all_changes(before.tickets, (_, was, new) => {
      was is none or (was is some(from) and new is some(to) and may_become(from.status, to.status))
    }),
  )
  proved require move_by_steps

  are_timed = tx.keeps_rule(
    "a ticket times each of its stretches",
    after.tickets.all_changes(before.tickets, (_, was, new) => is_timed(was, new, tx.now)),
  )
  proved require are_timed

  are_by_their_students = tx.keeps_rule(
    "only its student speaks for a ticket",
    after.tickets.all_changes(before.tickets, ((_, student, _), was, new) => {
      student == tx.user_id or is_step_of_visit(was?.status, new?.status)
    }),
  )
  proved require are_by_their_students
}

// This names the fields that may change, so a field that's added later is fixed too.
fn stays_as_asked(old_ticket: Ticket?, new_ticket: Ticket?) -> Bool {
  was = old_ticket else return true
  new_ticket is some(new)
    and new == Ticket {
      ..was,
      status: new.status,
      minutes: new.minutes,
      requeued_at: new.requeued_at,
      longest_ended_stretch: new.longest_ended_stretch,
    }
}

// A stretch begins just when a ticket joins the queue, and ends when it leaves. This checks
// `Ticket.move_to`, so it doesn't call it.
fn is_timed(old_ticket: Ticket?, new_ticket: Ticket?, now: Moment) -> Bool {
  new = new_ticket else return true
  was = old_ticket else return new.requeued_at is none and new.longest_ended_stretch == 0s
  rejoins = was.status is not :waiting and new.status is :waiting
  leaves = was.status is :waiting and new.status is not :waiting
  stretch = now - (was.requeued_at else was.asked_at)
  is_longest = leaves and stretch > was.longest_ended_stretch
  new.requeued_at == (if rejoins { some(now) } else { was.requeued_at })
    and new.longest_ended_stretch == if is_longest { stretch } else { was.longest_ended_stretch }
}

// Nothing follows `unstuck` or `withdrawn`, so an old waiting time can't be used again. This checks
// the routes, so it doesn't share `status_after` with them.
table may_become(was: Status, new: Status) -> Bool {
  :waiting      | :being_helped or :withdrawn        => true
  :being_helped | :visited                           => true
  :visited      | :waiting or :unstuck or :withdrawn => true
  _             | _                                  => was == new
}

// The changes to a ticket that an assistant makes. The rest are for its student.
fn is_step_of_visit(was: Status?, new: Status?) -> Bool {
  (was, new) is (some(:waiting), some(:being_helped)) | (some(:being_helped), some(:visited))
}

// ## Topics

fn topic_rules(before: State, after: State, edit tx: Tx) {
  are_fixed = tx.keeps_rule(
    "a line of the report keeps its problem",
    after.topics.all_old_rows(before.topics, _ => false),
  )
  proved require are_fixed

  fit_their_tickets = tx.keeps_rule(
    "a ticket is filed under a problem like its own",
    after.tickets.all_changes(before.tickets, ((lab, _, _), was, new) => {
      was is not none
        or (new is some(ticket) and after.is_topic_for(lab, ticket.topic, ticket.problem))
    }),
  )
  proved require fit_their_tickets
}

// A problem with no words left matches nothing, so it's filed under itself.
fn State.is_topic_for(self, lab: Str, id: Str, problem: Problem) -> Bool {
  @topics.get((lab, id)) is some(topic) and (topic.matches(problem) or topic.value == problem)
}

// ## Quotas

const most_tickets_per_student = 100
const most_tickets_per_lab = 5_000

// An honest request can break these, so they have a message for the caller.
fn quota_rules(after: State, edit tx: Tx) {
  lab = after.open_lab else return
  tx.guard_rule(
    "a student has at most 100 tickets in a lab",
    after.tickets.count_under((lab, tx.user_id)) <= most_tickets_per_student,
    message: "You have too many tickets in this lab.",
  )

  tx.guard_rule(
    "a lab has at most 5,000 tickets",
    after.tickets.count_under(lab) <= most_tickets_per_lab,
    message: "This lab has too many tickets.",
  )
}
