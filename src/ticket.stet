// A student's request for help.
import ./problem { Problem }

// A seat, or the name of an exercise.
pub type Label = Text
  where not it.is_blank() and it.char_count() <= 60, "must have 1 to 60 characters"

pub type ErrorText = Text
  where not it.is_blank() and it.size <= 10_000, "must have 1 to 10,000 bytes"

pub table Status | is_open: Bool {
  waiting        | true
  being_helped   | true
  visited        | true  // until the student says whether they're unstuck
  unstuck        | false
  withdrawn      | false
}

// The ids of the lab, the student and the ticket.
pub type TicketKey = (Text, Text, Text)

// Choosing a group copies every waiting ticket, so the two large fields are shared.
pub data Ticket {
  seat: Label,
  exercise: Label,
  error_text: Frozen<ErrorText>,
  problem: Frozen<Problem>,
  topic: Text,  // the id of its line in the lab's report
  is_private: Bool,
  asked_at: Moment,
  status: Status = :waiting,
  minutes: Size = 0,            // its share of each visit that it has had
  requeued_at: Moment? = none,  // when its student last said that they're still stuck
  longest_ended_stretch: Duration = 0s,
}

// When its latest stretch began. A stretch is one unbroken time in the queue.
pub fn Ticket.queued_at(self) -> Moment { @requeued_at else @asked_at }

// If it's waiting, its present stretch counts up to `until`.
pub fn Ticket.longest_stretch(self, until: Moment) -> Duration {
  if @status is not :waiting { return @longest_ended_stretch }
  max(@longest_ended_stretch, until - @queued_at())
}

// Changes the status, which may end a stretch or begin one.
pub fn Ticket.move_to(edit self, status: Status, now: Moment) {
  @longest_ended_stretch = @longest_stretch(until: now)
  if status is :waiting { @requeued_at = now }
  @status = status
}

// What a student can say about their ticket.
pub type Answer = unstuck | still_stuck | leaving

// Returns none if they can't say that now. During a visit they can't say anything, since they have
// a share of its minutes to come.
table status_after(status: Status, answer: Answer) -> Status? {
  :visited             | :unstuck     => :unstuck
  :visited             | :still_stuck => :waiting
  :visited or :waiting | :leaving     => :withdrawn
  _                    | _            => none
}

// Returns false if the answer doesn't fit the ticket's status.
pub fn Ticket.take_answer(edit self, answer: Answer, now: Moment) -> Bool {
  claim if old @status is :visited and answer is :still_stuck { result and @status is :waiting }
  claim if result and answer is not :still_stuck { not @status.is_open }
  claim @asked_at == old @asked_at and @minutes == old @minutes

  status = status_after(@status, answer) else return false
  @move_to(status, now)
  true
}
