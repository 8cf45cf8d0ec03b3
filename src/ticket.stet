// A student's request for help.
import ./problem { Problem }

// A seat, or the name of an exercise.
pub type Label = Text
  where not it.is_blank() and it.char_count() <= 60, "must have 1 to 60 characters"

pub type ErrorText = Text
  where not it.is_blank() and it.size <= 10_000, "must have 1 to 10,000 bytes"

pub table Status | is_open: Bool {
  waiting        | true
  being_helped   | true
  visited        | true  // until the student says whether they're unstuck
  withdrawn      | false
}

// The ids of the lab, the student and the ticket.
pub type TicketKey = (Text, Text, Text)

pub data Ticket {
  seat: Label,
  exercise: Label,
  error_text: ErrorText,
  problem: Problem,
  is_private: Bool,
  asked_at: Moment,
  status: Status = :waiting,
  minutes: Size = 0,  // its share of each visit that it has had
}
