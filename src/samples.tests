// The error texts and the ticket that several files of tests share.
import ./problem { Problem }
import ./ticket { Ticket }

pub const name_error = "NameError: name 'x' is not defined"
pub const index_error = "IndexError: list index out of range"
pub const zero_error = "ZeroDivisionError: division by zero"
pub const unused_warning = "a.c:4:7: warning: unused variable ‘n’ [-Wunused-variable]"

// Returns a ticket that has been waiting since the epoch, and is filed under topic "1".
pub fn new_ticket(error_text: Str = "KeyError", is_private: Bool = false) -> Ticket {
  Ticket {
    seat: "A1",
    exercise: "3",
    error_text: Frozen.of(error_text),
    problem: Frozen.of(Problem("3", error_text)),
    topic: "1",
    is_private,
    asked_at: Moment.epoch(),
  }
}
