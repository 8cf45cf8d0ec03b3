// Who may do what. A handler names one of these callers as its first parameter, and a higher role
// includes the lower ones.
import server/http
import server/verbs

pub const student_role = 0
pub const assistant_role = 1
pub const instructor_role = 2

pub type Student = http.SignedIn<Text>
pub type Assistant = verbs.HasRole<Text, assistant_role>
pub type Instructor = http.Staff<Text>

// Who may add to a visit or finish it. An instructor may do so with anyone's, or an assistant who
// left would keep their students waiting.
pub fn may_change_visit(by: Assistant, visits_assistant: Str) -> Bool {
  by.caller.id == visits_assistant or by.caller.role >= instructor_role
}
