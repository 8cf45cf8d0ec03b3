// Who may do what. A handler names one of these callers as its first parameter, and a higher role
// includes the lower ones.
import server/http

pub const instructor_role = 2

pub type Instructor = http.Staff<Text>
