// A lab with its staff, and students who remember their tickets, for the longer scenes.
import server/scenarios { Reply, TestClient }
import ./scene {
  answer, ask, assistant, finish, instructor, open_with_limit, sign_up, visit_by, with_server,
  withdraw,
}

// Ida is the instructor, and Tom and Uma are assistants. `id` is the open lab's.
pub data Room { id: Text, ida: TestClient, tom: TestClient, uma: TestClient }

// `limit` is the lab's wait limit, as JSON.
pub fn with_room(limit: Str = "null", scene: fn(Room)) {
  with_server(() => {
    (ida, tom, uma) = (instructor(), assistant("tom"), assistant("uma"))
    scene(Room { id: open_with_limit(ida, limit).text_at("id"), ida, tom, uma })
  })
}

pub fn Room.report(self) -> Reply { @ida.get("/labs/{@id}/report") }

pub fn Room.visit_and_finish(self) { expect finish(@tom, visit_by(@tom)).status() == 200 }

pub data Student { client: TestClient, ticket: Reply }

// Signs a student up, and makes their ticket. If they're given no seat, it's their name.
pub fn sends(
  name: Str,
  error_text: Str,
  seat: Str? = none,
  exercise: Str = "3",
  private: Bool = false,
) -> Student {
  client = sign_up(name)
  ticket = ask(client, seat else name, error_text, private, exercise)
  expect ticket.status() == 201
  Student { client, ticket }
}

pub fn Student.id(self) -> Text { @ticket.text_at("id") }

pub fn Student.is_still_stuck(self) {
  expect answer(@client, @ticket, unstuck: false).status() == 200
}

pub fn Student.withdraw(self) -> Reply { withdraw(@client, @ticket) }
