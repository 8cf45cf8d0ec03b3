// Runs a class through the built server, on real sockets and files, with the longest error texts
// and class list. slow/full_lab.py has the largest lab. This runs in an empty folder, with the
// program's path in PROGRAM, a free port in PORT, and its address in URL.
import exec
import json { Json }
import settings
import web

data Login is Json { name: Text, password: Text }
data Joined is Json { token: Text }
data NewTicket is Json { seat: Text, exercise: Text, error: Text }
data Row is Json { id: Text }
data Visit is Json { id: Text, tickets: List<Row> }
data Class is Json { names: List<Text> }
data Line is Json { problem: Text, minutes: Int, students: Int }
data Report is Json { problems: List<Line> }

const class_size = 60
const most_names = 1_000
const longest_name = 64
const longest_error = 10_000

// Starts the server, and waits until it says that it's ready.
fn start() -> exec.Child {
  program = settings.program("PROGRAM") else panic("PROGRAM isn't set")
  options = exec.Start {
    output: :pipe,
    error: :inherit,
    overrides: exec.any_environment(),
    settings: [
      exec.EnvVar { name: "INSTRUCTOR_NAME", value: "ida" },
      exec.EnvVar { name: "INSTRUCTOR_PASSWORD", value: "ida password" },
    ],
  }

  :started(server) = exec.start(program, options) else panic("the server didn't start")
  if Exec.stream(server, :output)?.next() is none { panic("the server didn't start") }
  server
}

fn signed_in(name: Str, is_new: Bool) -> web.Client {
  url = settings.url("URL") else panic("URL isn't set")
  var api = web.Client { site: web.site(url) }
  login = json.encode(Login { name, password: "{name} password" })
  joined = api.post_json<Joined>(if is_new { "/join" } else { "/login" }, login)
  api.auth = web.bearer_from_secret(copy joined.token, url)
  api
}

// Students paste it plain, at the end of a long chain, or in quotes inside backticks.
fn long_traceback(student: Int) -> Text {
  frame = "  File \"s{student}.py\", line {student}, in walk\n    walk(n)\n"
  link = "KeyError: 1\nDuring handling of the above exception, another exception occurred:\n"
  above = (if student % 3 == 1 { link + frame } else { frame }).repeat(300)
  traceback = "{above}RecursionError: maximum recursion depth exceeded"
  if student % 3 != 2 { return traceback.last_bytes(longest_error) }
  "`\"{traceback.last_bytes(longest_error - 4)}\"`"
}

fn name_of(student: Int) -> Text { "student{student}".pad_end(longest_name, 'x') }

// Escapes every byte, which makes the largest body that a list without repeats needs.
fn put_class(ida: web.Client, names: [Text]) {
  escaped = names.map(name => name.bytes.map(byte => "\\u{Int(byte).hex(4)}").join(""))
  body = `{"names":["` + escaped.join(`","`) + `"]}`
  _ = ida.request("/class", web.Request { method: "PUT", body: :bytes("application/json", body) })
}

fn main() {
  var server = start()
  ida = signed_in("ida", is_new: false)
  lab = ida.post_json<Row>("/labs", json.object().put("title", "Recursion").finish()).id

  // Those who come to the lab are last on the list.
  names = List.filled_by(most_names, student => name_of(student)).reversed()
  put_class(ida, names)
  for student in 0..class_size {
    ticket = NewTicket { seat: "S{student}", exercise: "7", error: long_traceback(student) }
    _ = signed_in(name_of(student), is_new: true).post_json<Row>("/tickets", json.encode(ticket))
  }

  // The queue and the list are really on the disk.
  _ = exec.stop(server, :kill, 0s)
  server = start()
  if ida.get_json<Class>("/class").names != names { panic("the class list is wrong") }
  for _ in 0..class_size / 6 {
    visit = json.decode<Visit>(ida.post("/visits", :empty).body)
    if visit.tickets.size != 6 { panic("a group isn't full") }
    _ = ida.post("/visits/{visit.id}/finish?minutes=1", :empty)
  }

  problem = "RecursionError: maximum recursion depth exceeded"
  expected = Line { problem, minutes: class_size / 6, students: class_size }
  if ida.get_json<Report>("/labs/{lab}/report").problems != [expected] {
    panic("the report is wrong")
  }

  if exec.stop(server, :term, 10s) is not :exited(0) { panic("the server didn't stop cleanly") }
}
