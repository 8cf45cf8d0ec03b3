// The instructor's routes for the class list, which says who may ask for help.
import error
import json { Json }
import server/http { Request, Response }
import server/members
import server/rules
import server/saved_state { Tx }
import server/verbs { Verbs }
import ./access { Instructor }
import ./options
import ./state { database }

const most_names = 1_000

// There's room for a full list of 64-byte names, even if JSON escapes every byte.
const largest_body = 512 << 10

pub fn add_routes(edit router: http.Router<Text>) {
  router.read("GET /class", show)
  router.write("DELETE /class", remove)
  router.with(http.Options { max_body: largest_body }, group => group.write("PUT /class", set))
}

data ClassView { names: List<Text>? }
ClassView is Json { writes_null = true }

fn show(_: Instructor, request: Request) -> ClassView {
  database.read(request, state => ClassView {
    names: state.class_list.map(list => copy list.value),
  })
}

data NewClass is Json { names: List<Text> }

fn set(caller: Instructor, request: Request, new: NewClass) -> Response {
  options.check_query(request)
  names = Frozen.of(different_names(new.names))
  database.write(request, caller, (state, _) => {
    state.class_list = names
    http.empty(204)
  })
}

// An instructor who sent a name here, to remove just that one, would let everyone in.
fn remove(caller: Instructor, request: Request, body: http.TextBody) -> Response {
  options.check_query(request)
  options.check_no_body(body)
  database.write(request, caller, (state, _) => {
    state.class_list = none
    http.empty(204)
  })
}

// Returns the names without their repeats, or fails with 400.
//
// server/members doesn't export its rules for which names are valid and which are the same, and
// they aren't `unicode.name_key`'s. So this asks it to add each name, in a change that's discarded.
fn different_names(given: [Text]) -> List<Text> {
  database.change(rules.no_caller(), (_, tx) => {
    tx.rollback()
    var holders = Set<Text>(), names = List<Text>()
    for at, name in given {
      holder = find_or_add_account(edit tx, name) catch error.Error { status: 400, .. } {
        fail error.with_field(error.bad_request("isn't a valid name"), "names[{at}]")
      }

      if holders.add(holder) { names.push(name) }
      error.check(names.size <= most_names, "A class has at most {most_names} names.")
    }

    names
  })
}

// Returns the account's id. It tries adding first, since a lookup also takes invalid spellings.
fn find_or_add_account(edit tx: Tx, name: Str) -> Text {
  added = members.add_account(
    edit tx,
    name,
    members.no_password(),
    database,
  ) catch error.Error { status: 409, .. } {
    return tx.members.any_by_name(name)?.id else panic("a name that's taken has an account")
  }

  added.id
}
