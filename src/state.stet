// The stored data, and the rules that every change to it has to follow.
import server/saved_state { Tx }
import server/store
import ./access { instructor_role }

pub type Title = Text
  where not it.is_blank() and it.char_count() <= 100, "must have 1 to 100 characters"

// One session of the lab.
pub data Lab { title: Title, opened_at: Moment, closed_at: Moment? = none }

pub type State {
  pub labs: store.Table<Text, Lab> = store.Table(),
  pub open_lab: Text? = none,  // the id of the lab that's running
}

pub State is store.Tables

pub const database = saved_state.Database<State>.new()

pub State is saved_state.Stored {
  keeps_members = true

  fn rules(before: State, after: State, edit tx: Tx) {
    // A new table won't compile until it's listed here.
    State { labs, open_lab } = after

    labs_are_unchanged =
      open_lab == before.open_lab and labs.all_changes(before.labs, (_, _, _) => false)
    tx.guard_rule(
      "only an instructor opens or closes a lab",
      labs_are_unchanged or tx.role >= instructor_role,
    )
  }
}
