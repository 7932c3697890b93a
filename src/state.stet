// What's saved on disk.
import server/config
import server/rules
import server/saved_state
import server/store
import ./quotas { Quota }
import ./sample { Conflict, Sample }

// The sample is one value and not a set of tables, so that its rules can be claims about its type.
pub type State { pub sample: Sample = Sample.new() }

pub State is store.Tables

pub State is saved_state.Stored {
  fn rules(_before: State, _after: State, edit _tx: saved_state.Tx) {}
}

pub const database = saved_state.Database<State>.new()

pub fn revise(revised: [Quota]) {
  database.change(
    rules.no_caller(),
    (state, _) => state.sample.revise(revised),
  ) catch Conflict(conflict) {
    fail config.exit_error(2, match conflict {
      :groups_changed => "callers have been admitted, so only the quotas' targets can change"
      :below_taken(name) => "the target of {name} is below its completed and active interviews"
    })
  }
}
