// What's saved on disk.
import server/rules
import server/saved_state
import server/store
import ./quotas { Quota }
import ./sample { Sample }

// The sample is one value and not a set of tables, so that its rules can be claims about its type.
pub type State { pub sample: Sample = Sample.new() }

pub State is store.Tables

pub State is saved_state.Stored {
  fn rules(_before: State, _after: State, edit _tx: saved_state.Tx) {}
}

pub const database = saved_state.Database<State>.new()

pub fn revise(revised: [Quota]) {
  database.change(rules.no_caller(), (state, _) => state.sample.revise(revised))
}
