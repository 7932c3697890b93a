// The sample so far: how many interviews each quota has had. Other modules can read it, but can
// change it only through the methods here.
import server/store
import ./quotas { Count, Quota }

pub data Tally { quota: Quota, completed: Count = 0 }

pub type Sample { pub readonly tallies: List<Tally> = [] }

pub Sample is store.Row

pub fn Sample.new() -> Sample { Sample {} }

// Takes up the survey file's quotas.
pub fn Sample.revise(edit self, revised: [Quota]) {
  @tallies = revised.map(quota => Tally { quota })
}
