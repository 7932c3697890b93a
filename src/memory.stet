// Shares out the process's memory, so that there's always room to save a change. New callers and
// coordinators' lists get only what's left.
//
// The runtime stops any large task once three quarters of the memory is in use, and its client gets
// no reply. A save is such a task, since it copies, writes and reads back the whole sample.
import runtime
import tasks
import server/config
import server/slots
import ./quotas { Quota }
import ./state { Down, database }

const kilobyte = 1 << 10
const megabyte = 1 << 20

// These were measured with the longest names, and test/memory.py checks that they're enough. An
// item is a quota or an active interview, or one of its answers.
const bytes_per_save = 64 * kilobyte
const bytes_per_quota_item = 400
const bytes_per_interview_item = 1_200
const bytes_per_connection = 20 * kilobyte

// For the connections, notes and lists that go on coming after the last caller has been admitted.
const margin = 8 * megabyte

fn limit() -> Int { runtime.read(:memory_limit) else Size.largest() }

fn items_in(quota: Quota) -> Int { 1 + quota.listed_answer_count() }

// The bytes that the active interviews may still need: for one save, and for both sides to connect.
data Needs { save: Int, connections: Int }

fn needs() -> Needs {
  saved = database.state()
  quota_items = saved.sample.tallies.sum(tally => items_in(tally.quota))
  interview_items = saved.sample.active.map((_, interview) => 1 + interview.answers.size).sum()
  Needs {
    save: bytes_per_save
      + bytes_per_quota_item * quota_items
      + bytes_per_interview_item * interview_items,
    connections: 2 * bytes_per_connection * saved.sample.active.size,
  }
}

// Saves that overlap share a sync, which is much quicker. All but one have to fit in this.
fn overlap_size() -> Int { limit() / 50 }

// What could be taken now, and still leave the saves their room.
fn spare() -> Int {
  limit() / 4 * 3 - (runtime.read(:memory) else 0) - needs().save - overlap_size()
}

pub fn is_exhausted() -> Bool { spare() < 0 }

// The first test sees only lasting data, and the second also sees a crowd of connections.
pub fn has_room_for_caller() -> Bool {
  Needs { save, connections } = needs()
  config.has_memory_for_growth(margin + save + connections) and spare() > connections
}

// With much less, every caller would be turned away. A kilobyte holds an item and saves it.
pub fn check_survey(quotas: [Quota]) {
  least = 12 * megabyte + kilobyte * quotas.sum(quota => items_in(quota))
  if limit() < least {
    fail config.exit_error(2, "the survey needs more memory: {least.ceil_div(megabyte)} MB or more")
  }
}

// The data may have been saved with more memory than there is now. This asks for less than
// admitting a caller does, so that a server that has filled up can start again.
pub fn check_data() {
  if spare() < needs().connections + margin / 2 {
    fail config.exit_error(2, "the survey needs more memory to hold its data")
  }
}

// Waits until a save fits beside those under way, and then makes it.
pub fn in_turn<T: Copy + Owned, E: Copy>(save: concurrent fn() -> T fails E) -> T fails E | Down {
  in_order(
    () => 1 + overlap_size() / needs().save,
    () => {
      tasks.isolated(save) catch tasks.StopReport(report) {
        Log.line("can't save a change: {report}")
        fail Down {}
      }
    },
  ) else fail Down {}
}

// Without one source for all, clients would take turns by address, and an expiry could overtake
// the `DONE` that came before it.
fn in_order<T, E>(at_once: fn() -> Int?, save: fn() -> T fails E) -> T? fails E {
  runtime.with_source(1, () => slots.run_when_free("saves", at_once, forever, save))
}

// ## Lists

// A list would have taken the room that's kept for the active interviews.
pub data Shortage {}

// Lists that are made at once can't see each other's needs, so each has to have this much to spare.
const spare_per_list = 64 * megabyte

// The runtime's count of the memory in use can be about half this old.
const settling_time = 20ms

// Runs `make` in the memory that's to spare. Returns none if it's stopped for any other reason.
// The result has to be frozen, so that it counts as data for as long as it takes to send.
pub fn make_list<T: Owned, E: Copy>(make: concurrent fn() -> Frozen<T>? fails E) -> Frozen<T>?
    fails E | Shortage {
  try slots.run_when_free("lists", () => max(spare() / spare_per_list, 1), forever, () => {
    if spare() < 2 * spare_per_list { _ = tasks.sleep(settling_time) }

    // The limit is a loose one, and calls go on meanwhile.
    room = (spare() - needs().connections) / 4 * 3
    if room <= 0 { fail Shortage {} }
    tasks.isolated(tasks.Limits { memory: room }, make) catch tasks.StopReport(report) {
      if report.reason is :memory { fail Shortage {} }
      none
    }
  })
}
