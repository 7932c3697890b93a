// Shares out the process's memory, so that there's always room to save a change.
//
// The runtime stops any large task once three quarters of the memory is in use, and its client gets
// no reply. A save is such a task, since it copies, writes and reads back the whole sample.
import runtime
import tasks
import server/config
import server/slots
import ./quotas { Quota }
import ./state { Down, database }

const kilobyte = 1 << 10
const megabyte = 1 << 20

// These were measured with the longest names, and test/memory.py checks that they're enough. An
// item is a quota or an active interview, or one of its answers.
const bytes_per_save = 64 * kilobyte
const bytes_per_quota_item = 400
const bytes_per_interview_item = 800
const bytes_per_connection = 20 * kilobyte

// For the connections, notes and lists that go on coming after the last caller has been admitted.
const margin = 8 * megabyte

fn limit() -> Int { runtime.read(:memory_limit) else Size.largest() }

fn items_in(quota: Quota) -> Int { 1 + quota.listed_answer_count() }

// The bytes that the active interviews still need: for one save, and for an interviewer each.
data Needs { save: Int, connections: Int }

fn needs() -> Needs {
  saved = database.state()
  quota_items = saved.sample.tallies.sum(tally => items_in(tally.quota))
  interview_items = saved.sample.active.map((_, interview) => 1 + interview.answers.size).sum()
  Needs {
    save: bytes_per_save
      + bytes_per_quota_item * quota_items
      + bytes_per_interview_item * interview_items,
    connections: bytes_per_connection * saved.sample.active.size,
  }
}

// Saves that overlap share a sync, which is much quicker. All but one have to fit in this.
fn overlap_size() -> Int { limit() / 50 }

// What could be taken now, and still leave the saves their room.
fn spare() -> Int {
  limit() / 4 * 3 - (runtime.read(:memory) else 0) - needs().save - overlap_size()
}

pub fn is_exhausted() -> Bool { spare() < 0 }

// The first test sees only lasting data, and the second also sees a crowd of connections.
pub fn has_room_for_caller() -> Bool {
  Needs { save, connections } = needs()
  config.has_memory_for_growth(margin + save + connections) and spare() > connections
}

// The least with which callers are admitted. A kilobyte covers holding an item and saving it.
pub fn check_survey(quotas: [Quota]) {
  least = 12 * megabyte + kilobyte * quotas.sum(quota => items_in(quota))
  if limit() < least {
    fail config.exit_error(2, "the survey needs more memory: {least.ceil_div(megabyte)} MB or more")
  }
}

// The data may have been saved with more memory than there is now.
pub fn check_data() {
  if is_exhausted() {
    fail config.exit_error(2, "the survey needs more memory to hold its data")
  }
}

// Waits until a save fits beside those under way, and then makes it.
pub fn in_turn<T: Copy + Owned, E: Copy>(save: concurrent fn() -> T fails E) -> T fails E | Down {
  in_order(
    () => 1 + overlap_size() / needs().save,
    () => {
      tasks.isolated(save) catch tasks.StopReport(report) {
        Log.line("can't save a change: {report}")
        fail Down {}
      }
    },
  ) else fail Down {}
}

// Without one source for all, clients would take turns by address, and an expiry could overtake
// the `DONE` that came before it.
fn in_order<T, E>(at_once: fn() -> Int?, save: fn() -> T fails E) -> T? fails E {
  runtime.with_source(1, () => slots.run_when_free("saves", at_once, forever, save))
}

test "saves that have to wait go in the order that they came, whoever sent them" (
  senders: List<Bool>,
) {
  began = tasks.map_index(senders.size, i => {
    runtime.set_tenant(if senders[i] { 1 } else { 2 })
    _ = tasks.sleep(1ms * i)
    in_order(
      () => 1,
      () => {
        _ = tasks.sleep(1s)
        Clock.monotonic()
      },
    ) else panic("nothing cancels it")
  })

  expect began.is_sorted()
}
