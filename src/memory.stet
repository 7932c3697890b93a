// Shares out the process's memory, so that there's always room to save a change. New callers and
// coordinators' lists get only what's left.
import runtime
import tasks
import server/config
import server/slots
import ./quotas { Quota }
import ./sample { Sample }

const kilobyte = 1 << 10
const megabyte = 1 << 20

// These were measured with the longest names, and test/memory.py checks that they're enough. An
// item is a quota or an active interview, or one of its answers.
const bytes_per_save = 64 * kilobyte
const bytes_per_quota_item = 400
const bytes_per_interview_item = 1_200
const bytes_per_connection = 20 * kilobyte

// For the connections, notes and lists that go on coming after the last caller has been admitted.
const margin = 8 * megabyte

// A start asks for less than admitting a caller does, so a server that has filled up can restart.
const margin_at_start = margin / 2

// The runtime stops any large task once this much of the memory is in use, and its client gets no
// reply. A save is such a task, since it copies, writes and reads back the whole sample.
const usable_percent = 75

// Saves that overlap share a sync, which is much quicker. All but one have to fit in this much of
// the memory.
const overlap_percent = 2

fn limit() -> Int { runtime.read(:memory_limit) else Size.largest() }

fn usable_size() -> Int { limit() * usable_percent / 100 }

fn overlap_size() -> Int { limit() * overlap_percent / 100 }

// Whether the lasting data and this many more bytes fit in 70% of the memory. That's the share that
// README.md gives. It's fixed by the server library, so it has no constant here.
fn fits_in_data_share(bytes: Int) -> Bool { config.has_memory_for_growth(bytes) }

// ## What's kept for the active interviews

// The bytes to keep free: for one save, and for both sides of each interview to connect.
pub type Reserve { save: Int, connections: Int }

pub fn reserve_for(sample: Sample) -> Reserve {
  quota_items = sample.tallies.sum(tally => items_in(tally.quota))
  interview_items = sample.active.map((_, interview) => 1 + interview.answers.size).sum()
  Reserve {
    save: bytes_per_save
      + bytes_per_quota_item * quota_items
      + bytes_per_interview_item * interview_items,
    connections: 2 * bytes_per_connection * sample.active.size,
  }
}

fn items_in(quota: Quota) -> Int { 1 + quota.listed_answer_count() }

// What could be taken now, and still leave the saves their room.
fn spare(reserve: Reserve) -> Int {
  usable_size() - (runtime.read(:memory) else 0) - reserve.save - overlap_size()
}

pub fn is_exhausted(reserve: Reserve) -> Bool { spare(reserve) < 0 }

// The first test sees only lasting data, and the second also sees a crowd of connections.
pub fn has_room_for_caller(reserve: Reserve) -> Bool {
  fits_in_data_share(margin + reserve.save + reserve.connections)
    and spare(reserve) > reserve.connections
}

// ## Starting

// With much less, every caller would be turned away. A kilobyte holds an item and saves it.
pub fn check_survey(quotas: [Quota]) {
  least = 12 * megabyte + kilobyte * quotas.sum(quota => items_in(quota))
  if limit() < least {
    fail config.exit_error(2, "the survey needs more memory: {least.ceil_div(megabyte)} MB or more")
  }
}

// The data may have been saved with more memory than there is now.
pub fn check_data(reserve: Reserve) {
  if spare(reserve) < reserve.connections + margin_at_start {
    fail config.exit_error(2, "the survey needs more memory to hold its data")
  }
}

// ## Taking turns
// The reserve changes during a wait, so these take a function that reads it.

// Waits until a save fits beside those under way, and then makes it. Returns none if it's canceled
// first.
pub fn save_in_turn<T, E>(reserve: concurrent fn() -> Reserve, save: fn() -> T fails E) -> T?
    fails E {
  // Without one source for all, clients would take turns by address, and an expiry could overtake
  // the `DONE` that came before it.
  runtime.with_source(1, () => {
    slots.run_when_free("saves", () => 1 + overlap_size() / reserve().save, forever, save)
  })
}

// Lists that are made at once can't see each other's needs, so each has to have this much to spare.
const spare_per_list = 64 * megabyte

// A list may take this much of what's to spare, since its limit is a loose one and calls go on
// meanwhile.
const list_percent = 75

// The runtime's count of the memory in use can be about half this old.
const settling_time = 20ms

// Waits until a list can be made beside those under way, and then calls `make` with the bytes that
// it may take, which can be 0 or less. Returns none if it's canceled first.
pub fn list_in_turn<T, E>(reserve: concurrent fn() -> Reserve, make: fn(Int) -> T fails E) -> T?
    fails E {
  slots.run_when_free("lists", () => max(spare(reserve()) / spare_per_list, 1), forever, () => {
    if spare(reserve()) < 2 * spare_per_list { _ = tasks.sleep(settling_time) }
    make(room_for_list(reserve()))
  })
}

fn room_for_list(reserve: Reserve) -> Int {
  (spare(reserve) - reserve.connections) * list_percent / 100
}
