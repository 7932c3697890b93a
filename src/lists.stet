// Makes and sends a coordinator's long lists, without holding up the calls.
import cores
import tasks
import server/listener { Connection }
import ./memory
import ./state { State, database }
import ./wire

const bytes_per_batch = 8 << 10

// Why a request gets no list, and the word that follows its `ERR`.
pub table NoList | word: Str {
  bad_answer     | "bad-answer"  // The request isn't acceptable.
  no_memory      | "no-memory"   // It would take the room that's kept for the active interviews.
  busy           | "busy"        // The work was stopped for any other reason.
}

// Runs `work_out` on one saved state, in the memory that's to spare. The result is frozen so that
// it counts as data for as long as it takes to send.
pub fn make<T: Copy + Owned>(
  work_out: pure fn(State) -> T fails NoList allowing tasks.Pauses,
) -> Frozen<T> fails NoList {
  memory.list_in_turn(state.reserve, room => make_within(room, work_out)) else fail NoList.busy
}

fn make_within<T: Copy + Owned>(
  room: Int,
  work_out: pure fn(State) -> T fails NoList allowing tasks.Pauses,
) -> Frozen<T> fails NoList {
  if room <= 0 { fail NoList.no_memory }
  tasks.isolated(tasks.Limits { memory: room }, () => {
    saved = database.state()
    cores.compute(() => Frozen.of(work_out(saved.value))) else fail NoList.busy
  }) catch tasks.StopReport(report) {
    fail if report.reason is :memory { NoList.no_memory } else { NoList.busy }
  }
}

// Makes each batch of lines only when the last has been sent, and lets calls go on between them.
pub fn send<T>(edit connection: Connection, items: [T], describe: fn(T) -> Text) {
  var batch = "OK {items.size}"
  for item in items {
    if batch.size < bytes_per_batch {
      batch.add("\n{describe(item)}")
    } else {
      wire.send(edit connection, replace(edit batch, describe(item)))
      if not tasks.yield_now() { fail listener.EndReason.aborted }
    }
  }

  wire.send(edit connection, batch)
}
