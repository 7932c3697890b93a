// A coordinator's connection, after they have signed in.
import server/listener { Connection }
import ./sample { holders }
import ./state { database }
import ./wire

pub fn serve(edit connection: Connection) {
  wire.send(edit connection, "OK")
  loop {
    request = wire.read_request(edit connection)
    match (request.verb, request.rest) {
      ("QUOTAS", "") => send_listing(edit connection, quota_lines())
      else => return wire.send(edit connection, "BYE bad-command")
    }
  }
}

fn quota_lines() -> List<Text> {
  saved = database.state()
  saved.sample.tallies.map(tally => {
    counts = "completed={tally.completed} active={holders(saved.sample.active, tally.quota)}"
    "{tally.quota.name} target={tally.quota.target} {counts} free={saved.sample.free_places(tally)}"
  })
}

fn send_listing(edit connection: Connection, lines: [Text]) {
  wire.send(edit connection, "OK {lines.size}")
  for line in lines { wire.send(edit connection, line) }
}
