// The only code that looks at where a client is connecting from, which it does to slow down abuse.
// Nothing that it returns says anything more about the address.
import net
import server/auth_throttle { Outcome }
import server/config
import server/rate
import ./codes { Code }
import ./state { database }

pub type CallsPerHour = Int where 1 <= it <= 1_000_000

pub fn check_token(socket: net.Conn, token: Str, tokens: config.Tokens) -> Outcome<Text> {
  auth_throttle.verify_token_text(socket, token, tokens)
}

// A code is valid while its interview is active.
pub fn check_code(socket: net.Conn, digits: Str) -> Outcome<Code> {
  auth_throttle.attempt(auth_throttle.from_conn(socket), () => {
    code = try codes.parse(digits)
    if database.state().sample.active.has(code) { code } else { none }
  })
}

// Callers are anonymous, so without this limit one script could hold every place.
pub fn may_call(socket: net.Conn, limit: CallsPerHour) -> Bool {
  spend_call(Net.peer_key(socket), limit)
}

// A local or private address isn't limited, since it's likely to be a gateway for many callers.
fn spend_call(peer: net.PeerKey?, limit: CallsPerHour) -> Bool {
  key = peer else return true
  not key.is_public
    or rate.spend(rate.Rate { name: "calls", n: limit, per: 1h }, "{key.network}", 1)
}
