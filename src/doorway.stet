// The only code that looks at where a client is connecting from, which it does to slow down abuse.
// An address can't get out of here. Each function returns a bare verdict or a token's name, can't
// fail, sends nothing, and has no port through which to leave it for other code.
import net
import server/auth_throttle
import server/config
import server/rate
import server/saved_state
import ./codes { Code }
import ./state { database }

pub type CallsPerHour = Int where 1 <= it <= 1_000_000

// The verdict on a token, which holds its owner's name if it's valid. It has to stay the library's
// own type: the claim that it's passed on untouched is what shows that the name isn't an address.
pub type VerdictWithName = auth_throttle.Outcome<Text>

// The verdict on a code. No case may hold a value, since that could come from the address. Such a
// type has no `all`, so the claims that use it would stop compiling.
pub type BareVerdict = valid | invalid | try_later

pub fn check_token(socket: net.Conn, token: Str, tokens: config.Tokens) -> VerdictWithName
    fails nothing uses network.io, Clock, Log, rate.Rates {
  claim never uses network except [auth_throttle.verify_token_text]

  // This is the library's own answer, whose only text is the name on the token.
  claim auth_throttle.verify_token_text(token: token, tokens: tokens) returned result

  auth_throttle.verify_token_text(socket, token, tokens)
}

// A code is valid while its interview is active. One that couldn't be parsed is a wrong try too.
pub fn check_code(socket: net.Conn, code: Code?) -> BareVerdict fails nothing
    uses network.io, Clock, Log, rate.Rates, saved_state.Store.state {
  claim never uses network except [auth_throttle.from_conn]
  claim BareVerdict.all.has(result)

  bare(auth_throttle.attempt(auth_throttle.from_conn(socket), () => {
    if database.state().sample.active.has(try code) { code } else { none }
  }))
}

fn bare<T>(verdict: auth_throttle.Outcome<T>) -> BareVerdict {
  match verdict {
    :valid(_) => :valid
    :invalid => :invalid
    :try_later => :try_later
  }
}

// Callers are anonymous, so without this limit one script could take every place at once.
pub fn may_call(socket: net.Conn, limit: CallsPerHour) -> Bool fails nothing
    uses network.io, Log, rate.Rates {
  claim never uses network except [Net.peer_key]

  spend_call(Net.peer_key(socket), limit)
}

// A local or private address isn't limited, since it's likely to be a gateway for many callers.
fn spend_call(peer: net.PeerKey?, limit: CallsPerHour) -> Bool {
  key = peer else return true
  not key.is_public
    or rate.spend(rate.Rate { name: "calls", n: limit, per: 1h }, "{key.network}", 1)
}
