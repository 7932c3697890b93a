// A survey relay that connects callers to interviewers while their groups still need responses.
// README.md describes the protocol.
import cli
import net
import system
import tasks
import server/config
import server/listener
import server/rate
import server/saved_state
import ./coordinators
import ./doorway { CallsPerHour }
import ./interviewers
import ./memory
import ./relay
import ./sample
import ./state { database }
import ./survey
import ./talk { Setup }

// **Interviewers never see the caller's network address.** No code outside the doorway can read
// one, not even the background work or a goodbye, or look at the limits that the doorway keeps by
// address.
claim never uses network except [
  listener.serve,
  listener.Connection.send,
  listener.Connection.flush,
  listener.Connection.read_line,
  listener.Connection.read_line_or,
  Net.write,
  doorway.check_token,
  doorway.check_code,
  doorway.may_call,
]

claim never uses rate.Rates except [doorway.check_token, doorway.check_code, doorway.may_call]

// The saved state is read only for a coordinator, to check a code, to size a save, and by the
// switchboard.
claim never uses saved_state.Database.state except [
  coordinators.serve,
  doorway.check_code,
  state.reserve,
  relay.change,
]

// It's changed only through these, which the claims about who may do what are about.
claim never uses saved_state.Database.change except [
  state.revise,
  state.admit,
  state.set_note,
  state.correct,
  state.end,
  state.strike,
  state.restore,
]

claim never uses sample.Sample.end except [state.end]
claim never uses sample.Sample.correct except [interviewers.serve]

// **Only coordinators can strike or restore a record.**
claim never uses state.State.strike except [coordinators.serve]
claim never uses state.State.restore except [coordinators.serve]

data Options is cli.Cli {
  listen: net.Address,                 // where clients connect
  survey: cli.File,                    // the JSON file with the questions and quotas
  data: cli.File,                      // the folder that holds all that is saved
  calls_per_hour: CallsPerHour = 120,  // how many new calls one Internet address may make
}

fn serve(address: net.Address, setup: Setup) {
  has_listened = listener.serve(
    address.host,
    address.port,
    talk.options,
    port => Console.line("listening on {address.line_with_port(port)}"),
    connection => talk.handle_connection(edit connection, setup),
    talk.send_goodbye,
    background: () => relay.expire_interviews(1m * setup.survey.hold_minutes),
  )
  if not has_listened { tasks.quit(1) }
}

fn main() {
  system.private_file_modes()  // so that this machine's other users can't read what it saves
  options = cli.read<Options>("quota-gate")
  setup = Setup {
    survey: survey.load(options.survey.path()),
    interviewers: config.tokens_from_env("INTERVIEWERS"),
    coordinators: config.tokens_from_env("COORDINATORS"),
    calls_per_hour: options.calls_per_hour,
  }

  memory.check_survey(setup.survey.quotas)
  board = relay.new(setup.survey.longest_life())
  with saved_state.Store = database.open_in(options.data.path()), relay.Board = take board {
    memory.check_data(state.reserve())
    state.revise(setup.survey.quotas)
    database.upkeep().run(() => {
      serve(options.listen, setup)
      state.erase_ended()
    })
  }
}
