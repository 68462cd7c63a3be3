// The state that all connections share. A change runs on a draft, so a command that's refused
// leaves the state as it was.
import shared_state { SharedState, Visitor }
import ./sterilizer { Sterilizer }

pub shared port Shared = SharedState<State>

pub type State {
  pub machine: Sterilizer = Sterilizer(),
  pub readonly clock: Size = 0,  // The simulated seconds since the server started.
}

fn State.visit_tables(edit self, edit _visitor: Visitor) {}

pub fn new() -> SharedState<State> { shared_state.new(State {}, State.visit_tables) }

pub fn State.advance(edit self, seconds: Size) {
  for _ in 0..seconds {
    @clock += 1
    @machine.run_one_second()
  }
}
