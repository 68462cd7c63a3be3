// The state that all connections share. A change runs on a draft, so a command that's refused
// leaves the state as it was.
import shared_state { SharedState, Visitor }
import ./sterilizer { Sterilizer }

pub shared port Shared = SharedState<State>

pub type State { pub machine: Sterilizer = Sterilizer() }

fn State.visit_tables(edit self, edit _visitor: Visitor) {}

pub fn new() -> SharedState<State> { shared_state.new(State {}, State.visit_tables) }
