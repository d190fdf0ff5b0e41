// What the author is shown. Each function returns the lines of one reply.
import ./evidence { Outcome }
import ./state { State }

pub fn status(state: State) -> List<Text> {
  Outcome.all.map(outcome => "{outcome.name} {state.evidence.count_of(outcome)}")
}
