// Passes for players who take too long. It doesn't use their connections' tasks, since one of those
// can be stuck sending to a client that has stopped reading.
import shared_state
import tasks
import ./park { MatchId, Shared }

// Each late match is a unit of work, so that a panic in one doesn't stop the others' clocks.
pub fn run() {
  tasks.workers(
    max_tasks: 1,
    next_late_match,
    id => shared_state.change(Shared, (state, tx) => state.call_time(edit tx, id)),
  )
}

fn next_late_match() -> tasks.Next<MatchId> {
  loop {
    match shared_state.change(Shared, (state, _) => state.check_clocks()) {
      :late(id) => return :ok(id)
      :none_for(delay) => if tasks.sleep(delay) is not :woke { return :done }
    }
  }
}
