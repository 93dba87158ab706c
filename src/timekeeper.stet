// Ends each turn whose time is up, and closes each room that has been kept for long enough.
import shared_state
import tasks
import ./command { Name }
import ./lobby { Shared }

const check_interval = 100ms
const max_rooms_at_once = 256

pub fn run() {
  while tasks.sleep(check_interval) is :woke {
    overdue = shared_state.read(Shared, state => state.overdue_rooms(Clock.monotonic()))
    _ = tasks.map(overdue, max_tasks: max_rooms_at_once, name => expire(name))
  }
}

// A panic in one room mustn't end the server, and with it every other game.
fn expire(name: Name) {
  tasks.isolated(() => {
    shared_state.change(Shared, (state, tx) => state.expire(edit tx, name, Clock.monotonic()))
  }) catch report {
    Log.line("couldn't act on a room whose time is up: {report}")
  }
}
