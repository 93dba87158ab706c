// Checks both time limits on the built server, with a real clock and more games than it may keep.
import net
import tasks
import server/listener { Connection }
import ./harness { Refused, read_rejoin_command, read_to, with_connection, with_server }

const stalled_count = 200
const max_kept_games = 1000

fn main() {
  with_server("--turn-time 2 --keep-time 3600", port => {
    keys = List.filled_by(max_kept_games + 1, game => drop_game(port, "kept{game}"))
    _ = tasks.sleep(1s)  // The server has yet to see the last connection close.
    if resumes(port, keys[0]) { panic("too many games are kept") }
    if not keys[1..].all(key => resumes(port, key)) { panic("a game was lost") }

    _ = tasks.map_index(stalled_count, game => stall_game(port, "stalled{game}"))
  })
}

// Sits two players down, lets `play` act as one of them, and then drops both connections.
fn with_players<R, E>(port: net.Port, room: Str, play: fn(edit Connection) -> R fails E) -> R {
  with_connection(port, ann => with_connection(port, bob => {
    ann.send("join {room} ann\n")
    _ = read_to(edit ann, "ann joins.")
    bob.send("join {room} bob\n")
    _ = read_to(edit bob, "bob joins.")
    play(edit ann)
  }))
}

// Starts a game whose players are then cut off, and returns the command that resumes it.
fn drop_game(port: net.Port, room: Str) -> Text {
  with_players(port, room, ann => {
    ann.send("start\n")
    read_rejoin_command(edit ann)
  })
}

fn resumes(port: net.Port, command: Str) -> Bool {
  with_connection(port, connection => {
    connection.send("{command}\n")
    reply = read_to(edit connection, "is back.") catch Refused(_) { return false }
    reply == "ann is back."
  })
}

fn stall_game(port: net.Port, room: Str) {
  with_players(port, room, ann => {
    began = Clock.monotonic()
    ann.send("start\n")
    _ = read_to(edit ann, "The cards are dealt")
    dealt = Clock.monotonic()
    _ = read_to(edit ann, "is out of time")
    ended = Clock.monotonic()
    if ended - began < 2s or ended - dealt > 3s { panic("a turn lasted {ended - dealt}") }
  })
}
