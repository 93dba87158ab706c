// Checks both time limits on the built server, with a real clock and more games than it may keep.
// It's run with the program's path in PROGRAM, and a free port in PORT.
import exec
import net
import settings
import tasks
import server/listener { Connection }

const stalled_count = 200
const max_kept_games = 1000

fn main() {
  program = Env.get("PROGRAM") else panic("PROGRAM isn't set")
  port = settings.port("PORT") else panic("PORT isn't set")
  command = exec.any_program(program, [
    "--listen",
    "127.0.0.1:{port}",
    "--turn-time",
    "2",
    "--keep-time",
    "3600",
  ])
  :started(server) = exec.start(command, exec.Start { output: :pipe, error: :inherit })
    else panic("the server didn't start")
  if Exec.stream(server, :output)?.next() is none { panic("the server didn't start") }

  keys = List.filled_by(max_kept_games + 1, game => drop_game(port, "kept{game}"))
  _ = tasks.sleep(1s)  // The server has yet to see the last connection close.
  if resumes(port, keys[0]) { panic("too many games are kept") }
  if not keys[1..].all(key => resumes(port, key)) { panic("a game was lost") }

  _ = tasks.map_index(stalled_count, game => stall_game(port, "stalled{game}"))
  if exec.stop(server, :term, 10s) is not :exited(0) { panic("the server didn't stop cleanly") }
}

// Reads up to the next line that has this text, or a refusal.
fn read_to(edit connection: Connection, text: Str) -> Text {
  loop {
    line = connection.read_line(256).utf8_lossy()
    if line.contains(text) or line.starts_with("!") { return line }
  }
}

// Sits two players down, lets `play` act as one of them, and then drops both connections.
fn with_players<R>(
  port: net.Port,
  room: Str,
  play: fn(edit Connection) -> R fails listener.EndReason,
) -> R {
  ann_socket = net.connect("127.0.0.1", port)
  bob_socket = net.connect("127.0.0.1", port)
  var ann = listener.wrap_outgoing(ann_socket.id(), 60s)
  var bob = listener.wrap_outgoing(bob_socket.id(), 60s)
  ann.send("join {room} ann\n")
  _ = read_to(edit ann, "ann joins.")
  bob.send("join {room} bob\n")
  _ = read_to(edit bob, "bob joins.")
  play(edit ann)
}

// Starts a game whose players are then cut off, and returns the command that resumes it.
fn drop_game(port: net.Port, room: Str) -> Text {
  with_players(port, room, ann => {
    ann.send("start\n")
    _ = read_to(edit ann, "The cards are dealt")
    read_to(edit ann, "rejoin").replace("If you're cut off, come back with: ", "")
  })
}

fn resumes(port: net.Port, command: Str) -> Bool {
  socket = net.connect("127.0.0.1", port)
  var connection = listener.wrap_outgoing(socket.id(), 60s)
  connection.send("{command}\n")
  read_to(edit connection, "is back.") == "ann is back."
}

fn stall_game(port: net.Port, room: Str) {
  with_players(port, room, ann => {
    began = Clock.monotonic()
    ann.send("start\n")
    _ = read_to(edit ann, "The cards are dealt")
    dealt = Clock.monotonic()
    _ = read_to(edit ann, "is out of time")
    ended = Clock.monotonic()
    if ended - began < 2s or ended - dealt > 3s { panic("a turn lasted {ended - dealt}") }
  })
}
