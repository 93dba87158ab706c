// What the scripts share: running the built server, and talking to it as a player.
import exec
import net
import settings
import server/listener { Connection }

// Runs the program that's named by PROGRAM on the free port in PORT, for as long as `work` takes.
pub fn with_server<E>(options: Str = "", work: fn(net.Port) fails E) {
  program = Env.get("PROGRAM") else panic("PROGRAM isn't set")
  port = settings.port("PORT") else panic("PORT isn't set")
  arguments = "--listen 127.0.0.1:{port} {options}"
  command = exec.any_program(program, arguments.words().map(word => "{word}"))
  :started(server) = exec.start(command, exec.Start { output: :pipe, error: :inherit })
    else panic("the server didn't start")
  if Exec.stream(server, :output)?.next() is none { panic("the server didn't start") }

  work(port)
  if exec.stop(server, :term, 10s) is not :exited(0) { panic("the server didn't stop cleanly") }
}

// Opens a connection, which is dropped once `talk` returns.
pub fn with_connection<R, E>(port: net.Port, talk: fn(edit Connection) -> R fails E) -> R {
  socket = net.connect("127.0.0.1", port)
  var connection = listener.wrap_outgoing(socket.id(), 60s)
  talk(edit connection)
}

pub fn read_line(edit connection: Connection) -> Text { connection.read_line(256).utf8_lossy() }

pub data Refused { line: Text }

// Returns the next line that has this text, unless a refusal comes first.
pub fn read_to(edit connection: Connection, text: Str) -> Text {
  loop {
    line = read_line(edit connection)
    if line.starts_with("!") { fail Refused { line } }
    if line.contains(text) { return line }
  }
}

// Reads up to the key that comes with the next deal, and returns the command that uses it.
pub fn read_rejoin_command(edit connection: Connection) -> Text {
  _ = read_to(edit connection, "The cards are dealt")
  read_to(edit connection, "rejoin").replace("If you're cut off, come back with: ", "")
}

// The line that plays the first card that fits, in a hand as it's shown on its player's turn.
pub fn first_legal_move(hand: Str) -> Text {
  card = hand.words().first_where(word => not word.starts_with("(")) else return "rest\n"
  "play {card}\n"
}
