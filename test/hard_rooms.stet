// Plays one person against four hard computers in each of many rooms at once, on the built server,
// and times every answer. It's run with the program's path in PROGRAM, and a free port in PORT.
import exec
import net
import settings
import tasks
import server/listener { Connection }

const room_count = 100
const games_per_room = 5

fn main() {
  program = Env.get("PROGRAM") else panic("PROGRAM isn't set")
  port = settings.port("PORT") else panic("PORT isn't set")
  command = exec.any_program(program, ["--listen", "127.0.0.1:{port}"])
  :started(server) = exec.start(command, exec.Start { output: :pipe, error: :inherit })
    else panic("the server didn't start")
  if Exec.stream(server, :output)?.next() is none { panic("the server didn't start") }

  slowest = tasks.map_index(room_count, room => play(port, room)).max() else panic("nobody played")
  Console.print("The slowest answer took {slowest}.")
  if slowest > 1s { panic("a person waited {slowest}") }
  if exec.stop(server, :term, 10s) is not :exited(0) { panic("the server didn't stop cleanly") }
}

// Answers each prompt at once, and returns the longest wait for the next.
fn play(port: net.Port, room: Int) -> Duration {
  socket = net.connect("127.0.0.1", port)
  var connection = listener.wrap_outgoing(socket.id(), 60s)
  connection.send("join room{room} ann\n" + "add hard\n".repeat(4))

  var slowest = 0s
  for _ in 0..games_per_room {
    var next: Text? = "start"
    while next is some(line) {
      asked = Clock.monotonic()
      connection.send("{line}\n")
      next = read_to_prompt(edit connection)
      slowest = max(slowest, Clock.monotonic() - asked)
    }
  }

  slowest
}

// Returns a legal move, or none at the end of the game.
fn read_to_prompt(edit connection: Connection) -> Text? {
  var hand = ""
  loop {
    line = connection.read_line(256).utf8_lossy()
    if line.starts_with("!") { panic("a person was refused: {line}") }
    if line.ends_with("play again.") { return none }
    if line.starts_with("Nothing fits") { return "rest" }
    if line.strip_prefix("Your hand: ") is some(cards) { hand = cards }
    if line.starts_with("Play a card") {
      card = hand.words().first_where(word => not word.starts_with("(")) else panic("no card fits")
      return "play {card}"
    }
  }
}
