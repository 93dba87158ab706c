// Plays one person against four hard computers in each of many rooms at once, on the built server,
// and times every answer.
import tasks
import server/listener { Connection }
import ./harness { first_legal_move, read_line, with_connection, with_server }

const room_count = 100
const games_per_room = 5

fn main() {
  with_server(port => {
    waits = tasks.map_index(room_count, room => {
      with_connection(port, connection => play(edit connection, room))
    })

    slowest = waits.max() else panic("nobody played")
    Console.print("The slowest answer took {slowest}.")
    if slowest > 1s { panic("a person waited {slowest}") }
  })
}

// Answers each prompt at once, and returns the longest wait for the next.
fn play(edit connection: Connection, room: Int) -> Duration {
  connection.send("join room{room} ann\n" + "add hard\n".repeat(4))

  var slowest = 0s
  for _ in 0..games_per_room {
    var next: Text? = "start\n"
    while next is some(line) {
      asked = Clock.monotonic()
      connection.send(line)
      next = read_to_prompt(edit connection)
      slowest = max(slowest, Clock.monotonic() - asked)
    }
  }

  slowest
}

// Returns a legal move, or none at the end of the game.
fn read_to_prompt(edit connection: Connection) -> Text? {
  var hand = ""
  loop {
    line = read_line(edit connection)
    if line.starts_with("!") { panic("a person was refused: {line}") }
    if line.ends_with("play again.") { return none }
    if line.strip_prefix("Your hand: ") is some(cards) { hand = cards }
    if line.starts_with("Nothing fits") or line.starts_with("Play a card") {
      return first_legal_move(hand)
    }
  }
}
