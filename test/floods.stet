// Floods a room on the built server for three seconds, in each way that a player can, while someone
// in it reads slowly.
import net
import tasks
import server/listener { Connection }
import ./harness { read_line, read_rejoin_command, read_to, with_connection, with_server }

const flood_time = 3s

fn main() {
  with_server(port => {
    for megabits in [10, 1] {
      flood_between_games(port, megabits, by_newcomer: false)
      flood_between_games(port, megabits, by_newcomer: true)
      flood_a_game(port, megabits)
    }
  })
}

fn flood_between_games(port: net.Port, megabits: Int, by_newcomer: Bool) {
  room = "between{megabits}{Int(by_newcomer)}"
  _ = tasks.all(
    () => with_player(port, room, "ann", ann => {
      read_slowly(edit ann, megabits, "sheet", ["! There's no game yet.", "Your hand: "])
    }),
    () => with_player(port, room, "bob", bob => {
      if by_newcomer {
        bob.send("leave\n")
        _ = flood(edit bob, "join {room} zed\nleave\n", "zed joins.", 500)
        bob.send("join {room} bob\n")
      } else {
        _ = flood(edit bob, "add\nremove bot1\n", "bot1 leaves.", 500)
      }

      bob.send("start\n")
      _ = read_to(edit bob, "The cards are dealt")
    }),
  )
}

// Whoever opens reads slowly, and the other floods.
fn flood_a_game(port: net.Port, megabits: Int) {
  _ = tasks.map(["ann", "bob"], name => with_player(port, "during{megabits}", name, player => {
    if name == "bob" { player.send("start\n") }
    key = read_rejoin_command(edit player)
    hand = read_to(edit player, "Your hand: ")
    if read_to(edit player, ".") == "Play a card." {
      // The server moves for the flooder when they next leave, and may have to rest.
      expected: List<Text> = ["{name} plays ", " plays | rests ", "Your turn"]
      read_slowly(edit player, megabits, hand.last_bytes(2), expected)
      return
    }

    // The server reads a write this small at once, so no move falls between a leave and its rejoin.
    told_after = flood(edit player, "leave\n{key}\n", " is back.", 50)
    if megabits == 10 and not (told_after is some(time) and time < 2s) {
      panic("the flooder wasn't told of the opening move within a second")
    }
  }))
}

// Joins a room, and lets `play` act once a second player is there.
fn with_player<E>(port: net.Port, room: Str, name: Str, play: fn(edit Connection) fails E) {
  with_connection(port, connection => {
    connection.send("join {room} {name}\n")
    while not read_to(edit connection, " joins.").contains(", ") {}
    play(edit connection)
  })
}

// Expects a `reply` for each pair of lines. Returns how far into the flood the opening move came.
fn flood(edit connection: Connection, lines: Str, reply: Str, pairs_per_write: Size) -> Duration? {
  began = Clock.monotonic()
  var told_after: Duration? = none
  while Clock.monotonic() - began < flood_time {
    connection.send(lines.repeat(pairs_per_write))
    var replies = 0
    while replies < pairs_per_write {
      line = read_line(edit connection)
      if line.starts_with("!") or line.starts_with("ann leaves.") { panic("a flooder got: {line}") }
      if line.contains(" at bar 1, beat 1, against") { told_after = Clock.monotonic() - began }
      if line.contains(reply) { replies += 1 }
    }
  }

  told_after
}

// Types `command` one second in, and reads until it has seen each of `expected`, in order. A `|`
// separates alternatives. Fails unless the connection outlasts the flood.
fn read_slowly(edit connection: Connection, megabits: Int, command: Str, expected: [Text]) {
  began = Clock.monotonic()
  var bits = 0, seen = 0, has_typed = false
  while seen < expected.size {
    line = read_line(edit connection)
    if expected.get(seen) is some(choices) and choices.split('|').any(text => line.contains(text)) {
      seen += 1
    }

    if not has_typed and Clock.monotonic() - began >= 1s {
      connection.send("{command}\n")
      connection.flush()
      has_typed = true
    }

    bits += 8 * (line.size + 1)
    ahead = began + 1us * (bits / megabits) - Clock.monotonic()
    if ahead > 5ms { _ = tasks.sleep(ahead) }
  }

  _ = tasks.sleep(began + flood_time + 500ms - Clock.monotonic())
  connection.send("help\n")
  _ = read_to(edit connection, "Commands:")
}
