// Plays many five-player games at once against the built server, over real sockets and with the
// longest names. In a second lot of games, everyone swaps whenever they may.
import net
import tasks
import server/listener { Connection }
import ./harness { first_legal_move, read_line, with_connection, with_server }

const room_count = 100
const seats = 5

fn main() {
  with_server(port => {
    play_rooms(port, 0, tries_swaps: false)
    play_rooms(port, room_count, tries_swaps: true)
  })
}

fn play_rooms(port: net.Port, first_room: Int, tries_swaps: Bool) {
  finales = tasks.map_index(room_count * seats, at => {
    with_connection(port, connection => play(edit connection, first_room * seats + at, tries_swaps))
  })

  for room in finales.chunks(seats) {
    if room.any(finale => finale != room[0]) { panic("players disagree on how their game ended") }
    bars = room[0].lines().count(line => line.starts_with("-----"))
    if bars != 12 { panic("a finished sheet has {bars} bars") }
  }

  if Set.of(finales).size != room_count { panic("two rooms had the same game") }
}

// Plays the first card that fits on each turn, and returns what's printed at the end of the game.
fn play(edit connection: Connection, player: Int, tries_swaps: Bool) -> Text {
  name = "player{player.zero_pad(6)}"
  connection.send("join room{(player / seats).zero_pad(8)} {name}\n")

  var hand = "", swap_count = 0
  loop {
    line = read_line(edit connection)
    if tries_swaps and line == "! You have no swaps left." {
      connection.send(first_legal_move(hand))
      continue
    }

    if line.starts_with("!") { panic("{name} was refused: {line}") }
    if line == "The round is complete." { break }
    if line.starts_with("{name} joins.") and line.count(",") == seats - 1 {
      connection.send("start\n")
    }

    if line.strip_prefix("Your hand: ") is some(cards) { hand = cards }
    if line.contains(" swaps their hand") { swap_count += 1 }
    if line.starts_with("Nothing fits") or line.starts_with("Play a card") {
      connection.send(if tries_swaps { "swap\n" } else { first_legal_move(hand) })
    }
  }

  if tries_swaps and swap_count != 2 * seats { panic("a game had {swap_count} swaps") }

  var finale = ""
  while not finale.ends_with("play again.\n") { finale.add("{read_line(edit connection)}\n") }

  finale
}
