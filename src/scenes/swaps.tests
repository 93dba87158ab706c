// Swapping a hand.
import sim
import tasks
import server/scenarios
import ../main { with_server }
import ./helpers {
  cut_off, expect_time_out, first_legal_move, hands_in, join, movers_in, moves_in, no_game, no_room,
  no_swaps, not_your_turn, out_of_time, pair, play_alone_to_end, play_to_end, receive, rejoin,
  rejoin_line, say, send, start_pair, wait_until, whose_turn,
}

fn swapped(name: Str, left: Str) -> Text { "{name} swaps their hand, and has {left} left.\n" }

test "a person has two swaps in a game, and two again in the next" with scenarios {
  with_server(() => {
    (first, second) = start_pair()
    expect send(first.name, "swap\n").starts_with(swapped(first.name, "1 swap"))
    screen = send(first.name, "SWAP\n")
    expect screen == swapped(first.name, "no swaps") + send(first.name, "hand\n")
    expect send(first.name, "swap\n") == no_swaps
    expect hands_in(send(first.name, "hand\n")) == hands_in(screen)
    expect receive(second.name) == swapped(first.name, "1 swap") + swapped(first.name, "no swaps")

    names: List<Text> = [first.name, second.name]
    var screens = say(names, 0, first_legal_move(screen))
    expect send(first.name, "swap\n") == not_your_turn
    _ = play_to_end(names, screens)

    screens = say(names, 0, "start")
    if whose_turn(screens) == 1 { _ = say(names, 1, first_legal_move(screens[1])) }
    expect send(first.name, "swap\n").starts_with(swapped(first.name, "1 swap"))
  })
}

test "in a room of five, each person has both swaps, and five cards on every turn" with scenarios {
  names = List.filled_by(each(5, 2), seat => "p{seat}")
  with_server(() => {
    for name in names { _ = join(name) }
    _ = send("p0", "add\n".repeat(5 - names.size))
    var have_swapped = Set<Int>()
    _ = play_to_end(names, say(names, 0, "start"), before_move: (seat, screens) => {
      if have_swapped.add(seat) {
        for left in ["1 swap", "no swaps"] {
          screens = say(names, seat, "swap")
          news = swapped(names[seat], left)
          expect screens[seat].starts_with(news)
          expect screens.count(screen => screen == news) == names.size - 1
        }
      }

      expect send(names[seat], "swap\n") == no_swaps
      expect screens.all(screen => hands_in(screen).all(hand => hand.words().count() == 5))
    })

    expect have_swapped.size == names.size
  })
}

test "a swap is refused with a card, on another's turn, between games and outside a room"
    with scenarios {
  whole_hand = "! A swap changes your whole hand, so type just swap.\n"
  with_server(() => {
    (first, second) = start_pair()
    expect send(second.name, "swap\n") == not_your_turn
    for name in pair { expect send(name, "swap E2\n") == whole_hand }
    _ = send(first.name, "{first_legal_move(first.deal)}\n")
    _ = receive(second.name)
    expect send(second.name, "swap\n").starts_with(swapped(second.name, "1 swap"))

    _ = receive("cy")
    expect send("cy", "swap E2\nswap\n") == whole_hand + no_room
    _ = send("cy", "join cellar cy\n")
    expect send("cy", "swap E2\nswap\n") == whole_hand + no_game
  })
}

test "a swap leaves the turn's clock running, and the server doesn't use the other" with scenarios {
  with_server("--turn-time 3", () => {
    (first, second) = start_pair()
    wait_until(first.dealt_at + 2s)
    hand = copy hands_in(send(first.name, "swap\n"))[0]
    expect receive(second.name) == swapped(first.name, "1 swap")
    _ = expect_time_out(second.name, first.name, first.dealt_at + 3s)

    screen = receive(first.name)
    expect screen.cut_text("{out_of_time(first.name)}\n{first.name} plays ").1 is some(rest)
      and hand.words().has(rest[..2])
    _ = send(second.name, "{first_legal_move(send(second.name, "hand\n"))}\n")
    _ = receive(first.name)
    expect send(first.name, "swap\n").starts_with(swapped(first.name, "no swaps"))
  })
}

test "a seat keeps its swaps and its new cards while its player is away" with scenarios {
  with_server(() => {
    (first, second) = start_pair()
    after_swap = send(first.name, "swap\n")
    cut_off(second)
    cut_off(first)
    expect hands_in(rejoin(first)) == hands_in(after_swap)

    screen = send(first.name, "swap\n")
    expect screen.starts_with(swapped(first.name, "no swaps"))
    expect send(first.name, "swap\n") == no_swaps
    expect play_alone_to_end(first.name, screen).all(reply => not reply.contains(" swaps "))
  })
}

test "a computer waits through a swap, and never makes one" with scenarios {
  with_server(() => {
    _ = join("ann")
    var screen = send("ann", "add hard\nstart\n"), heard = copy screen
    for left in ["1 swap", "no swaps"] {
      screen = send("ann", "swap\n") + receive("ann")
      expect screen.starts_with(swapped("ann", left)) and moves_in(screen) == 0
      screen = send("ann", "{first_legal_move(screen)}\n")
      expect movers_in(screen) == ["ann", "bot1"]
      heard += screen
    }

    heard += play_alone_to_end("ann", screen).join("")
    expect not heard.contains("bot1 swaps")
  })
}

test "swaps that are sent from an old and a new connection at once make two" with scenarios {
  with_server(() => {
    (first, second) = start_pair()
    _ = simulate(
      only: [],
      () => tasks.all(
        () => send(first.name, "swap\nswap\n"),
        () => send("new", rejoin_line(first.deal) + "swap\nswap\n"),
      ),
    )

    expect receive(second.name).replace("{first.name} is back.\n", "")
      == swapped(first.name, "1 swap") + swapped(first.name, "no swaps")
  })
}

test "a swap that arrives just as time runs out is played from, or else is refused" with scenarios {
  lateness = Duration.from_ms(each(-1..=11) * 10)
  with_server("--turn-time 3", () => {
    (first, second) = start_pair()
    reply = simulate(only: [], () => {
      sim.set_max_delay(10ms)
      wait_until(first.dealt_at + 3s + lateness)
      send(first.name, "swap\n") + receive(first.name)
    })

    screen = receive(second.name)
    was_refused = reply.contains(not_your_turn)
    news = if was_refused { "" } else { swapped(first.name, "1 swap") }
    hand = hands_in(if was_refused { first.deal } else { reply })[0]
    expect screen.strip_prefix("{news}{out_of_time(first.name)}\n{first.name} plays ") is some(rest)
      and hand.words().has(rest[..2])
    expect moves_in(screen) == 1
  })
}
