// These tests run the real main on a simulated network and clock.
import sim
import tasks
import server/scenarios { checkpoint, close, run_command, send_sigterm }
import ./scenes/helpers {
  cut_off, expect_time_out, first_legal_move, hands_in, join, join_for_key, missed_the_end,
  movers_in, moves_in, no_game, no_room, no_seat, no_swaps, not_your_turn, out_of_time, pair,
  play_alone_to_end, play_to_end, receive, rejoin, rejoin_line, say, send, start_game, start_pair,
  wait_until, whose_turn,
}

pub fn with_server(options: Str = "", scenario: fn()) {
  arguments = "--listen 127.0.0.1:8090 {options}"
  scenarios.run(main, settings: arguments.words().list(), scenario)
}

test "a shutdown tells the players, and doesn't wait for them" with scenarios {
  with_server(() => {
    _ = join("ann")
    since = checkpoint()
    send_sigterm()
    expect since.exit_codes() == [0]
    expect checkpoint().at - since.at < 1000
    expect receive("ann") == "The server is shutting down.\n"
  })
}

test "a time that isn't a whole number in its range is a bad option" with scenarios {
  scenarios.run(main, autostart: false, () => {
    for option in [
      "--turn-time 0",
      "--turn-time 601",
      "--turn-time 1.5",
      "--keep-time 0",
      "--keep-time 3601",
      "--keep-time 1.5",
      "--keep-time 2s",
      "--keep-time",
    ] {
      outcome = run_command("--listen 127.0.0.1:8090 {option}")
      expect outcome.exit_code == 2 and outcome.stdout == ""
    }
  })
}

fn swapped(name: Str, left: Str) -> Text { "{name} swaps their hand, and has {left} left.\n" }

test "a person has two swaps in a game, and two again in the next" with scenarios {
  with_server(() => {
    (first, second) = start_pair()
    expect send(first.name, "swap\n").starts_with(swapped(first.name, "1 swap"))
    screen = send(first.name, "SWAP\n")
    expect screen == swapped(first.name, "no swaps") + send(first.name, "hand\n")
    expect send(first.name, "swap\n") == no_swaps
    expect hands_in(send(first.name, "hand\n")) == hands_in(screen)
    expect receive(second.name) == swapped(first.name, "1 swap") + swapped(first.name, "no swaps")

    names: List<Text> = [first.name, second.name]
    var screens = say(names, 0, first_legal_move(screen))
    expect send(first.name, "swap\n") == not_your_turn
    _ = play_to_end(names, screens)

    screens = say(names, 0, "start")
    if whose_turn(screens) == 1 { _ = say(names, 1, first_legal_move(screens[1])) }
    expect send(first.name, "swap\n").starts_with(swapped(first.name, "1 swap"))
  })
}

test "a swap is refused with a card, on another's turn, between games and outside a room"
    with scenarios {
  whole_hand = "! A swap changes your whole hand, so type just swap.\n"
  with_server(() => {
    (first, second) = start_pair()
    expect send(second.name, "swap\n") == not_your_turn
    for name in pair { expect send(name, "swap E2\n") == whole_hand }
    _ = send(first.name, "{first_legal_move(first.deal)}\n")
    _ = receive(second.name)
    expect send(second.name, "swap\n").starts_with(swapped(second.name, "1 swap"))

    _ = receive("cy")
    expect send("cy", "swap E2\nswap\n") == whole_hand + no_room
    _ = send("cy", "join cellar cy\n")
    expect send("cy", "swap E2\nswap\n") == whole_hand + no_game
  })
}

test "a swap leaves the turn's clock running, and the server doesn't use the other" with scenarios {
  with_server("--turn-time 3", () => {
    (first, second) = start_pair()
    wait_until(first.dealt_at + 2s)
    hand = copy hands_in(send(first.name, "swap\n"))[0]
    expect receive(second.name) == swapped(first.name, "1 swap")
    _ = expect_time_out(second.name, first.name, first.dealt_at + 3s)

    screen = receive(first.name)
    expect screen.cut_text("{out_of_time(first.name)}\n{first.name} plays ").1 is some(rest)
      and hand.words().has(rest[..2])
    _ = send(second.name, "{first_legal_move(send(second.name, "hand\n"))}\n")
    _ = receive(first.name)
    expect send(first.name, "swap\n").starts_with(swapped(first.name, "no swaps"))
  })
}

test "a seat keeps its swaps and its new cards while its player is away" with scenarios {
  with_server(() => {
    (first, second) = start_pair()
    after_swap = send(first.name, "swap\n")
    cut_off(second)
    cut_off(first)
    expect hands_in(rejoin(first)) == hands_in(after_swap)

    screen = send(first.name, "swap\n")
    expect screen.starts_with(swapped(first.name, "no swaps"))
    expect send(first.name, "swap\n") == no_swaps
    expect play_alone_to_end(first.name, screen).all(reply => not reply.contains(" swaps "))
  })
}

test "a computer waits through a swap, and never makes one" with scenarios {
  with_server(() => {
    _ = join("ann")
    var screen = send("ann", "add hard\nstart\n"), heard = copy screen
    for left in ["1 swap", "no swaps"] {
      screen = send("ann", "swap\n") + receive("ann")
      expect screen.starts_with(swapped("ann", left)) and moves_in(screen) == 0
      screen = send("ann", "{first_legal_move(screen)}\n")
      expect movers_in(screen) == ["ann", "bot1"]
      heard += screen
    }

    heard += play_alone_to_end("ann", screen).join("")
    expect not heard.contains("bot1 swaps")
  })
}

test "swaps that are sent from an old and a new connection at once make two" with scenarios {
  with_server(() => {
    (first, second) = start_pair()
    _ = simulate(
      only: [],
      () => tasks.all(
        () => send(first.name, "swap\nswap\n"),
        () => send("new", rejoin_line(first.deal) + "swap\nswap\n"),
      ),
    )

    expect receive(second.name).replace("{first.name} is back.\n", "")
      == swapped(first.name, "1 swap") + swapped(first.name, "no swaps")
  })
}

test "a swap that arrives just as time runs out is played from, or else is refused" with scenarios {
  lateness = Duration.from_ms(each(-1..=11) * 10)
  with_server("--turn-time 3", () => {
    (first, second) = start_pair()
    reply = simulate(only: [], () => {
      sim.set_max_delay(10ms)
      wait_until(first.dealt_at + 3s + lateness)
      send(first.name, "swap\n") + receive(first.name)
    })

    screen = receive(second.name)
    was_refused = reply.contains(not_your_turn)
    news = if was_refused { "" } else { swapped(first.name, "1 swap") }
    hand = hands_in(if was_refused { first.deal } else { reply })[0]
    expect screen.strip_prefix("{news}{out_of_time(first.name)}\n{first.name} plays ") is some(rest)
      and hand.words().has(rest[..2])
    expect moves_in(screen) == 1
  })
}

test "in a room of five, each person has both swaps, and five cards on every turn" with scenarios {
  names = List.filled_by(each(5, 2), seat => "p{seat}")
  with_server(() => {
    for name in names { _ = join(name) }
    _ = send("p0", "add\n".repeat(5 - names.size))
    var have_swapped = Set<Int>()
    _ = play_to_end(names, say(names, 0, "start"), before_move: (seat, screens) => {
      if have_swapped.add(seat) {
        for left in ["1 swap", "no swaps"] {
          screens = say(names, seat, "swap")
          news = swapped(names[seat], left)
          expect screens[seat].starts_with(news)
          expect screens.count(screen => screen == news) == names.size - 1
        }
      }

      expect send(names[seat], "swap\n") == no_swaps
      expect screens.all(screen => hands_in(screen).all(hand => hand.words().count() == 5))
    })

    expect have_swapped.size == names.size
  })
}

// Sends these lines 3,000 times, which is more news than the network and an outbox can hold for
// someone who isn't reading. Returns the replies.
fn flood(connection: Str, lines: Str) -> Text {
  List.filled_by(6, _ => send(connection, lines.repeat(500))).join("")
}

test "a flood of notices between games doesn't cost a slow reader her seat or her answer"
    with scenarios {
  (flooder, lines) = each(("bob", "add\nremove bot1\n"), ("zed", "join attic zed\nleave\n"))
  with_server(() => {
    for name in pair { _ = join(name) }
    replies = flood(flooder, lines)
    expect replies.count(" joins. ") == 3000 and not replies.contains("ann leaves.")
    expect send("ann", "sheet\n").ends_with(no_game)

    _ = receive("bob")
    _ = send("bob", "start\n")
    expect hands_in(receive("ann")).size == 1
  })
}

test "a flood of notices during a game doesn't cost a slow reader her seat or a move"
    with scenarios {
  with_server(() => {
    (first, second) = start_pair()
    lines = "leave\n" + rejoin_line(second.deal)
    expect flood(second.name, lines).count("{second.name} is back.\n") == 3000
    expect movers_in(send(first.name, "{first_legal_move(first.deal)}\n")) == [first.name]
    expect movers_in(receive(second.name)) == [first.name]
  })
}

test "a slow reader who is behind on notices is still shown each move, and her turn"
    with scenarios {
  with_server("--turn-time 30", () => {
    (first, second) = start_pair()
    _ = flood(second.name, "leave\n" + rejoin_line(second.deal))
    wait_until(first.dealt_at + 31s)
    _ = send(second.name, "{first_legal_move(receive(second.name))}\n")

    screen = receive(first.name)
    expect movers_in(screen) == [first.name, second.name]
    expect screen.contains(out_of_time(first.name)) and screen.contains("Your turn")
  })
}

// Has bob finish a game after ann is cut off. Returns her key, and the end as he was shown it.
fn finish_without_ann() -> (Text, Text) {
  key = rejoin_line(start_game(pair)[0])
  close("ann")
  _ = receive("bob")
  screen = play_alone_to_end("bob", send("bob", "hand\n")).join("")
  (key, screen[screen.find_bytes("The round is complete.") else panic("it isn't over")..])
}

test "a player who missed the end of a game is told so, and can see the result" with scenarios {
  with_server(() => {
    (key, ending) = finish_without_ann()
    expect ending.ends_with("Type start to play again.\n")
    _ = receive("ann")
    expect send("ann", key) == missed_the_end
    expect send("ann", key.replace("attic", "cellar")) == no_seat
    expect rejoin_line(join_for_key("ann")) != key
    expect receive("bob") == "ann joins. In attic: bob, ann.\n"

    expect say(pair, 0, "sheet") == [ending, ""]
    expect send("bob", "sheet\n") == ending
    _ = send("bob", "add\n")
    expect send("bob", "sheet\n") == ending
    expect send("bob", "hand\ntry e2\n") == no_game.repeat(2)
  })
}

test "the result goes at the next deal, but not at a refused one" with scenarios {
  with_server(() => {
    (key, ending) = finish_without_ann()
    expect send("bob", "start\n").starts_with("! A round needs at least two players.")
    expect send("bob", "sheet\n") == ending

    _ = join("ann")
    _ = send("bob", "start\n")
    expect send("bob", "sheet\n").ends_with("Scores: bob 0, ann 0.\n")
    _ = receive("new")
    expect send("new", key) == no_seat
  })
}

test "the result goes when its room closes" with scenarios {
  with_server(() => {
    (key, _) = finish_without_ann()
    _ = join("ann")
    for name in pair { _ = send(name, "leave\n") }
    _ = receive("new")
    expect send("new", key) == no_seat
    _ = join("cy")
    expect send("cy", "sheet\n") == no_game and send("new", key) == no_seat
  })
}
