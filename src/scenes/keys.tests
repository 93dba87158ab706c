// Taking a seat back with its key, in a game and between games.
import tasks
import server/scenarios { close }
import ../main { with_server }
import ./helpers {
  already_in_a_room, first_legal_move, game_is_on, hands_in, join, join_for_key, last_words,
  missed_the_end, movers_in, no_seat, pair, play_to_end, receive, rejoin_line, room_is_full, say,
  seat_has_moved, send, start_game, start_pair, trio, whose_turn, without_key,
}

// Sends ann's key on a new connection while there's no game, and she and bob are in the attic.
fn move_seat(key: Str, from: Str, to: Str) {
  _ = receive(to)
  expect send(to, key) == "ann is back. In attic: ann, bob.\n"
  expect receive("bob") == "ann is back. In attic: ann, bob.\n"
  expect last_words(from) == seat_has_moved
}

test "a player comes back to their own hand with their key, and nobody else does" with scenarios {
  with_server(() => {
    screens = start_game(pair)
    seat = 1 - (whose_turn(screens) else panic("nobody has the turn"))
    expect rejoin_line(screens[0]) != rejoin_line(screens[1])
    close(pair[seat])

    _ = receive("new")
    for line in [
      "rejoin attic {"0".repeat(32)}\n",
      rejoin_line(screens[seat]).replace("attic", "cellar"),
    ] {
      expect send("new", line) == no_seat
    }

    screen = send("new", rejoin_line(screens[seat]))
    expect screen.starts_with("{pair[seat]} is back.\nScores: ann 0, bob 0.\n")
    expect hands_in(screen) == hands_in(screens[seat])

    _ = send(pair[1 - seat], "{first_legal_move(screens[1 - seat])}\n")
    expect receive("new").contains("Your turn")
  })
}

test "a player whose connection dies before the deal gets in with the key from joining"
    with scenarios {
  with_server(() => {
    welcome = join_for_key("ann")
    expect welcome.starts_with(
      "ann joins. In attic: ann.\nIf you're cut off, come back with: rejoin attic "
    )
    expect welcome.lines().size == 2
    _ = join("bob")
    expect receive("ann") == "bob joins. In attic: ann, bob.\n"
    _ = send("bob", "start\n")

    _ = receive("new")
    screen = send("new", rejoin_line(welcome))
    expect screen == "ann is back.\nScores: ann 0, bob 0.\n" + send("new", "hand\n")
  })
}

test "a key moves its seat before a game and after it, and the seat keeps its place"
    with scenarios {
  with_server(() => {
    key = rejoin_line(join_for_key("ann"))
    _ = join("bob")
    _ = receive("ann")
    move_seat(key, "ann", "second")
    _ = receive("cy")
    expect send("cy", "rejoin attic {"0".repeat(32)}\n") == no_seat

    names: List<Text> = ["second", "bob"]
    screens = say(names, 1, "start")
    expect screens[0].contains("ann's voice leads.") and rejoin_line(screens[0]) == key
    _ = play_to_end(names, screens)

    move_seat(key, "second", "third")
  })
}

test "a room's name and a key ignore case, and a player's name keeps its capitals" with scenarios {
  with_server(() => {
    for name in ["old", "new"] { _ = receive(name) }
    welcome = send("old", "join ATTIC Ann\n")
    expect without_key(welcome, "attic") == "Ann joins. In attic: Ann.\n"
    expect send("new", rejoin_line(welcome).upper_ascii()) == "Ann is back. In attic: Ann.\n"
    expect last_words("old") == seat_has_moved
  })
}

test "a key opens its seat in a full room, where its player's name doesn't" with scenarios {
  with_server(() => {
    key = rejoin_line(join_for_key("ann"))
    _ = send("ann", "add easy\n".repeat(4))
    for name in ["second", "third"] { _ = receive(name) }
    expect send("second", "join attic ann\n") == room_is_full
    expect send("second", key)
      == "ann is back. In attic: ann, bot1 (easy computer), bot2 (easy computer), "
        + "bot3 (easy computer), bot4 (easy computer).\n"

    _ = send("second", "start\n")
    expect send("third", "join attic ann\n") == game_is_on
  })
}

test "a key that's sent from another room, or for another room, changes nothing" with scenarios {
  with_server(() => {
    key = rejoin_line(join_for_key("ann"))
    _ = send("bob", "join den bob\n")
    expect send("bob", key) == already_in_a_room
    expect send("bob", "add\n") == "bot1 joins. In den: bob, bot1 (normal computer).\n"

    _ = receive("new")
    expect send("new", key.replace("attic", "den")) == no_seat
    expect receive("ann") == ""
  })
}

test "a key lasts into the next game, but not after its seat is freed" with scenarios {
  with_server(() => {
    keys = start_game(trio).map(screen => rejoin_line(screen))
    _ = say(trio, 2, "leave")
    _ = play_to_end(pair, pair.map(name => send(name, "hand\n")))

    expect send("cy", keys[2]) == missed_the_end
    _ = say(pair, 0, "start")
    expect send("cy", keys[2]) == no_seat
    expect send("cy", keys[1]).starts_with("bob is back.\n")
  })
}

test "a seat that's left between games is freed, and its key opens nothing" with scenarios {
  way = each("leave", "quit", "drop")
  with_server(() => {
    key = rejoin_line(join_for_key("ann"))
    _ = join("bob")
    if way == "drop" { close("ann") } else { _ = send("ann", "{way}\n") }
    _ = receive("new")
    expect send("new", key) == no_seat
    expect rejoin_line(send("new", "join attic ann\n")) != key
    _ = receive("other")
    expect send("other", key) == no_seat
  })
}

test "when connections claim one seat at once, just one of them is left in it" with scenarios {
  with_server(() => {
    screens = start_game(pair)
    claimants: List<Text> = ["x", "y", "z"]
    heard =
      simulate(only: [], () => tasks.map(claimants, name => send(name, rejoin_line(screens[0]))))

    expect receive("ann") == seat_has_moved
    expect List
        .filled_by(3, i => heard[i] + receive(claimants[i]))
        .count(text => text.contains(seat_has_moved))
      == 2
    expect receive("bob") == "ann is back.\n".repeat(3)
  })
}

test "a card that's sent from an old and a new connection at once is played once" with scenarios {
  with_server(() => {
    screens = start_game(pair)
    seat = whose_turn(screens) else panic("nobody has the turn")
    move = "{first_legal_move(screens[seat])}\n"
    _ = simulate(
      only: [],
      () => tasks.all(
        () => send(pair[seat], move),
        () => send("new", rejoin_line(screens[seat]) + move),
      ),
    )

    heard = receive(pair[1 - seat])
    expect heard.count(" plays ") == 1 and heard.contains("\n{pair[seat]} plays ")
    expect send("new", "hand\n").ends_with("It's {pair[1 - seat]}'s turn.\n")
  })
}

test "a game survives two connections that each send its last player's key twice" with scenarios {
  with_server(() => {
    key = rejoin_line(start_game(pair)[0])
    _ = send("bob", "quit\n")
    claimants: List<Text> = ["x", "y"]
    for name in claimants { _ = receive(name) }
    _ = simulate(only: [], () => tasks.map(claimants, name => send(name, key + key)))

    expect claimants.count(name => send(name, "hand\n").contains("Your hand: ")) == 1
  })
}

test "a key that's sent twice as the cards are dealt leaves one connection with the hand"
    with scenarios {
  with_server(() => {
    key = rejoin_line(join_for_key("ann"))
    _ = join("bob")
    _ = simulate(
      only: [],
      () => tasks.all(() => send("x", key), () => send("y", key), () => send("bob", "start\n")),
    )

    expect receive("ann").ends_with(seat_has_moved)
    for name in ["x", "y"] { _ = receive(name) }
    expect ["x", "y"].count(name => send(name, "hand\n").contains("Your hand: ")) == 1
  })
}

test "a player who sends leave and rejoin together is told of a move that's made meanwhile"
    with scenarios {
  line_end = each("\n", "\r\n")
  with_server(() => {
    (first, second) = start_pair()
    lines = "leave\n{rejoin_line(second.deal)}".replace("\n", line_end)
    (screen, _) = simulate(
      only: [],
      () => tasks.all(
        () => send(second.name, lines.repeat(20)) + receive(second.name),
        () => send(first.name, "{first_legal_move(first.deal)}\n"),
      ),
    )

    expect screen.count("{second.name} is back.\n") == 20
    expect movers_in(screen).first() == first.name
  })
}
