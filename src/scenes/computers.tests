// Adding, removing and playing against computers.
import tasks
import server/scenarios { close, wait }
import ../main { with_server }
import ./helpers {
  first_legal_move, game_is_on, join, movers_in, moves_in, name_is_taken, no_room, pair,
  play_alone_to_end, receive, rejoin_line, room_is_full, say, send, silent_too_long, trio,
  whose_turn,
}

// Seats ann with four computers.
fn join_with_computers() {
  _ = join("ann")
  _ = send("ann", "add easy\nadd\nadd hard\nadd hard\n")
}

test "computers are seated, listed and removed, and take their voices in order" with scenarios {
  with_server(() => {
    _ = join("ann")
    expect send("ann", "add\n") == "bot1 joins. In attic: ann, bot1 (normal computer).\n"
    expect send("ann", "ADD Hard\n")
      == "bot2 joins. In attic: ann, bot1 (normal computer), bot2 (hard computer).\n"
    _ = join("bob")
    _ = receive("ann")
    for screen in say(pair, 1, "remove BOT1") {
      expect screen == "bot1 leaves. In attic: ann, bot2 (hard computer), bob.\n"
    }

    expect send("ann", "start\n").contains(
      "  bot2's voice follows 2 bars behind.\n  bob's voice follows 5 bars behind.\n"
        + "Each turn has 120 seconds.\n"
    )
  })
}

test "a computer takes the lowest free name, and a bad add or remove is refused" with scenarios {
  no_computer = "! No computer in this room has that name.\n"
  no_level = "! A level is easy, normal or hard.\n"
  with_server(() => {
    _ = join("ann")
    _ = join("Bot1")
    _ = receive("ann")
    expect send("ann", "add easy\n") == "bot2 joins. In attic: ann, Bot1, bot2 (easy computer).\n"
    expect send("ann", "remove bot1\nremove zed\nremove\n") == no_computer.repeat(3)
    expect send("ann", "add expert\nadd easy easy\n") == no_level.repeat(2)
    expect join("BOT2") == name_is_taken

    _ = send("ann", "add\nadd\nremove bot3\n")
    expect send("ann", "add\n").starts_with("bot3 joins.")
    expect send("ann", "add\n") == room_is_full
    expect join("cy") == room_is_full

    _ = send("ann", "start\n")
    expect send("ann", "add\nremove bot2\nremove zed\n") == game_is_on.repeat(3)
    expect send("ann", "add expert\nremove\n") == no_level + no_computer
    expect send("cy", "add\nremove bot2\n") == no_room.repeat(2)
  })
}

test "people who add and remove computers at once never overfill a room" with scenarios {
  with_server(() => {
    for name in trio { _ = join(name) }
    for name in trio { _ = receive(name) }
    for (line, news, refusal, accepted) in [
      ("add\n", " joins.", room_is_full, 2),
      ("remove bot1\n", " leaves.", "! No computer", 1),
    ] {
      screens = simulate(only: [], () => tasks.map(trio, name => send(name, line) + receive(name)))
      expect screens.all(screen => screen.count(news) == accepted)
      expect screens.count(screen => screen.contains(refusal)) == 3 - accepted
    }

    expect join("di") == "di joins. In attic: ann, bob, cy, bot2 (normal computer), di.\n"
  })
}

test "a person plays a computer to the end, and it stays for the next game" with scenarios {
  level = each("easy", "normal", "hard")
  with_server(() => {
    _ = join("ann")
    _ = send("ann", "add {level}\n")
    for _ in 0..4 {
      screen = send("ann", "start\n")
      expect screen.count("come back with: ") == 1
      (before_key, after_key) = screen.cut_text("come back with: ")
      expect moves_in(before_key) == 0 and moves_in(screen) == screen.count("\nbot1 plays ") <= 1
      expect after_key is some(rest) and rest.contains("Your turn")

      for reply in play_alone_to_end("ann", screen) {
        movers = movers_in(reply)
        expect movers == ["ann", "bot1"] or (movers == ["ann"] and not reply.contains("Your turn"))
      }
    }

    expect join("cy") == "cy joins. In attic: ann, bot1 ({level} computer), cy.\n"
  })
}

test "a game against computers is kept as it stands, until its person leaves" with scenarios {
  with_server(() => {
    join_with_computers()
    key = rejoin_line(send("ann", "start\n"))
    before = send("ann", "hand\nsheet\n")
    close("ann")
    expect join("cy") == game_is_on
    wait(2s)

    _ = receive("new")
    screen = send("new", key)
    expect screen.starts_with("ann is back.\n") and moves_in(screen) == 0
    expect send("new", "hand\nsheet\n") == before
    _ = send("new", "leave\n")
    expect join("cy") == "cy joins. In attic: cy.\n"
  })
}

test "computers don't hold a room open between games, or past the keep time" with scenarios {
  has_started = each(false, true)
  with_server("--keep-time 2", () => {
    join_with_computers()
    if has_started { _ = send("ann", "start\n") }
    close("ann")
    if has_started { wait(4s) }
    expect join("cy") == "cy joins. In attic: cy.\n"
  })
}

test "when a kept game resumes, the absent and the computers move in turn" with scenarios {
  with_server(() => {
    _ = join("ann")
    _ = send("ann", "add\n")
    _ = join("bob")
    screens = say(pair, 0, "start")
    if whose_turn(screens) == 1 { _ = say(pair, 1, first_legal_move(screens[1])) }
    close("bob")
    wait(1s)
    close("ann")
    wait(1s)

    screen = send("new", rejoin_line(screens[1]))
    expect movers_in(screen) == ["ann", "bot1"] and screen.contains("Your turn")
  })
}

test "an hour of silence still cuts off a person who plays alone, and their game is kept"
    with scenarios {
  with_server(() => {
    join_with_computers()
    key = rejoin_line(send("ann", "start\n"))
    wait(61m)
    expect receive("ann") == silent_too_long
    expect send("new", key).contains("ann is back.\n")
  })
}
