// Playing for those who have gone, and keeping a game when everyone has.
import tasks
import server/scenarios { close, wait }
import ../main { with_server }
import ./helpers {
  cut_off, game_is_on, hands_in, join, no_seat, pair, play_alone_to_end, receive, rejoin,
  rejoin_line, send, silent_too_long, start_game, start_pair, trio, whose_turn,
}

test "the server plays for a player whose connection drops, and frees the seat at the end"
    with scenarios {
  goes_on_own_turn = each(true, false)
  with_server(() => {
    screens = start_game(pair)
    opener = whose_turn(screens) else panic("nobody has the turn")
    gone = if goes_on_own_turn { opener } else { 1 - opener }
    stayer = pair[1 - gone]
    close(pair[gone])
    expect receive(stayer)
      .starts_with("{pair[gone]} leaves, and the server will play their cards.\n")

    _ = play_alone_to_end(stayer, send(stayer, "hand\n"))
    expect join("cy") == "cy joins. In attic: {stayer}, cy.\n"
  })
}

test "a game ends when all of its players quit at once" with scenarios {
  with_server(() => {
    _ = start_game(pair)
    _ = simulate(only: [], () => tasks.map(pair, name => send(name, "quit\n")))
    expect join("cy") == "cy joins. In attic: cy.\n"
  })
}

test "a room closes at once if every player last went by leave or quit" with scenarios {
  was_once_cut_off = each(false, true)
  with_server(() => {
    (first, second) = start_pair()
    if was_once_cut_off {
      cut_off(second)
      _ = rejoin(second)
    }

    _ = send(second.name, "leave\n")
    _ = send(first.name, "quit\n")
    expect join("cy") == "cy joins. In attic: cy.\n"
  })
}

test "a game is kept as it stands when everyone is cut off" with scenarios {
  with_server(() => {
    (first, second) = start_pair()
    expect first.deal.contains("bob's voice follows 2 bars behind.\nEach turn has 120 seconds.\n")
    cut_off(second)
    cut_off(first)
    expect join("cy") == game_is_on

    screen = rejoin(first)
    expect screen.starts_with(
      "{first.name} is back.\nScores: ann 0, bob 0.\n\nYour turn, at bar 1, beat 1.\n"
    )
    expect hands_in(screen) == hands_in(first.deal)
  })
}

test "any key resumes a kept game, and the server then plays for whoever is away" with scenarios {
  with_server(() => {
    (first, second) = start_pair()
    cut_off(second)
    cut_off(first)

    screen = rejoin(second)
    expect screen.starts_with(
      "{second.name} is back.\nScores: ann 0, bob 0.\nYour hand: {hands_in(second.deal)[0]}\n"
        + "It's {first.name}'s turn.\n\n{first.name} plays "
    )
    expect screen.count(" plays ") == 1 and screen.contains(" at bar 1, beat 1, against no note")
    expect screen.count("Your turn") == 1
    expect rejoin(first).starts_with("{first.name} is back.\n")
  })
}

test "a game is kept for a player who was cut off, even if the last one quits" with scenarios {
  with_server(() => {
    (first, second) = start_pair()
    cut_off(second)
    _ = send(first.name, "quit\n")
    expect rejoin(second).starts_with("{second.name} is back.\n")
  })
}

test "a game is kept for a player who quit, came back and was then cut off" with scenarios {
  with_server(() => {
    (first, second) = start_pair()
    _ = send(second.name, "quit\n")
    close(second.name)
    _ = rejoin(second)
    _ = send(first.name, "leave\n")
    cut_off(second)
    expect rejoin(first).starts_with("{first.name} is back.\n")
  })
}

test "players who drop at once, and then rejoin at once, all get their seats" with scenarios {
  with_server(() => {
    screens = start_game(trio)
    _ = simulate(only: [], () => tasks.map(trio, name => close(name)))
    wait(1s)
    _ = simulate(
      only: [],
      () => tasks.map_index(3, seat => send(trio[seat], rejoin_line(screens[seat]))),
    )

    expect trio.all(name => send(name, "hand\n").contains("Your hand: "))
  })
}

test "an hour of silence still cuts a player off, and their game is kept" with scenarios {
  with_server("--turn-time 600", () => {
    (first, second) = start_pair()
    wait(61m)
    for name in pair {
      expect receive(name).ends_with(silent_too_long)
      close(name)
    }

    expect rejoin(second).starts_with("{second.name} is back.\n")
    expect rejoin(first).starts_with("{first.name} is back.\n")
  })
}

test "a room closes when its game has been kept for the time that's given" with scenarios {
  with_server("--keep-time 2", () => {
    (first, second) = start_pair()
    cut_off(second)
    close(first.name)
    wait(4s)
    expect rejoin(first) == no_seat and rejoin(second) == no_seat
    expect join("cy") == "cy joins. In attic: cy.\n"
  })
}

test "a game is kept for ten minutes, afresh each time that its room empties" with scenarios {
  with_server(() => {
    (first, second) = start_pair()
    cut_off(second)
    for _ in 0..2 {
      close(first.name)
      wait(599s)
      expect rejoin(first).starts_with("{first.name} is back.\n")
    }

    close(first.name)
    wait(600.5s)
    expect rejoin(first) == no_seat
  })
}
