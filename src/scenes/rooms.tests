// Joining a room, dealing, and playing a game through.
import tasks
import server/scenarios { close }
import ../main { with_server }
import ./helpers {
  already_started, first_legal_move, game_is_on, join, may_not_rest, no_game, not_your_turn, pair,
  play_to_end, receive, room_is_full, say, send, start_game, trio, whose_turn, without_key,
}

test "players in a room hear who comes and goes, and those in another don't" with scenarios {
  with_server(() => {
    expect receive("cy").starts_with("A ROUND AGAINST ITSELF\n")
    expect without_key(send("cy", "join cellar cy\r\n"), "cellar") == "cy joins. In cellar: cy.\n"
    expect join("ann") == "ann joins. In attic: ann.\n"
    expect join("bob") == "bob joins. In attic: ann, bob.\n"
    expect receive("ann") == "bob joins. In attic: ann, bob.\n"

    expect send("ann", "leave\n") == "You leave attic.\n"
    expect receive("bob") == "ann leaves. In attic: bob.\n"
    expect join("ann") == "ann joins. In attic: bob, ann.\n"
    close("bob")
    expect receive("ann") == "bob leaves. In attic: ann.\n"
    expect receive("cy") == ""
  })
}

test "of six players who join at once, five get a seat" with scenarios {
  with_server(() => {
    replies = simulate(only: [], () => tasks.map_index(6, i => join("p{i}")))
    expect replies.count(reply => reply == room_is_full) == 1
    expect replies.count(reply => reply.contains(" joins.")) == 5
  })
}

test "a game needs two players" with scenarios {
  with_server(() => {
    _ = join("ann")
    expect send("ann", "start\n")
      == "! A round needs at least two players. To play the computer, join a room and type add.\n"
    for line in ["rest\n", "try e2\n", "hand\n", "sheet\n"] { expect send("ann", line) == no_game }
  })
}

test "players who all type start at once get one deal" with scenarios {
  with_server(() => {
    for name in trio { _ = join(name) }
    screens =
      simulate(only: [], () => tasks.map(trio, name => send(name, "start\n") + receive(name)))
    expect screens.all(screen => screen.count("The cards are dealt") == 1)
    expect screens.count(screen => screen.contains(already_started)) == 2
  })
}

test "two to five players finish a game, agree on how it went, and can play again" with scenarios {
  player_count = each(2..=5)
  names = List.filled_by(player_count, seat => "p{seat}")
  with_server(() => {
    turns = play_to_end(names, start_game(names), before_move: (mover, screens) => {
      expect screens.count(screen => screen.contains("It's p{mover}'s turn.")) == player_count - 1
    })

    for at in 1..turns.size {
      expect turns[at].mover == (turns[at - 1].mover + 1) % player_count
    }

    expect turns.last() is some(last) and last.screens.all(screen => screen == last.screens[0])
    expect whose_turn(say(names, 1, "start")) is not none
  })
}

test "a refused move is told only to its player, and changes nothing" with scenarios {
  with_server(() => {
    screens = start_game(pair)
    seat = whose_turn(screens) else panic("nobody has the turn")
    mover = pair[seat]
    before = send(mover, "hand\nsheet\n")
    missing = ["C4", "D4", "E4", "F4", "G4", "A4"].first_where(card => not before.contains(card))
      else panic("a hand has five cards")

    expect send(pair[1 - seat], "{first_legal_move(screens[1 - seat])}\n") == not_your_turn
    expect send(mover, "{missing}\n") == "! That card isn't in your hand.\n"
    expect send(mover, "rest\n") == may_not_rest
    expect send(mover, "start\n") == already_started
    expect join("cy") == game_is_on
    expect receive(pair[1 - seat]) == ""
    expect send(mover, "hand\nsheet\n") == before
  })
}
