// How long a turn lasts, and what happens when it runs out.
import random
import sim
import server/scenarios { close, move_clock, wait }
import ../main { with_server }
import ./helpers {
  cut_off, elapsed, expect_time_out, first_legal_move, join, may_not_rest, movers_in, moves_in,
  not_your_turn, out_of_time, pair, play_to_end, receive, rejoin, rejoin_line, say, send,
  start_pair, trio, wait_until, whose_turn,
}

// A game of three, as its players see it. A seat has no connection while its player is away.
data Sitting { keys: List<Text>, connections: List<Text?>, turn_began: Duration }

fn Sitting.connection(self, seat: Int) -> Text {
  @connections[seat] else panic("that player is away")
}

fn Sitting.hand(self, seat: Int) -> Text {
  connection = @connections[seat] else return ""
  _ = receive(connection)
  send(connection, "hand\n")
}

fn Sitting.drop(edit self, seat: Int) {
  if @connections[seat].take() is some(connection) { close(connection) }
  wait(100ms)
}

fn Sitting.rejoin(edit self, seat: Int) {
  connection = "{trio[seat]} at {elapsed()}"
  expect send(connection, @keys[seat]).contains("{trio[seat]} is back.")
  @connections[seat] = connection
}

// Does anything but end the turn of `mover`. Only a pause with nobody connected restarts it.
fn Sitting.meddle(edit self, mover: Int, edit rng: random.Rng) {
  seat = rng.below(3)
  match rng.below(8) {
    0 => {
      for other in [mover + 1, mover + 2, mover] { @drop(other % 3) }
      wait(Duration.from_seconds(rng.below(300)))
      @turn_began = elapsed()
      @rejoin(mover)
    }
    1 if seat != mover => @drop(seat)
    2 | 3 => @rejoin(seat)
    else => if @connections[seat] is some(connection) {
      line = rng.choice(["hand", "sheet", "try e2", "", "play h9", "start", "rules"]) else ""
      _ = send(connection, "{line}\n")
    }
  }
}

test "the server plays for a connected player who doesn't move for two minutes" with scenarios {
  with_server(() => {
    (first, second) = start_pair()
    wait(121s)

    screen = receive(second.name)
    expect screen.starts_with("{out_of_time(first.name)}\n{first.name} plays ")
    expect moves_in(screen) == 1 and screen.contains("Your turn")
    expect receive(first.name).starts_with(out_of_time(first.name))
    expect send(first.name, "hand\n").ends_with("It's {second.name}'s turn.\n")
  })
}

test "questions, refusals and a new connection don't restart the clock" with scenarios {
  with_server("--turn-time 3", () => {
    (first, second) = start_pair()
    wait_until(first.dealt_at + 1s)
    expect send(first.name, "hand\n\nrest\n").ends_with(may_not_rest)
    wait_until(first.dealt_at + 2s)
    _ = send("new", rejoin_line(first.deal))
    expect receive(second.name) == "{first.name} is back.\n"

    turn_began = expect_time_out(second.name, first.name, first.dealt_at + 3s)
    screen = receive("new")
    expect screen.starts_with(out_of_time(first.name)) and moves_in(screen) == 1
    expect send("new", "{first_legal_move(screen)}\n") == not_your_turn
    _ = expect_time_out(second.name, second.name, turn_began + 3s)
  })
}

test "no clock runs on a kept game's turn, which has its full time when it resumes" with scenarios {
  with_server("--turn-time 3", () => {
    (first, second) = start_pair()
    wait_until(first.dealt_at + 1s)
    cut_off(second)
    cut_off(first)
    wait_until(first.dealt_at + 8s)
    screen = rejoin(first)
    expect screen.contains("Your turn, at bar 1, beat 1.") and moves_in(screen) == 0
    _ = expect_time_out(first.name, first.name, first.dealt_at + 11s)
  })
}

test "the turn after a player leaves on their own has its full time" with scenarios {
  with_server("--turn-time 3", () => {
    (first, second) = start_pair()
    wait_until(first.dealt_at + 2s)
    close(first.name)
    expect receive(second.name).contains("Your turn")
    _ = expect_time_out(second.name, second.name, first.dealt_at + 5s)
  })
}

test "a change of the date doesn't shorten or lengthen a turn" with scenarios {
  change = each(24h, -24h)
  with_server("--turn-time 3", () => {
    (first, _) = start_pair()
    move_clock(change)
    _ = expect_time_out(first.name, first.name, first.dealt_at + 3s)
  })
}

test "a game in which nobody types plays to its end, and another can be dealt" with scenarios {
  with_server("--turn-time 1", () => {
    (first, _) = start_pair()
    expect first.deal.contains("\nEach turn has 1 second.\n")
    wait(2m)

    for name in pair {
      screen = receive(name)
      expect screen.ends_with("Type start to play again.\n")
      turns = screen.split_text(" is out of time, and the server plays for them.\n").list()
      expect moves_in(turns[0]) == 0 and turns[1..].all(turn => moves_in(turn) == 1)
    }

    expect say(pair, 1, "start").all(screen => screen.contains("The cards are dealt"))
  })
}

test "a move that arrives just as time runs out leaves its turn with one move" with scenarios {
  lateness = Duration.from_ms(each(-1..=11) * 10)
  with_server("--turn-time 3", () => {
    (first, second) = start_pair()
    reply = simulate(only: [], () => {
      sim.set_max_delay(10ms)
      wait_until(first.dealt_at + 3s + lateness)
      send(first.name, "{first_legal_move(first.deal)}\n") + receive(first.name)
    })

    screen = receive(second.name)
    expect moves_in(screen) == 1 and screen.count("Your turn") == 1
    expect screen.starts_with(out_of_time(first.name)) == reply.contains(not_your_turn)
  })
}

test "each turn has its full time and no more, whatever the players do meanwhile" with scenarios {
  var rng = random.new(each(0..12))
  with_server(() => {
    for name in trio { _ = join(name) }
    turn_began = elapsed()
    keys = say(trio, 0, "start").map(screen => rejoin_line(screen))
    var game = Sitting { keys, connections: trio.map(name => some(copy name)), turn_began }

    for _ in 0..4 {
      mover =
        whose_turn(List.filled_by(3, seat => game.hand(seat))) else panic("nobody has the turn")
      prompt = game.hand(mover)
      for _ in 0..rng.below(9) {
        wait(Duration.from_ms(rng.below(10_000)))
        game.meddle(mover, edit rng)
      }

      expect game.hand(mover) == prompt
      if rng.below(3) == 0 {
        game.turn_began = elapsed()
        expect moves_in(send(game.connection(mover), "{first_legal_move(prompt)}\n")) > 0
      } else {
        game.turn_began =
          expect_time_out(game.connection(mover), trio[mover], game.turn_began + 120s)
      }
    }
  })
}

test "a game that's dealt to one person has no clock, but the next may have" with scenarios {
  with_server("--turn-time 1", () => {
    _ = join("ann")
    _ = send("ann", "add hard\n")
    screen = send("ann", "start\n")
    expect screen.contains(" bars behind.\nTurns have no time limit.\n")
    expect not screen.contains("Each turn has")
    _ = play_to_end(["ann"], [screen], before_move: (_, _) => {
      wait(3s)
      expect receive("ann") == ""
    })

    _ = join("bob")
    expect send("ann", "start\n").contains("\nEach turn has 1 second.\n")
  })
}

test "a game that's dealt to two people has its clock to the end, whoever leaves" with scenarios {
  with_server("--turn-time 1", () => {
    for name in pair { _ = join(name) }
    _ = send("ann", "add\n")
    var screen = send("ann", "start\n")
    expect screen.contains("\nEach turn has 1 second.\n")
    _ = send("bob", "leave\n")
    wait(1m)

    screen += receive("ann")
    expect screen.ends_with("Type start to play again.\n")
    expect screen.count(out_of_time("ann")) == movers_in(screen).count(name => name == "ann")
    expect not screen.contains(out_of_time("bot1"))
    expect join("cy") == "cy joins. In attic: ann, bot1 (normal computer), cy.\n"
  })
}
