// These tests run the real main on a simulated network and clock.
import random
import sim
import tasks
import server/scenarios { checkpoint, close, move_clock, run_command, send_sigterm, wait }
import ./scenes/helpers {
  cut_off, elapsed, expect_time_out, first_legal_move, game_is_on, hands_in, join, join_for_key,
  may_not_rest, missed_the_end, movers_in, moves_in, name_is_taken, no_game, no_room, no_seat,
  no_swaps, not_your_turn, out_of_time, pair, play_alone_to_end, play_to_end, receive, rejoin,
  rejoin_line, room_is_full, say, send, silent_too_long, start_game, start_pair, trio, wait_until,
  whose_turn,
}

pub fn with_server(options: Str = "", scenario: fn()) {
  arguments = "--listen 127.0.0.1:8090 {options}"
  scenarios.run(main, settings: arguments.words().list(), scenario)
}

test "a shutdown tells the players, and doesn't wait for them" with scenarios {
  with_server(() => {
    _ = join("ann")
    since = checkpoint()
    send_sigterm()
    expect since.exit_codes() == [0]
    expect checkpoint().at - since.at < 1000
    expect receive("ann") == "The server is shutting down.\n"
  })
}

test "a time that isn't a whole number in its range is a bad option" with scenarios {
  scenarios.run(main, autostart: false, () => {
    for option in [
      "--turn-time 0",
      "--turn-time 601",
      "--turn-time 1.5",
      "--keep-time 0",
      "--keep-time 3601",
      "--keep-time 1.5",
      "--keep-time 2s",
      "--keep-time",
    ] {
      outcome = run_command("--listen 127.0.0.1:8090 {option}")
      expect outcome.exit_code == 2 and outcome.stdout == ""
    }
  })
}

test "the server plays for a connected player who doesn't move for two minutes" with scenarios {
  with_server(() => {
    (first, second) = start_pair()
    wait(121s)

    screen = receive(second.name)
    expect screen.starts_with("{out_of_time(first.name)}\n{first.name} plays ")
    expect moves_in(screen) == 1 and screen.contains("Your turn")
    expect receive(first.name).starts_with(out_of_time(first.name))
    expect send(first.name, "hand\n").ends_with("It's {second.name}'s turn.\n")
  })
}

// A game of three, as its players see it. A seat has no connection while its player is away.
data Sitting { keys: List<Text>, connections: List<Text?>, turn_began: Duration }

fn Sitting.connection(self, seat: Int) -> Text {
  @connections[seat] else panic("that player is away")
}

fn Sitting.hand(self, seat: Int) -> Text {
  connection = @connections[seat] else return ""
  _ = receive(connection)
  send(connection, "hand\n")
}

fn Sitting.drop(edit self, seat: Int) {
  if @connections[seat].take() is some(connection) { close(connection) }
  wait(100ms)
}

fn Sitting.rejoin(edit self, seat: Int) {
  connection = "{trio[seat]} at {elapsed()}"
  expect send(connection, @keys[seat]).contains("{trio[seat]} is back.")
  @connections[seat] = connection
}

// Does anything but end the turn of `mover`. Only a pause with nobody connected restarts it.
fn Sitting.meddle(edit self, mover: Int, edit rng: random.Rng) {
  seat = rng.below(3)
  match rng.below(8) {
    0 => {
      for other in [mover + 1, mover + 2, mover] { @drop(other % 3) }
      wait(Duration.from_seconds(rng.below(300)))
      @turn_began = elapsed()
      @rejoin(mover)
    }
    1 if seat != mover => @drop(seat)
    2 | 3 => @rejoin(seat)
    else => if @connections[seat] is some(connection) {
      line = rng.choice(["hand", "sheet", "try e2", "", "play h9", "start", "rules"]) else ""
      _ = send(connection, "{line}\n")
    }
  }
}

test "each turn has its full time and no more, whatever the players do meanwhile" with scenarios {
  var rng = random.new(each(0..12))
  with_server(() => {
    for name in trio { _ = join(name) }
    turn_began = elapsed()
    keys = say(trio, 0, "start").map(screen => rejoin_line(screen))
    var game = Sitting { keys, connections: trio.map(name => some(copy name)), turn_began }

    for _ in 0..4 {
      mover =
        whose_turn(List.filled_by(3, seat => game.hand(seat))) else panic("nobody has the turn")
      prompt = game.hand(mover)
      for _ in 0..rng.below(9) {
        wait(Duration.from_ms(rng.below(10_000)))
        game.meddle(mover, edit rng)
      }

      expect game.hand(mover) == prompt
      if rng.below(3) == 0 {
        game.turn_began = elapsed()
        expect moves_in(send(game.connection(mover), "{first_legal_move(prompt)}\n")) > 0
      } else {
        game.turn_began =
          expect_time_out(game.connection(mover), trio[mover], game.turn_began + 120s)
      }
    }
  })
}

test "questions, refusals and a new connection don't restart the clock" with scenarios {
  with_server("--turn-time 3", () => {
    (first, second) = start_pair()
    wait_until(first.dealt_at + 1s)
    expect send(first.name, "hand\n\nrest\n").ends_with(may_not_rest)
    wait_until(first.dealt_at + 2s)
    _ = send("new", rejoin_line(first.deal))
    expect receive(second.name) == "{first.name} is back.\n"

    turn_began = expect_time_out(second.name, first.name, first.dealt_at + 3s)
    screen = receive("new")
    expect screen.starts_with(out_of_time(first.name)) and moves_in(screen) == 1
    expect send("new", "{first_legal_move(screen)}\n") == not_your_turn
    _ = expect_time_out(second.name, second.name, turn_began + 3s)
  })
}

test "no clock runs on a kept game's turn, which has its full time when it resumes" with scenarios {
  with_server("--turn-time 3", () => {
    (first, second) = start_pair()
    wait_until(first.dealt_at + 1s)
    cut_off(second)
    cut_off(first)
    wait_until(first.dealt_at + 8s)
    screen = rejoin(first)
    expect screen.contains("Your turn, at bar 1, beat 1.") and moves_in(screen) == 0
    _ = expect_time_out(first.name, first.name, first.dealt_at + 11s)
  })
}

test "the turn after a player leaves on their own has its full time" with scenarios {
  with_server("--turn-time 3", () => {
    (first, second) = start_pair()
    wait_until(first.dealt_at + 2s)
    close(first.name)
    expect receive(second.name).contains("Your turn")
    _ = expect_time_out(second.name, second.name, first.dealt_at + 5s)
  })
}

test "a change of the date doesn't shorten or lengthen a turn" with scenarios {
  change = each(24h, -24h)
  with_server("--turn-time 3", () => {
    (first, _) = start_pair()
    move_clock(change)
    _ = expect_time_out(first.name, first.name, first.dealt_at + 3s)
  })
}

test "a game in which nobody types plays to its end, and another can be dealt" with scenarios {
  with_server("--turn-time 1", () => {
    (first, _) = start_pair()
    expect first.deal.contains("\nEach turn has 1 second.\n")
    wait(2m)

    for name in pair {
      screen = receive(name)
      expect screen.ends_with("Type start to play again.\n")
      turns = screen.split_text(" is out of time, and the server plays for them.\n").list()
      expect moves_in(turns[0]) == 0 and turns[1..].all(turn => moves_in(turn) == 1)
    }

    expect say(pair, 1, "start").all(screen => screen.contains("The cards are dealt"))
  })
}

test "a move that arrives just as time runs out leaves its turn with one move" with scenarios {
  lateness = Duration.from_ms(each(-1..=11) * 10)
  with_server("--turn-time 3", () => {
    (first, second) = start_pair()
    reply = simulate(only: [], () => {
      sim.set_max_delay(10ms)
      wait_until(first.dealt_at + 3s + lateness)
      send(first.name, "{first_legal_move(first.deal)}\n") + receive(first.name)
    })

    screen = receive(second.name)
    expect moves_in(screen) == 1 and screen.count("Your turn") == 1
    expect screen.starts_with(out_of_time(first.name)) == reply.contains(not_your_turn)
  })
}

test "computers are seated, listed and removed, and take their voices in order" with scenarios {
  with_server(() => {
    _ = join("ann")
    expect send("ann", "add\n") == "bot1 joins. In attic: ann, bot1 (normal computer).\n"
    expect send("ann", "ADD Hard\n")
      == "bot2 joins. In attic: ann, bot1 (normal computer), bot2 (hard computer).\n"
    _ = join("bob")
    _ = receive("ann")
    for screen in say(pair, 1, "remove BOT1") {
      expect screen == "bot1 leaves. In attic: ann, bot2 (hard computer), bob.\n"
    }

    expect send("ann", "start\n").contains(
      "  bot2's voice follows 2 bars behind.\n  bob's voice follows 5 bars behind.\n"
        + "Each turn has 120 seconds.\n"
    )
  })
}

test "a computer takes the lowest free name, and a bad add or remove is refused" with scenarios {
  no_computer = "! No computer in this room has that name.\n"
  no_level = "! A level is easy, normal or hard.\n"
  with_server(() => {
    _ = join("ann")
    _ = join("Bot1")
    _ = receive("ann")
    expect send("ann", "add easy\n") == "bot2 joins. In attic: ann, Bot1, bot2 (easy computer).\n"
    expect send("ann", "remove bot1\nremove zed\nremove\n") == no_computer.repeat(3)
    expect send("ann", "add expert\nadd easy easy\n") == no_level.repeat(2)
    expect join("BOT2") == name_is_taken

    _ = send("ann", "add\nadd\nremove bot3\n")
    expect send("ann", "add\n").starts_with("bot3 joins.")
    expect send("ann", "add\n") == room_is_full
    expect join("cy") == room_is_full

    _ = send("ann", "start\n")
    expect send("ann", "add\nremove bot2\nremove zed\n") == game_is_on.repeat(3)
    expect send("ann", "add expert\nremove\n") == no_level + no_computer
    expect send("cy", "add\nremove bot2\n") == no_room.repeat(2)
  })
}

test "a person plays a computer to the end, and it stays for the next game" with scenarios {
  level = each("easy", "normal", "hard")
  with_server(() => {
    _ = join("ann")
    _ = send("ann", "add {level}\n")
    for _ in 0..4 {
      screen = send("ann", "start\n")
      expect screen.count("come back with: ") == 1
      (before_key, after_key) = screen.cut_text("come back with: ")
      expect moves_in(before_key) == 0 and moves_in(screen) == screen.count("\nbot1 plays ") <= 1
      expect after_key is some(rest) and rest.contains("Your turn")

      for reply in play_alone_to_end("ann", screen) {
        movers = movers_in(reply)
        expect movers == ["ann", "bot1"] or (movers == ["ann"] and not reply.contains("Your turn"))
      }
    }

    expect join("cy") == "cy joins. In attic: ann, bot1 ({level} computer), cy.\n"
  })
}

// Seats ann with four computers.
fn join_with_computers() {
  _ = join("ann")
  _ = send("ann", "add easy\nadd\nadd hard\nadd hard\n")
}

test "a game against computers is kept as it stands, until its person leaves" with scenarios {
  with_server(() => {
    join_with_computers()
    key = rejoin_line(send("ann", "start\n"))
    before = send("ann", "hand\nsheet\n")
    close("ann")
    expect join("cy") == game_is_on
    wait(2s)

    _ = receive("new")
    screen = send("new", key)
    expect screen.starts_with("ann is back.\n") and moves_in(screen) == 0
    expect send("new", "hand\nsheet\n") == before
    _ = send("new", "leave\n")
    expect join("cy") == "cy joins. In attic: cy.\n"
  })
}

test "computers don't hold a room open between games, or past the keep time" with scenarios {
  has_started = each(false, true)
  with_server("--keep-time 2", () => {
    join_with_computers()
    if has_started { _ = send("ann", "start\n") }
    close("ann")
    if has_started { wait(4s) }
    expect join("cy") == "cy joins. In attic: cy.\n"
  })
}

test "when a kept game resumes, the absent and the computers move in turn" with scenarios {
  with_server(() => {
    _ = join("ann")
    _ = send("ann", "add\n")
    _ = join("bob")
    screens = say(pair, 0, "start")
    if whose_turn(screens) == 1 { _ = say(pair, 1, first_legal_move(screens[1])) }
    close("bob")
    wait(1s)
    close("ann")
    wait(1s)

    screen = send("new", rejoin_line(screens[1]))
    expect movers_in(screen) == ["ann", "bot1"] and screen.contains("Your turn")
  })
}

test "people who add and remove computers at once never overfill a room" with scenarios {
  with_server(() => {
    for name in trio { _ = join(name) }
    for name in trio { _ = receive(name) }
    for (line, news, refusal, accepted) in [
      ("add\n", " joins.", room_is_full, 2),
      ("remove bot1\n", " leaves.", "! No computer", 1),
    ] {
      screens = simulate(only: [], () => tasks.map(trio, name => send(name, line) + receive(name)))
      expect screens.all(screen => screen.count(news) == accepted)
      expect screens.count(screen => screen.contains(refusal)) == 3 - accepted
    }

    expect join("di") == "di joins. In attic: ann, bob, cy, bot2 (normal computer), di.\n"
  })
}

test "a game that's dealt to one person has no clock, but the next may have" with scenarios {
  with_server("--turn-time 1", () => {
    _ = join("ann")
    _ = send("ann", "add hard\n")
    screen = send("ann", "start\n")
    expect screen.contains(" bars behind.\nTurns have no time limit.\n")
    expect not screen.contains("Each turn has")
    _ = play_to_end(["ann"], [screen], before_move: (_, _) => {
      wait(3s)
      expect receive("ann") == ""
    })

    _ = join("bob")
    expect send("ann", "start\n").contains("\nEach turn has 1 second.\n")
  })
}

test "an hour of silence still cuts off a person who plays alone, and their game is kept"
    with scenarios {
  with_server(() => {
    join_with_computers()
    key = rejoin_line(send("ann", "start\n"))
    wait(61m)
    expect receive("ann") == silent_too_long
    expect send("new", key).contains("ann is back.\n")
  })
}

test "a game that's dealt to two people has its clock to the end, whoever leaves" with scenarios {
  with_server("--turn-time 1", () => {
    for name in pair { _ = join(name) }
    _ = send("ann", "add\n")
    var screen = send("ann", "start\n")
    expect screen.contains("\nEach turn has 1 second.\n")
    _ = send("bob", "leave\n")
    wait(1m)

    screen += receive("ann")
    expect screen.ends_with("Type start to play again.\n")
    expect screen.count(out_of_time("ann")) == movers_in(screen).count(name => name == "ann")
    expect not screen.contains(out_of_time("bot1"))
    expect join("cy") == "cy joins. In attic: ann, bot1 (normal computer), cy.\n"
  })
}

fn swapped(name: Str, left: Str) -> Text { "{name} swaps their hand, and has {left} left.\n" }

test "a person has two swaps in a game, and two again in the next" with scenarios {
  with_server(() => {
    (first, second) = start_pair()
    expect send(first.name, "swap\n").starts_with(swapped(first.name, "1 swap"))
    screen = send(first.name, "SWAP\n")
    expect screen == swapped(first.name, "no swaps") + send(first.name, "hand\n")
    expect send(first.name, "swap\n") == no_swaps
    expect hands_in(send(first.name, "hand\n")) == hands_in(screen)
    expect receive(second.name) == swapped(first.name, "1 swap") + swapped(first.name, "no swaps")

    names: List<Text> = [first.name, second.name]
    var screens = say(names, 0, first_legal_move(screen))
    expect send(first.name, "swap\n") == not_your_turn
    _ = play_to_end(names, screens)

    screens = say(names, 0, "start")
    if whose_turn(screens) == 1 { _ = say(names, 1, first_legal_move(screens[1])) }
    expect send(first.name, "swap\n").starts_with(swapped(first.name, "1 swap"))
  })
}

test "a swap is refused with a card, on another's turn, between games and outside a room"
    with scenarios {
  whole_hand = "! A swap changes your whole hand, so type just swap.\n"
  with_server(() => {
    (first, second) = start_pair()
    expect send(second.name, "swap\n") == not_your_turn
    for name in pair { expect send(name, "swap E2\n") == whole_hand }
    _ = send(first.name, "{first_legal_move(first.deal)}\n")
    _ = receive(second.name)
    expect send(second.name, "swap\n").starts_with(swapped(second.name, "1 swap"))

    _ = receive("cy")
    expect send("cy", "swap E2\nswap\n") == whole_hand + no_room
    _ = send("cy", "join cellar cy\n")
    expect send("cy", "swap E2\nswap\n") == whole_hand + no_game
  })
}

test "a swap leaves the turn's clock running, and the server doesn't use the other" with scenarios {
  with_server("--turn-time 3", () => {
    (first, second) = start_pair()
    wait_until(first.dealt_at + 2s)
    hand = copy hands_in(send(first.name, "swap\n"))[0]
    expect receive(second.name) == swapped(first.name, "1 swap")
    _ = expect_time_out(second.name, first.name, first.dealt_at + 3s)

    screen = receive(first.name)
    expect screen.cut_text("{out_of_time(first.name)}\n{first.name} plays ").1 is some(rest)
      and hand.words().has(rest[..2])
    _ = send(second.name, "{first_legal_move(send(second.name, "hand\n"))}\n")
    _ = receive(first.name)
    expect send(first.name, "swap\n").starts_with(swapped(first.name, "no swaps"))
  })
}

test "a seat keeps its swaps and its new cards while its player is away" with scenarios {
  with_server(() => {
    (first, second) = start_pair()
    after_swap = send(first.name, "swap\n")
    cut_off(second)
    cut_off(first)
    expect hands_in(rejoin(first)) == hands_in(after_swap)

    screen = send(first.name, "swap\n")
    expect screen.starts_with(swapped(first.name, "no swaps"))
    expect send(first.name, "swap\n") == no_swaps
    expect play_alone_to_end(first.name, screen).all(reply => not reply.contains(" swaps "))
  })
}

test "a computer waits through a swap, and never makes one" with scenarios {
  with_server(() => {
    _ = join("ann")
    var screen = send("ann", "add hard\nstart\n"), heard = copy screen
    for left in ["1 swap", "no swaps"] {
      screen = send("ann", "swap\n") + receive("ann")
      expect screen.starts_with(swapped("ann", left)) and moves_in(screen) == 0
      screen = send("ann", "{first_legal_move(screen)}\n")
      expect movers_in(screen) == ["ann", "bot1"]
      heard += screen
    }

    heard += play_alone_to_end("ann", screen).join("")
    expect not heard.contains("bot1 swaps")
  })
}

test "swaps that are sent from an old and a new connection at once make two" with scenarios {
  with_server(() => {
    (first, second) = start_pair()
    _ = simulate(
      only: [],
      () => tasks.all(
        () => send(first.name, "swap\nswap\n"),
        () => send("new", rejoin_line(first.deal) + "swap\nswap\n"),
      ),
    )

    expect receive(second.name).replace("{first.name} is back.\n", "")
      == swapped(first.name, "1 swap") + swapped(first.name, "no swaps")
  })
}

test "a swap that arrives just as time runs out is played from, or else is refused" with scenarios {
  lateness = Duration.from_ms(each(-1..=11) * 10)
  with_server("--turn-time 3", () => {
    (first, second) = start_pair()
    reply = simulate(only: [], () => {
      sim.set_max_delay(10ms)
      wait_until(first.dealt_at + 3s + lateness)
      send(first.name, "swap\n") + receive(first.name)
    })

    screen = receive(second.name)
    was_refused = reply.contains(not_your_turn)
    news = if was_refused { "" } else { swapped(first.name, "1 swap") }
    hand = hands_in(if was_refused { first.deal } else { reply })[0]
    expect screen.strip_prefix("{news}{out_of_time(first.name)}\n{first.name} plays ") is some(rest)
      and hand.words().has(rest[..2])
    expect moves_in(screen) == 1
  })
}

test "in a room of five, each person has both swaps, and five cards on every turn" with scenarios {
  names = List.filled_by(each(5, 2), seat => "p{seat}")
  with_server(() => {
    for name in names { _ = join(name) }
    _ = send("p0", "add\n".repeat(5 - names.size))
    var have_swapped = Set<Int>()
    _ = play_to_end(names, say(names, 0, "start"), before_move: (seat, screens) => {
      if have_swapped.add(seat) {
        for left in ["1 swap", "no swaps"] {
          screens = say(names, seat, "swap")
          news = swapped(names[seat], left)
          expect screens[seat].starts_with(news)
          expect screens.count(screen => screen == news) == names.size - 1
        }
      }

      expect send(names[seat], "swap\n") == no_swaps
      expect screens.all(screen => hands_in(screen).all(hand => hand.words().count() == 5))
    })

    expect have_swapped.size == names.size
  })
}

// Sends these lines 3,000 times, which is more news than the network and an outbox can hold for
// someone who isn't reading. Returns the replies.
fn flood(connection: Str, lines: Str) -> Text {
  List.filled_by(6, _ => send(connection, lines.repeat(500))).join("")
}

test "a flood of notices between games doesn't cost a slow reader her seat or her answer"
    with scenarios {
  (flooder, lines) = each(("bob", "add\nremove bot1\n"), ("zed", "join attic zed\nleave\n"))
  with_server(() => {
    for name in pair { _ = join(name) }
    replies = flood(flooder, lines)
    expect replies.count(" joins. ") == 3000 and not replies.contains("ann leaves.")
    expect send("ann", "sheet\n").ends_with(no_game)

    _ = receive("bob")
    _ = send("bob", "start\n")
    expect hands_in(receive("ann")).size == 1
  })
}

test "a flood of notices during a game doesn't cost a slow reader her seat or a move"
    with scenarios {
  with_server(() => {
    (first, second) = start_pair()
    lines = "leave\n" + rejoin_line(second.deal)
    expect flood(second.name, lines).count("{second.name} is back.\n") == 3000
    expect movers_in(send(first.name, "{first_legal_move(first.deal)}\n")) == [first.name]
    expect movers_in(receive(second.name)) == [first.name]
  })
}

test "a slow reader who is behind on notices is still shown each move, and her turn"
    with scenarios {
  with_server("--turn-time 30", () => {
    (first, second) = start_pair()
    _ = flood(second.name, "leave\n" + rejoin_line(second.deal))
    wait_until(first.dealt_at + 31s)
    _ = send(second.name, "{first_legal_move(receive(second.name))}\n")

    screen = receive(first.name)
    expect movers_in(screen) == [first.name, second.name]
    expect screen.contains(out_of_time(first.name)) and screen.contains("Your turn")
  })
}

// Has bob finish a game after ann is cut off. Returns her key, and the end as he was shown it.
fn finish_without_ann() -> (Text, Text) {
  key = rejoin_line(start_game(pair)[0])
  close("ann")
  _ = receive("bob")
  screen = play_alone_to_end("bob", send("bob", "hand\n")).join("")
  (key, screen[screen.find_bytes("The round is complete.") else panic("it isn't over")..])
}

test "a player who missed the end of a game is told so, and can see the result" with scenarios {
  with_server(() => {
    (key, ending) = finish_without_ann()
    expect ending.ends_with("Type start to play again.\n")
    _ = receive("ann")
    expect send("ann", key) == missed_the_end
    expect send("ann", key.replace("attic", "cellar")) == no_seat
    expect rejoin_line(join_for_key("ann")) != key
    expect receive("bob") == "ann joins. In attic: bob, ann.\n"

    expect say(pair, 0, "sheet") == [ending, ""]
    expect send("bob", "sheet\n") == ending
    _ = send("bob", "add\n")
    expect send("bob", "sheet\n") == ending
    expect send("bob", "hand\ntry e2\n") == no_game.repeat(2)
  })
}

test "the result goes at the next deal, but not at a refused one" with scenarios {
  with_server(() => {
    (key, ending) = finish_without_ann()
    expect send("bob", "start\n").starts_with("! A round needs at least two players.")
    expect send("bob", "sheet\n") == ending

    _ = join("ann")
    _ = send("bob", "start\n")
    expect send("bob", "sheet\n").ends_with("Scores: bob 0, ann 0.\n")
    _ = receive("new")
    expect send("new", key) == no_seat
  })
}

test "the result goes when its room closes" with scenarios {
  with_server(() => {
    (key, _) = finish_without_ann()
    _ = join("ann")
    for name in pair { _ = send(name, "leave\n") }
    _ = receive("new")
    expect send("new", key) == no_seat
    _ = join("cy")
    expect send("cy", "sheet\n") == no_game and send("new", key) == no_seat
  })
}
