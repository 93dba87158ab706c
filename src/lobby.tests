import clock { FakeRandom }
import random
import ./command { Action }
import ./computer { Level }
import ./fixtures { limits, noon, seeded_deck }
import ./room {
  clients_in, computers_in, disguise, disguised_key, game_in, key_of, keys_in, next_move,
  next_mover,
}

// Examples

data Lineup { people: Size = 2, computers: List<Level> = [] }

// Has new clients start a game, and returns them.
fn Lobby.start_game(
  edit self,
  name: Name,
  now: MonotonicTime,
  lineup: Lineup = Lineup {},
) -> List<ClientId> {
  var tx = Tx.for_test()
  players = List.filled_by(lineup.people, _ => @connect())
  for id in players { @run(edit tx, id, :join(name, "p{id}"), now) }
  for level in lineup.computers { @run(edit tx, players[0], :add(level), now) }
  @run(edit tx, players[0], :act(:start), now)
  players
}

// Starts a game whose players are then cut off, and returns one of its keys.
fn Lobby.keep_game(edit self, name: Name, now: MonotonicTime, lineup: Lineup = Lineup {}) -> Text {
  var tx = Tx.for_test()
  for id in @start_game(name, now, lineup) { @disconnect(edit tx, id, now) }
  keys_in(@rooms.at(name))[0]
}

test "a room closes with its last client, and a second disconnect does nothing" {
  var state = Lobby { limits }, tx = Tx.for_test()
  ann = state.connect()
  state.run(edit tx, ann, :join("attic", "ann"), noon)
  expect state.rooms.size() == 1

  state.disconnect(edit tx, ann, noon)
  state.disconnect(edit tx, ann, noon)
  expect state.rooms.is_empty() and state.clients.is_empty()
}

test "a client that reads nothing is dropped before its outbox passes the limit" {
  var state = Lobby { limits }, tx = Tx.for_test()
  ann = state.connect()
  state.tell(edit tx, ann, "x".repeat(max_outbox_size))
  state.tell(edit tx, ann, "one more\n")
  state.tell(edit tx, ann, "and another\n")

  outbox = state.take_outbox(ann)
  expect outbox.is_last
  expect outbox.text[max_outbox_size..] == "You fell too far behind.\n"
}

test "a game that resumes after it's found to be overdue isn't closed" {
  var state = Lobby { limits }, tx = Tx.for_test()
  key = state.keep_game("attic", noon)
  expect state.overdue_rooms(noon + 599.999s).is_empty()
  expect state.overdue_rooms(noon + 600s) == ["attic"]

  ann = state.connect()
  state.run(edit tx, ann, :rejoin("attic", key), noon + 600s)
  state.expire(edit tx, "attic", noon + 600s)
  expect state.rooms.has("attic")
}

test "a turn runs out at its limit and no sooner, and only once" {
  var state = Lobby { limits }, tx = Tx.for_test()
  ann = state.start_game("attic", noon)[0]
  _ = state.take_outbox(ann)
  for (time, is_up) in [(119.999s, false), (120s, true), (239.999s, false), (240s, true)] {
    for _ in 0..2 { state.expire(edit tx, "attic", noon + time) }
    expect state.take_outbox(ann).text.count("is out of time") == if is_up { 1 } else { 0 }
  }
}

test "a thousand games are kept, and for one more, the one that has been empty longest closes" {
  var state = Lobby { limits }, tx = Tx.for_test()
  _ = state.start_game("busy", noon)
  keys = List.filled_by(1000, i => state.keep_game("room{i}", noon))

  // The first room empties again, and one that's given up takes nobody's place.
  ann = state.connect()
  state.run(edit tx, ann, :rejoin("room0", keys[0]), noon)
  state.disconnect(edit tx, ann, noon)
  for id in state.start_game("brief", noon) { state.run(edit tx, id, :leave, noon) }
  expect state.rooms.size() == 1001

  _ = state.keep_game("another", noon)
  expect state.rooms.size() == 1001 and not state.rooms.has("room1")
}

// Running a random session

// A client sends a command or drops their connection, or else the timekeeper checks the rooms.
type Event = send(Command) | drop | tick
data Step { client: ClientId, event: Event, seed: u64, now: MonotonicTime }

// What each client is sent.
type Heard = Map<ClientId, Text>

// About half of these are legal moves, so that games get finished.
fn Lobby.any_step(self, now: MonotonicTime, edit rng: random.Rng) -> Step {
  client = rng.choice(@clients.keys()) else panic("there are no clients")
  seed = rng.next()
  if rng.below(8) == 0 { return Step { client, event: :tick, seed, now } }
  if rng.below(2) == 0 and next_move(@room_with(client), edit rng) is some((mover, move)) {
    return Step { client: mover, event: :send(:act(:make(move))), seed, now }
  }

  name: Name = if rng.below(4) == 0 { "cellar" } else { "attic" }
  key = rng.choice(keys_in(@room_named("attic")) + keys_in(@room_named("cellar"))) else "0"
  card = seeded_deck(edit rng)[0]
  request: Command = match rng.below(30) {
    0 => return Step { client, event: :drop, seed, now }
    1 => :quit
    2 | 3 => :leave
    4 => :act(:start)
    5..=8 => :rejoin(name, key)
    9 | 10 => :act(:hand)
    11 => :act(:sheet)
    12 | 13 => :act(:preview(card))
    14 | 15 => :act(:make(:play(card)))
    16 => :act(:make(:rest))
    17 => :add(Level.all[rng.below(3)])
    18 => :remove("bot{1 + rng.below(2)}")
    19 => :remove("p{rng.choice(@clients.keys()) else client}")
    20..=22 => :act(:swap)
    else => :join(name, "p{client}")
  }

  Step { client, event: :send(request), seed, now }
}

// Takes a step as talk.stet or timekeeper.stet would.
fn Lobby.take_step(edit self, step: Step) -> Heard {
  @handle(step)

  // Computers may move once a connection has ended.
  with Random = FakeRandom { seed: step.seed } { @send_outboxes(step.now) }
}

fn Lobby.handle(edit self, step: Step) {
  var tx = Tx.for_test(), draft = copy self
  {
    with Random = FakeRandom { seed: step.seed } {
      match step.event {
        :send(request) => draft.run(edit tx, step.client, request, step.now)
        :drop => draft.dismiss(edit tx, step.client, "")
        :tick => for name in @overdue_rooms(step.now) { draft.expire(edit tx, name, step.now) }
      }
    }

    self = draft
  } catch Refusal(refusal) {
    @tell(edit tx, step.client, "! {refusal.reason}\n")
  }
}

// A connection that has ended is replaced by a new one.
fn Lobby.send_outboxes(edit self, now: MonotonicTime) -> Heard {
  var tx = Tx.for_test()
  for id in @clients.keys() {
    if @clients.at(id).outbox.is_last {
      @disconnect(edit tx, id, now)
      _ = @connect()
    }
  }

  Map.of(@clients.keys(), id => (id, @take_outbox(id).text))
}

// It begins with one game on and another kept. With three clients, a room often empties in the
// middle of a game.
fn busy_lobby(client_count: Int, has_computers: Bool) -> Lobby {
  var state = Lobby { limits, max_kept_games: 1 }
  if has_computers {
    _ = state.keep_game("cellar", noon, Lineup { people: 1, computers: [:hard] })
    _ = state.start_game("attic", noon, Lineup { computers: Level.all })
  } else {
    _ = state.keep_game("cellar", noon)
    _ = state.start_game("attic", noon)
  }

  while state.clients.size() < client_count { _ = state.connect() }
  _ = state.send_outboxes(noon)
  state
}

// A test that calls this is run on a small and a large lobby, with and without computers.
fn each_busy_lobby() -> Lobby { busy_lobby(each(3, 7), each(false, true)) }

// Draws a session's steps one at a time, for `take_step` to take.
fn run_session(take state: Lobby, seed: u32, take_step: fn(edit Lobby, Step, edit random.Rng)) {
  var rng = random.new(seed), now = noon
  for _ in 0..350 {
    // Now and then, a pause outlasts a turn or a kept game.
    now += Duration.from_seconds(rng.below(if rng.below(16) == 0 { 700 } else { 5 }))
    step = state.any_step(now, edit rng)
    take_step(edit state, step, edit rng)
  }
}

// Takes each step of a session. `check` is given the lobby before it, the step, what it sent and
// the lobby after it.
fn check_session(take start: Lobby, seed: u32, check: fn(Lobby, Step, Heard, Lobby)) {
  run_session(start, seed, (state, step, _) => {
    before = copy state
    heard = state.take_step(step)
    check(before, step, heard, state)
  })
}

// Looking at a random session

// A room that isn't there is taken as an empty one.
fn Lobby.room_named(self, name: Name?) -> Room {
  if name is some(known) and @rooms.get(known) is some(found) {
    found
  } else {
    Room("empty", @limits)
  }
}

fn Lobby.room_with(self, id: ClientId) -> Room { @room_named(@clients.get(id)?.room) }

// Whether a new connection that sent this key would get its seat.
fn Lobby.key_works(self, name: Name, key: Str, now: MonotonicTime) -> Bool {
  var trial = copy self
  client = trial.connect()
  _ = trial.take_step(Step { client, event: :send(:rejoin(name, key)), seed: 0, now })
  key_of(trial.room_named(name), client) == key
}

fn without_notices(text: Str) -> Text {
  text.split('\n')
    .filter(line => line.words().get(1) is not some("joins." | "leaves." | "leaves,"))
    .filter(line => not line.contains(" is back."))
    .join("\n")
}

// The random sessions

test "each client is in one room at most, and hears nothing from the others" (seed: u32) {
  check_session(each_busy_lobby(), seed, (before, step, heard, after) => {
    audience = if step.event is :tick {
      before.overdue_rooms(step.now).flat_map(name => clients_in(before.rooms.at(name)))
    } else {
      [step.client]
        + clients_in(before.room_with(step.client))
        + clients_in(after.room_with(step.client))
    }

    for id, text in heard { expect text.is_empty() or audience.has(id) }

    for name in after.rooms.keys() {
      seated = clients_in(after.rooms.at(name)).sorted()
      expect not seated.is_empty() or game_in(after.rooms.at(name)) is not none
      expect seated == after.clients.keys_where((_, client) => client.room == name).sorted()
    }

    expect after.kept.keys().sorted()
      == after.rooms.keys_where((_, found) => clients_in(found).is_empty()).sorted()
  })
}

test "a game lasts as long as it should, and stands still while nobody is connected" (seed: u32) {
  start = busy_lobby(3, each(false, true))

  // The keys of those who last went without saying so.
  var cut_off = Set.of(keys_in(start.room_named("cellar")))
  var last_occupied = Map.of(start.rooms.keys(), name => (name, noon))
  check_session(start, seed, (before, step, heard, after) => {
    if key_of(before.room_with(step.client), step.client) is some(key) {
      if step.event is :drop { cut_off.add(key) }
      if step.event is :send(:leave | :quit) { cut_off.swap_remove(key) }
    }

    for name in before.rooms.keys() {
      earlier = before.rooms.at(name)
      later = after.room_named(name)
      if game_in(earlier) is none { continue }

      if not clients_in(earlier).is_empty() { last_occupied[name] = step.now }
      has_expired = step.event is :tick and step.now - last_occupied[name] >= 600s
      is_crowded_out = after.rooms.any((other, found) => {
        other != name and clients_in(found).is_empty() and clients_in(earlier).is_empty()
      })

      if clients_in(later).first() is some(client) {
        expect game_in(later) is not none or heard[client].contains("The round is complete.")
      } else if cut_off.has_any(Set.of(keys_in(earlier)))
          and not has_expired
          and not is_crowded_out {
        expect game_in(later) == game_in(earlier)
        for key in keys_in(earlier) { expect after.key_works(name, key, step.now) }
      } else {
        expect not after.rooms.has(name)
      }
    }
  })
}

test "no game waits for a computer, and no seat is lost by what someone else types" (seed: u32) {
  check_session(busy_lobby(each(3, 7), true), seed, (before, step, _, after) => {
    for name in before.rooms.keys() {
      earlier = before.rooms.at(name)
      later = after.rooms.get(name) else continue
      if not clients_in(later).is_empty() and game_in(later) is not none {
        expect next_mover(later) is not none
      }

      // A person who plays alone is never moved for.
      if step.event is :tick and keys_in(earlier).size == 1 { expect later == earlier }

      for client in clients_in(earlier) {
        gave_key = step.event is :send(:rejoin(_, key)) and key == key_of(earlier, client)
        expect client == step.client or gave_key or key_of(later, client) == key_of(earlier, client)
      }

      for (computer, level) in computers_in(earlier) {
        was_removed = step.event == :send(:remove(computer))
          and clients_in(earlier).has(step.client)
          and game_in(earlier) is none
        expect computers_in(later).has((computer, level)) != was_removed
      }
    }
  })
}

test "a swap is made only by its player, twice at most, and changes nothing else" (seed: u32) {
  var swaps_by_key = Map<Text, Int>()
  check_session(each_busy_lobby(), seed, (before, step, heard, after) => {
    earlier = before.room_with(step.client)
    later = after.room_with(step.client)
    if game_in(earlier) is none and step.event is :send(:act(:start)) {
      for key in keys_in(later) { swaps_by_key[key] = 0 }
    }

    if heard.all((_, text) => not text.contains(" swaps their hand")) { return }
    expect step.event is :send(:act(:swap))
    key = key_of(earlier, step.client) else panic("the swapper has no seat")
    swaps_by_key.increment(key)
    expect swaps_by_key.get(key) is some(1 | 2)

    for time in [0s, 60s, 119s, 120s] {
      expect later.is_overdue(step.now + time) == earlier.is_overdue(step.now + time)
    }

    for client in clients_in(earlier) {
      for action in [Action.sheet, Action.hand] {
        if client == step.client and action == :hand { continue }
        var one = copy earlier, other = copy later
        expect one.act(client, action, step.now) == other.act(client, action, step.now)
      }
    }
  })
}

test "whoever has a seat knows its key, which opens it, and nobody else is shown it" (seed: u32) {
  var start = Lobby { limits }, known = Set<(ClientId, Text)>()
  for _ in 0..each(3, 7) { _ = start.connect() }
  check_session(start, seed, (_, step, heard, after) => {
    if step.event is :send(:rejoin(_, key)) { known.add((step.client, key)) }
    for name in after.rooms.keys() {
      for key in keys_in(after.rooms.at(name)) {
        expect after.key_works(name, key, step.now)
        for id, text in heard {
          if not text.contains(key) { continue }
          expect key_of(after.rooms.at(name), id) == key
          known.add((id, key))
        }
      }

      for id in clients_in(after.rooms.at(name)) {
        expect key_of(after.rooms.at(name), id) is some(key) and known.has((id, key))
      }
    }
  })
}

test "however a game ends, its result can be seen until the next deal or its room closes" (
  seed: u32,
) {
  var endings = Map<Name, Text>()
  check_session(each_busy_lobby(), seed, (_, step, heard, after) => {
    endings.retain((name, _) => after.rooms.has(name) and game_in(after.rooms.at(name)) is none)
    for id, text in heard {
      name = after.clients.at(id).room else continue
      if endings.has(name) { continue }
      if text.find_bytes("The round is complete.") is some(at) { endings[name] = text[at..] }
    }

    for name in after.rooms.keys() {
      var trial = copy after
      late_key = Step { ..step, client: trial.connect(), event: :send(:rejoin(name, "0")) }
      expect trial.take_step(late_key)[late_key.client].contains("game is over")
        == endings.has(name)

      for client in clients_in(after.rooms.at(name)) {
        answer = trial.take_step(Step { ..step, client, event: :send(:act(:sheet)) })[client]
        expect endings.get(name) == if answer.contains("is complete") { some(answer) } else { none }
      }
    }
  })
}

// Lines can be handled while outboxes wait, so a client may act after its last words are queued.
test "a command that gets no answer changes nothing" (seed: u32) {
  run_session(each_busy_lobby(), seed, (state, step, rng) => {
    before = copy state
    state.handle(step)
    is_answered = state.clients.at(step.client).outbox != before.clients.at(step.client).outbox
    if step.event is not :tick and not is_answered {
      expect state.rooms.keys() == before.rooms.keys()
      for name in state.rooms.keys() { expect state.rooms.at(name) == before.rooms.at(name) }
      for id in state.clients.keys() { expect state.clients.at(id) == before.clients.at(id) }
    }

    if rng.below(4) == 0 { _ = state.send_outboxes(step.now) }
  })
}

// Each step is taken again in a twin of the lobby, where all that one client mustn't know is
// different.
test "nothing that a client is sent depends on the deck, or on another player's cards or key" (
  seed: u32,
) {
  run_session(each_busy_lobby(), seed, (state, step, rng) => {
    before = copy state
    heard = state.take_step(step)
    was_refused = (heard.get(step.client) else "").starts_with("!")
    for viewer, text in heard {
      if not before.clients.has(viewer) { continue }
      if was_refused and viewer != step.client {
        expect text == ""
        continue
      }

      own_key =
        key_of(before.room_with(viewer), viewer) else key_of(state.room_with(viewer), viewer)
      moves = if step.event is :tick {
        next_mover(before.room_with(viewer)) == viewer
      } else {
        viewer == step.client and step.event is :send(:act(:make(_)))
      }

      swaps = viewer == step.client and step.event is :send(:act(:swap)) and not was_refused
      draws = if swaps { 5 } else if moves { 1 } else { 0 }
      var twin = copy before, twin_step = copy step
      for name in twin.rooms.keys() {
        disguise(edit twin.rooms.at_to_edit(name), own_key, draws, text, edit rng)
      }

      // Another's new key is different too. The deal has a test of its own, in room.tests.
      joins = viewer == step.client and step.event is :send(:join(_, _))
      if not joins and step.event is not :send(:act(:start)) { twin_step.seed = rng.next() }
      if step.event is :send(:rejoin(name, key)) {
        twin_step.event = :send(:rejoin(name, disguised_key(key, own_key)))
      }

      expect twin.take_step(twin_step).get(viewer) == text
    }
  })
}

// A reader at 1 Mbit/s takes 360 KB at a time from the network, so her outbox can wait for three
// seconds. The turns are as short as they can be, and she lets hers run out. The others mostly
// repeat whichever steps have lately sent her something.
test "whatever others do without her key, a slow reader keeps her connection and her seat" {
  var rng = random.new(each(0..6)), tx = Tx.for_test(), now = noon
  var state = Lobby { limits: TimeLimits { ..limits, turn: 1s } }
  ann = state.connect()
  state.run(edit tx, ann, :join("attic", "ann"), now)
  key = keys_in(state.room_named("attic"))[0]
  for _ in 0..6 { _ = state.connect() }

  var noisy = List<Step>()
  for _ in 0..4 {
    var waiting = "x".repeat(32 << 10)
    for _ in 0..10_000 {
      now += 300us
      step = if rng.below(4) > 0 and rng.choice(noisy.last_items(4)) is some(earlier) {
        Step { ..earlier, seed: rng.next(), now }
      } else {
        state.any_step(now, edit rng)
      }

      if step.client == ann or not state.clients.has(step.client) { continue }
      if step.event == :send(:rejoin("attic", key)) { continue }

      state.clients.at_to_edit(ann).outbox.text = waiting
      heard = state.take_step(step)
      expect heard.has(ann) and key_of(state.room_named("attic"), ann) == key
      if heard[ann].size > waiting.size { noisy.push(step) }
      waiting = heard[ann]
    }
  }
}

// Each step is taken again in a twin of the lobby, where output is waiting for everyone.
test "over 32 KB behind, a client misses others' comings and goings, and nothing else" (seed: u32) {
  backlog = "x".repeat(each(32 << 10, (32 << 10) + 1))
  run_session(busy_lobby(7, each(false, true)), seed, (state, step, _) => {
    var twin = copy state, tx = Tx.for_test()
    behind = twin.clients.keys()
    for id in behind { twin.tell(edit tx, id, backlog) }

    heard = state.take_step(step)
    for id, text in twin.take_step(step) {
      if not behind.has(id) { continue }
      is_spared = backlog.size > 32 << 10 and id != step.client
      expect text[backlog.size..] == if is_spared { without_notices(heard[id]) } else { heard[id] }
    }
  })
}
