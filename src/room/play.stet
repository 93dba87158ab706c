// A room's game: the deal, its players' actions, the server's moves and the end.
part of room

pub fn Room.act(edit self, client: ClientId, action: Action, now: MonotonicTime) -> List<Message>
    fails Refusal {
  claim never uses Game.make except [Room.make]

  // A client only moves for their own seat, and the server only for one that has no client.
  claim before Room.make(room, seat, move) {
    room.members[seat].client() is none
      or (room.members[seat].client() == client and action == :make(move))
  }

  claim before Room.make(room, seat, move) { room.is_own_choice_for_a_computer(seat, move) }

  // A hand is only swapped when its own player asks, and then once, and with no move.
  claim before Game.swap(_, seat, _) { action is :swap and (old @members)[seat].client() == client }
  claim Game.swap.calls.size <= 1
  claim if action is :swap { Room.make never called }
  claim if succeeds and action is :swap {
    Game.swap returned _
      and (old self).game() is some(earlier)
      and @game() is some(later)
      and later.has_same_table(earlier)
  }

  // A move that's accepted has been made.
  claim if succeeds and action is :make(asked) { Room.make(move: asked) returned _ }

  claim if succeeds and not (old self).awaits_the_server() { not @awaits_the_server() }

  // After a deal or a move, it's never a computer's turn.
  claim if succeeds and action is :start | :make(_) and @game() is some(state) {
    not @members[state.turn].is_computer()
  }

  // A deal or a move begins a full turn. A swap, a question or a refusal doesn't touch the clock.
  claim if succeeds and action is :start | :make(_) {
    @has_a_full_turn(now)
  } else if succeeds and action is :swap {
    @differs_only_in_game(old self)
  } else {
    identical(self, old self)
  }

  // A question is answered to nobody but the client who asked it.
  claim if succeeds and action is :preview(_) | :hand | :sheet {
    every message in result { message.to == client }
  }

  seat = @seat_of(client)
  reply = match action {
    :start => return @start(now)
    :make(move) => return @make(seat, move) + @carry_on(now)
    :swap => return @swap(seat, client)
    :preview(card) => {
      outcome = @current_game().preview(seat, :play(card)) catch Illegal(reason) {
        fail refusals.illegal(reason)
      }

      commentary.preview(outcome, @names())
    }
    :hand => commentary.view(@current_game(), @names(), seat)
    :sheet if @finale() is some(text) => text
    :sheet => {
      state = @current_game()
      sheet.voices(state.round, @names()) + commentary.scores(state, @names())
    }
  }

  [Message { to: client, text: reply }]
}

fn Room.current_game(self) -> read Game fails Refusal { @game() else fail refusals.no_game }

fn Room.start(edit self, now: MonotonicTime) -> List<Message> fails Refusal {
  proved require not @is_deserted()
  claim if succeeds and @game() is some(state) { not @members[state.turn].is_computer() }

  if @game() is not none { fail refusals.already_started }
  voice_count = VoiceCount.of(@members.size) else fail refusals.too_few_players

  // The cards are secret, so they can't come from a seeded generator.
  deck = cards.shuffled_deck(n => Random.below(n))
  @begin(Game(voice_count, deck, Random.below(voice_count)), now)
}

// Announces a game that has just been dealt, and reminds each player of their key.
fn Room.begin(edit self, take state: Game, now: MonotonicTime) -> List<Message> {
  require state.round.voice_count == @members.size
  proved require not @is_deserted()

  // People have their keys before a computer opens.
  claim result.starts_with(
    (old self).to_everyone(
      commentary.opening(state.round, (old self).names(), (old self).turn_time())
    ) + (old self).key_messages()
  )

  claim if (old self).game() is none
      and not state.is_over()
      and not (old @members)[state.turn].is_computer() {
    identical(self, Room { ..old self, phase: :playing(state, now) })
      and @views(state) returns _
      and result
        == @to_everyone(commentary.opening(state.round, @names(), @turn_time()))
          + @key_messages()
          + @views(state)
  }

  opening = commentary.opening(state.round, @names(), @turn_time())
  @phase = :playing(state, now)
  @to_everyone(opening) + @key_messages() + @carry_on(now)
}

// Makes a move, and tells everyone how it was judged.
fn Room.make(edit self, seat: Voice, move: Move) -> List<Message> fails Refusal {
  // No move is made while nobody is connected.
  proved require not @is_deserted()

  claim before Game.make(_, player, made) { player == seat and made == move }
  claim if succeeds { Game.make returned _ }

  names = @names()
  edit state = @game() else fail refusals.no_game
  outcome = state.make(seat, move) catch reason { fail refusals.illegal(reason) }

  has_scores = not outcome.rulings.is_empty() and not state.is_over()
  scores = if has_scores { commentary.scores(state, names) } else { "" }
  @to_everyone(commentary.report(outcome, names) + scores)
}

// Gives a player a new hand. Everyone is told that it happened, and only they are shown the cards.
fn Room.swap(edit self, seat: Voice, client: ClientId) -> List<Message> fails Refusal {
  proved require not @is_deserted()

  claim if succeeds { @differs_only_in_game(old self) } else { identical(self, old self) }
  claim if succeeds {
    @game() is some(later)
      and @announce_swap(later, seat, client) returns _
      and result == @announce_swap(later, seat, client)
  }

  edit state = @game() else fail refusals.no_game
  state.swap(seat, n => Random.below(n)) catch reason { fail refusals.illegal(reason) }
  @announce_swap(@current_game(), seat, client)
}

// Plays for computers and whoever is away, and then begins a person's turn or ends the game.
fn Room.carry_on(edit self, now: MonotonicTime) -> List<Message> {
  claim not @awaits_the_server()
  claim if not (old self).is_deserted() { @has_a_full_turn(now) }
  claim if @game() is some(state) and not (old self).is_deserted() {
    not @members[state.turn].is_computer()
  }

  claim if not (old self).awaits_the_server() and (old self).game() is some(state) {
    if state.is_over() {
      result == (old self).announce_end(commentary.finale(state, (old self).names()))
        and @finale() == commentary.finale(state, (old self).names())
    } else if (old self).is_deserted() {
      identical(self, old self) and result.is_empty()
    } else {
      identical(self, Room { ..old self, phase: :playing(state, now) })
        and @views(state) returns _
        and result == @views(state)
    }
  }

  moves = @make_server_moves()
  @phase.restart_turn(now)
  state = @game() else panic("there's a game to carry on")
  moves + if state.is_over() { @finish(state) } else { @views(state) }
}

// Whether anyone who's connected is waiting for a computer, or for a person who has left.
fn Room.awaits_the_server(self) -> Bool {
  @game() is some(state)
    and not state.is_over()
    and @members[state.turn].client() is none
    and not @is_deserted()
}

fn Room.make_server_moves(edit self) -> List<Message> {
  claim never uses Game.make except [Room.make]
  claim before Room.make(room, seat, move) { room.is_best_for_a_person(seat, move) }
  claim not @awaits_the_server()
  claim if not (old self).awaits_the_server() { result.is_empty() and identical(self, old self) }

  var messages = List<Message>()
  while @awaits_the_server() { messages += @make_server_move() }
  messages
}

// Makes a computer's own choice, or for a person, the move that scores most.
fn Room.make_server_move(edit self) -> List<Message> {
  proved require not @is_deserted()

  claim before computer.choose(_, _, luck) { Random.below returned luck }

  state = @game() else panic("there's a game to carry on")
  move = if @members[state.turn].level() is some(level) {
    computer.choose(level, state, Random.below(Int.max_value()))
  } else {
    state.best_move()
  }

  @make(state.turn, move) catch _ { panic("the server's move is legal") }
}

fn Room.finish(edit self, state: Game) -> List<Message> {
  // A computer keeps its seat and level for the next game.
  claim every member in old @members {
    if member.is_computer() { @members.has(member) }
  }

  finale = commentary.finale(state, @names())
  messages = @announce_end(finale)
  @phase = :finished(finale)
  @members.retain(member => not member.is_away())
  messages
}

// Whether all but the game is as it was earlier, including the turn's clock.
spec fn Room.differs_only_in_game(self, earlier: Room) -> Bool {
  earlier.phase is :playing(_, turn_began)
    and @phase is :playing(state, _)
    and identical(self, Room { ..earlier, phase: :playing(state, turn_began) })
}

// Whether a move is what its level chose in this game, if it's made for a computer.
spec fn Room.is_own_choice_for_a_computer(self, seat: Voice, move: Move) -> Bool {
  if @members.get(seat)?.level() is some(level) and @game() is some(state) {
    computer.choose(level, state, _) returned move
  }
}

// Whether a move that the server makes scores most, if it's made for a person.
spec fn Room.is_best_for_a_person(self, seat: Voice, move: Move) -> Bool {
  @game() is some(state)
    and not state.is_over()
    and seat == state.turn
    and (@members[seat].is_computer() or move == state.best_move())
}
