// One room and the players in it. Each change returns what the players should be told.
part room/messages, room/clocks, privacy, proofs/privacy

import codec
import sha256
import ./cards
import ./command { Action, Name, Refusal }
import ./commentary
import ./computer { Level }
import ./game { Game, Illegal, Move }
import ./refusals
import ./round { VoiceCount }
import ./sheet
import ./tune { Voice, max_voices }

pub type ClientId = Int

// A player goes by choice if they type leave or quit, and is cut off if they go in any other way.
pub type Departure = by_choice | cut_off

type Presence = connected(ClientId) | away(Departure)

// A person's key opens their seat.
type Player = person(key: Text, presence: Presence) | computer(Level)

data Member { name: Name, player: Player }

fn Member.is_computer(self) -> Bool { @player is :computer(_) }

fn Member.is_away(self) -> Bool { @player is :person(_, :away(_)) }

fn Member.client(self) -> ClientId? {
  // A computer never counts as connected.
  claim (result is none) == (@is_computer() or @is_away())

  if @player is :person(_, :connected(client)) { client } else { none }
}

fn Member.key(self) -> Str? {
  // Every person has a key, and no key opens a computer's seat.
  claim (result is none) == @is_computer()

  if @player is :person(key, _) { key } else { none }
}

fn Member.level(self) -> Level? {
  if @player is :computer(level) { level } else { none }
}

fn Member.set_presence(edit self, presence: Presence) {
  proved require not @is_computer()

  if edit @player is :person(_, own) { own = presence }
}

type Phase =
  | gathering  // No game has been dealt yet.
  | playing(game: Game, turn_began: MonotonicTime)
  | kept(game: Game, emptied_at: MonotonicTime)  // The game stands still until someone is back.
  | finished(finale: Text)  // This is the end of the last game, as it was shown then.

// A member's position is their seat, and their voice.
pub type Room {
  name: Name,
  limits: TimeLimits,
  members: List<Member> = [],
  phase: Phase = :gathering,
}
  claim @members.size <= max_voices
  claim if @phase is :playing(state, _) | :kept(state, _) {
    state.round.voice_count == @members.size
  }
  // Only a game keeps a seat for someone who has left, and it's kept just while nobody is
  // connected.
  claim match @phase {
    :gathering | :finished(_) => every member in @members { not member.is_away() }
    :playing(_, _) => any member in @members { member.client() is not none }
    :kept(_, _) => every member in @members { member.client() is none }
  }

pub fn Room.new(take name: Name, limits: TimeLimits) -> Room { Room { name, limits } }

fn Room.game(self) -> edit Game? {
  if edit @phase is :playing(state, _) | :kept(state, _) { state } else { none }
}

fn Room.finale(self) -> Str? {
  if @phase is :finished(text) { text } else { none }
}

pub fn Room.is_deserted(self) -> Bool { @members.all(member => member.client() is none) }

// Nobody is connected, and nobody is expected back.
pub fn Room.is_abandoned(self) -> Bool {
  @members.all(member => member.player is :computer(_) | :person(_, :away(:by_choice)))
}

pub fn Room.join(edit self, client: ClientId, take name: Name) -> List<Message> fails Refusal {
  // The newcomer takes the next seat, and is told its key at once.
  claim if succeeds {
    @members.last() is some(added)
      and @members == old @members + [added]
      and added.client() == client
      and added.key() is some(own)
      and result.last() == @key_message(client, own)
  }

  key = codec.hex(Random.bytes(16))
  news = @admit(Member { name, player: :person(key, :connected(client)) })
  news + [@key_message(client, key)]
}

pub fn Room.add_computer(edit self, level: Level) -> List<Message> fails Refusal {
  claim succeeds == ((old self).game() is none and old @members.size < max_voices)
  claim if fails { identical(self, old self) }

  // The computer takes the next seat, and nobody else's changes.
  claim if succeeds {
    @members.last() is some(added) and added.level() == level and @members == old @members + [added]
  }

  @admit(Member { name: computer_name(@names()), player: :computer(level) })
}

fn computer_name(taken: [Text]) -> Name {
  var number = 1
  while taken.any(name => name.equals_no_case_ascii("bot{number}")) { number += 1 }
  "bot{number}"
}

pub fn Room.remove_computer(edit self, name: Name) -> List<Message> fails Refusal {
  claim if fails { identical(self, old self) }
  claim succeeds
    == ((old self).game() is none
      and (old self).seat_named(name) is some(at)
      and (old @members)[at].is_computer())

  // Only the computer that has this name goes.
  claim if succeeds {
    (old self).seat_named(name) is some(at)
      and @members == (old @members)[..at] + (old @members)[at + 1..]
  }

  // Nobody can remove a person.
  claim every member in old @members { member.is_computer() or @members.has(member) }

  if @game() is not none { fail refusals.game_is_on }
  seat = @seat_named(name) else fail refusals.no_such_computer
  if not @members[seat].is_computer() { fail refusals.no_such_computer }
  @free_seat(seat)
}

fn Room.admit(edit self, take member: Member) -> List<Message> fails Refusal {
  proved require not member.is_away()

  if @game() is not none { fail refusals.game_is_on }
  if @members.size >= max_voices { fail refusals.room_is_full }
  if @seat_named(member.name) is not none { fail refusals.name_is_taken }

  @members.push(member)
  @announce_arrival(member.name)
}

fn Room.free_seat(edit self, seat: Voice) -> List<Message> {
  proved require @game() is none

  member = @members.remove(seat)
  @announce_free_seat(member.name)
}

// A voice can't drop out of a round, so during a game the seat is kept, and the server plays it
// for as long as anyone else is connected.
pub fn Room.leave(
  edit self,
  client: ClientId,
  departure: Departure,
  now: MonotonicTime,
) -> List<Message> {
  claim before Room.make(room, seat, _) { room.members[seat].client() is none }
  claim before Room.make(room, seat, move) { room.is_own_choice_for_a_computer(seat, move) }
  claim never uses Game.swap

  // The game never waits for a computer, or for someone who has left.
  claim if not (old self).awaits_the_server() { not @awaits_the_server() }

  // While the game goes on, the client's own seat is empty, and nobody else has lost theirs.
  claim if @game() is not none {
    (old @members).find_where(member => member.client() == client) is some(own)
      and @differs_only_in_presence(old self, own, :away(departure))
  }

  // The last to go leaves the game as it stands. Otherwise, only a new turn restarts the clock.
  claim if old @phase is :playing(state, _) {
    if @is_deserted() {
      identical(@phase, :kept(state, now))
    } else if (old self).seat_of(client) == state.turn {
      @has_a_full_turn(now)
    } else {
      identical(@phase, old @phase)
    }
  } else {
    identical(@phase, old @phase)
  }

  seat = @seat_of(client)
  if @game() is none { return @free_seat(seat) }

  @members[seat].set_presence(:away(departure))
  if @members.all(member => member.client() is none) {
    @phase.keep(now)
    return []
  }

  notice = @announce_absence(@members[seat].name)
  if @game()?.turn == seat { notice + @carry_on(now) } else { notice }
}

// Whether the members are as they were earlier, except that one person now has this presence.
spec fn Room.differs_only_in_presence(self, earlier: Room, seat: Int, presence: Presence) -> Bool {
  earlier.members.get(seat) is some(member)
    and member.player is :person(key, _)
    and @members
      == earlier.members.with_item_at(seat, Member { ..member, player: :person(key, presence) })
}

// Gives a seat to whoever has its key. The server may not yet have noticed that the player's old
// connection is dead, so this also returns any client that held the seat.
pub fn Room.rejoin(
  edit self,
  client: ClientId,
  key: Str,
  now: MonotonicTime,
) -> (List<Message>, ClientId?) fails Refusal {
  // While I have a seat, its key opens it. Any other key changes nothing.
  claim succeeds == (old @members).any(member => member.key() == key)
  claim if fails { identical(self, old self) }

  // The client gets that seat, and no other changes hands, unless a game's end frees some.
  claim if succeeds and not @has_ended_a_game_since(old self) {
    (old self).seat_opened_by(key) is some(own)
      and @differs_only_in_presence(old self, own, :connected(client))
      and result.1 == (old @members)[own].client()
  }

  // A kept game resumes with a full turn. Any other game's clock runs on.
  claim if succeeds and (old self).is_deserted() {
    @has_a_full_turn(now) and not @awaits_the_server()
  } else {
    identical(@phase, old @phase)
  }

  // No move is made, and the welcome is all that's said, unless a kept game is waiting for another.
  claim if succeeds
      and (old self).seat_opened_by(key) is some(own)
      and not (old self).is_kept_on_another_turn(own) {
    identical(@game(), (old self).game())
      and @welcome_back(own, client) returns _
      and result.0 == @welcome_back(own, client)
  }

  // Even then, the server only plays for seats that have no client, and never swaps.
  claim never uses Game.swap
  claim before Room.make(room, seat, move) {
    room.members[seat].client() is none and room.is_own_choice_for_a_computer(seat, move)
  }

  seat = @members.find_where(
    member => member.key() is some(own) and sha256.constant_time_eq(own, key)
  ) else fail if @finale() is none { refusals.no_such_seat } else { refusals.missed_the_end }

  has_moves_to_make = @phase is :kept(state, _) and state.turn != seat
  displaced = @members[seat].client()
  @members[seat].set_presence(:connected(client))
  @phase.resume(now)
  welcome = @welcome_back(seat, client)
  (if has_moves_to_make { welcome + @carry_on(now) } else { welcome }, displaced)
}

spec fn Room.seat_opened_by(self, key: Str) -> Int? {
  @members.find_where(member => member.key() == key)
}

spec fn Room.has_ended_a_game_since(self, earlier: Room) -> Bool {
  earlier.game() is not none and @game() is none
}

spec fn Room.is_kept_on_another_turn(self, seat: Int) -> Bool {
  @game() is some(state) and @is_deserted() and state.turn != seat
}

pub fn Room.act(edit self, client: ClientId, action: Action, now: MonotonicTime) -> List<Message>
    fails Refusal {
  claim never uses Game.make except [Room.make]

  // A client only moves for their own seat, and the server only for one that has no client.
  claim before Room.make(room, seat, move) {
    room.members[seat].client() is none
      or (room.members[seat].client() == client and action == :make(move))
  }

  claim before Room.make(room, seat, move) { room.is_own_choice_for_a_computer(seat, move) }

  // A hand is only swapped when its own player asks, and then once, and with no move.
  claim before Game.swap(_, seat, _) { action is :swap and (old @members)[seat].client() == client }
  claim Game.swap.calls.size <= 1
  claim if action is :swap { Room.make never called }
  claim if succeeds and action is :swap {
    Game.swap returned _
      and (old self).game() is some(earlier)
      and @game() is some(later)
      and later.has_same_table(earlier)
  }

  // A move that's accepted has been made.
  claim if succeeds and action is :make(asked) { Room.make(move: asked) returned _ }

  claim if succeeds and not (old self).awaits_the_server() { not @awaits_the_server() }

  // After a deal or a move, it's never a computer's turn.
  claim if succeeds and action is :start | :make(_) and @game() is some(state) {
    not @members[state.turn].is_computer()
  }

  // A deal or a move begins a full turn. A swap, a question or a refusal doesn't touch the clock.
  claim if succeeds and action is :start | :make(_) {
    @has_a_full_turn(now)
  } else if succeeds and action is :swap {
    @differs_only_in_game(old self)
  } else {
    identical(self, old self)
  }

  // A question is answered to nobody but the client who asked it.
  claim if succeeds and action is :preview(_) | :hand | :sheet {
    every message in result { message.to == client }
  }

  seat = @seat_of(client)
  reply = match action {
    :start => return @start(now)
    :make(move) => return @make(seat, move) + @carry_on(now)
    :swap => return @swap(seat, client)
    :preview(card) => {
      outcome = @current_game().preview(seat, :play(card)) catch Illegal(reason) {
        fail refusals.illegal(reason)
      }

      commentary.preview(outcome, @names())
    }
    :hand => commentary.view(@current_game(), @names(), seat)
    :sheet if @finale() is some(text) => text
    :sheet => {
      state = @current_game()
      sheet.voices(state.round, @names()) + commentary.scores(state, @names())
    }
  }

  [Message { to: client, text: reply }]
}

fn Room.start(edit self, now: MonotonicTime) -> List<Message> fails Refusal {
  claim if succeeds and not (old self).is_deserted() and @game() is some(state) {
    not @members[state.turn].is_computer()
  }

  if @game() is not none { fail refusals.already_started }
  voice_count = VoiceCount.of(@members.size) else fail refusals.too_few_players

  // The cards are secret, so they can't come from a seeded generator.
  deck = cards.shuffled_deck(n => Random.below(n))
  @begin(Game(voice_count, deck, Random.below(voice_count)), now)
}

// Announces a game that has just been dealt, and reminds each player of their key.
fn Room.begin(edit self, take state: Game, now: MonotonicTime) -> List<Message> {
  require state.round.voice_count == @members.size
  proved require not @is_deserted()

  // People have their keys before a computer opens.
  claim result.starts_with(
    (old self).to_everyone(
      commentary.opening(state.round, (old self).names(), (old self).turn_time())
    ) + (old self).key_messages()
  )

  claim if (old self).game() is none
      and not state.is_over()
      and not (old @members)[state.turn].is_computer() {
    identical(self, Room { ..old self, phase: :playing(state, now) })
      and @views(state) returns _
      and result
        == @to_everyone(commentary.opening(state.round, @names(), @turn_time()))
          + @key_messages()
          + @views(state)
  }

  opening = commentary.opening(state.round, @names(), @turn_time())
  @phase = :playing(state, now)
  @to_everyone(opening) + @key_messages() + @carry_on(now)
}

// Makes a move, and tells everyone how it was judged.
fn Room.make(edit self, seat: Voice, move: Move) -> List<Message> fails Refusal {
  // No move is made while nobody is connected.
  proved require not @is_deserted()

  claim before Game.make(_, player, made) { player == seat and made == move }
  claim if succeeds { Game.make returned _ }

  names = @names()
  edit state = @game() else fail refusals.no_game
  outcome = state.make(seat, move) catch reason { fail refusals.illegal(reason) }

  has_scores = not outcome.rulings.is_empty() and not state.is_over()
  scores = if has_scores { commentary.scores(state, names) } else { "" }
  @to_everyone(commentary.report(outcome, names) + scores)
}

// Gives a player a new hand. Everyone is told that it happened, and only they are shown the cards.
fn Room.swap(edit self, seat: Voice, client: ClientId) -> List<Message> fails Refusal {
  proved require not @is_deserted()

  claim if succeeds { @differs_only_in_game(old self) } else { identical(self, old self) }
  claim if succeeds {
    @game() is some(later)
      and @announce_swap(later, seat, client) returns _
      and result == @announce_swap(later, seat, client)
  }

  edit state = @game() else fail refusals.no_game
  state.swap(seat, n => Random.below(n)) catch reason { fail refusals.illegal(reason) }
  @announce_swap(@current_game(), seat, client)
}

// Whether all but the game is as it was earlier, including the turn's clock.
spec fn Room.differs_only_in_game(self, earlier: Room) -> Bool {
  earlier.phase is :playing(_, turn_began)
    and @phase is :playing(state, _)
    and identical(self, Room { ..earlier, phase: :playing(state, turn_began) })
}

// Plays for computers and whoever is away, and then begins a person's turn or ends the game.
fn Room.carry_on(edit self, now: MonotonicTime) -> List<Message> {
  claim not @awaits_the_server()
  claim if @game() is some(state) and not (old self).is_deserted() {
    not @members[state.turn].is_computer()
  }

  claim if not (old self).awaits_the_server() and (old self).game() is some(state) {
    if state.is_over() {
      result == (old self).announce_end(commentary.finale(state, (old self).names()))
        and @finale() == commentary.finale(state, (old self).names())
    } else {
      (@is_deserted() or identical(self, Room { ..old self, phase: :playing(state, now) }))
        and @views(state) returns _
        and result == @views(state)
    }
  }

  moves = @make_server_moves()
  @phase.restart_turn(now)
  state = @game() else panic("there's a game to carry on")
  moves + if state.is_over() { @finish(state) } else { @views(state) }
}

fn Room.make_server_moves(edit self) -> List<Message> {
  claim never uses Game.make except [Room.make]
  claim before Room.make(room, seat, move) { room.is_best_for_a_person(seat, move) }
  claim not @awaits_the_server()
  claim if not (old self).awaits_the_server() { result.is_empty() and identical(self, old self) }

  var messages = List<Message>()
  while @awaits_the_server() { messages += @make_server_move() }
  messages
}

// Makes a computer's own choice, or for a person, the move that scores most.
fn Room.make_server_move(edit self) -> List<Message> {
  proved require not @is_deserted()

  claim before computer.choose(_, _, luck) { Random.below returned luck }

  state = @game() else panic("there's a game to carry on")
  move = if @members[state.turn].level() is some(level) {
    computer.choose(level, state, Random.below(Int.max_value()))
  } else {
    state.best_move()
  }

  @make(state.turn, move) catch _ { panic("the server's move is legal") }
}

// Whether a move is what its level chose in this game, if it's made for a computer.
spec fn Room.is_own_choice_for_a_computer(self, seat: Voice, move: Move) -> Bool {
  if @members.get(seat)?.level() is some(level) and @game() is some(state) {
    computer.choose(level, state, _) returned move
  }
}

// Whether a move that the server makes scores most, if it's made for a person.
spec fn Room.is_best_for_a_person(self, seat: Voice, move: Move) -> Bool {
  @game() is some(state)
    and not state.is_over()
    and seat == state.turn
    and (@members[seat].is_computer() or move == state.best_move())
}

// Whether anyone who's connected is waiting for a computer, or for a person who has left.
fn Room.awaits_the_server(self) -> Bool {
  @game() is some(state)
    and not state.is_over()
    and @members[state.turn].client() is none
    and not @is_deserted()
}

fn Room.finish(edit self, state: Game) -> List<Message> {
  // A computer keeps its seat and level for the next game.
  claim every member in old @members {
    if member.is_computer() { @members.has(member) }
  }

  finale = commentary.finale(state, @names())
  messages = @announce_end(finale)
  @phase = :finished(finale)
  @members.retain(member => not member.is_away())
  messages
}

fn Room.current_game(self) -> read Game fails Refusal { @game() else fail refusals.no_game }

fn Room.seat_of(self, client: ClientId) -> Voice {
  @members.find_where(member => member.client() == client)
    else panic("the client isn't in this room")
}

fn Room.seat_named(self, name: Str) -> Int? {
  @members.find_where(member => member.name.equals_no_case_ascii(name))
}

fn Room.names(self) -> List<Text> { @members.map(member => "{member.name}") }
