// Who has which seat: joining, computers, leaving and coming back.
part of room

pub fn Room.join(edit self, client: ClientId, take name: Name) -> List<Message> fails Refusal {
  // The newcomer takes the next seat, and is told its key at once.
  claim if succeeds {
    @members.last() is some(added)
      and @members == old @members + [added]
      and added.client() == client
      and added.key() is some(own)
      and result.last() == @key_message(client, own)
  }

  key = codec.hex(Random.bytes(16))
  news = @admit(Member { name, player: :person(key, :connected(client)) })
  news + [@key_message(client, key)]
}

pub fn Room.add_computer(edit self, level: Level) -> List<Message> fails Refusal {
  claim succeeds == ((old self).game() is none and old @members.size < max_voices)
  claim if fails { identical(self, old self) }

  // The computer takes the next seat, and nobody else's changes.
  claim if succeeds {
    @members.last() is some(added) and added.level() == level and @members == old @members + [added]
  }

  @admit(Member { name: computer_name(@names()), player: :computer(level) })
}

fn computer_name(taken: [Text]) -> Name {
  var number = 1
  while taken.any(name => name.equals_no_case_ascii("bot{number}")) { number += 1 }
  "bot{number}"
}

fn Room.admit(edit self, take member: Member) -> List<Message> fails Refusal {
  proved require not member.is_away()

  if @game() is not none { fail refusals.game_is_on }
  if @members.size >= max_voices { fail refusals.room_is_full }
  if @seat_named(member.name) is not none { fail refusals.name_is_taken }

  @members.push(member)
  @announce_arrival(member.name)
}

pub fn Room.remove_computer(edit self, name: Name) -> List<Message> fails Refusal {
  claim if fails { identical(self, old self) }
  claim succeeds
    == ((old self).game() is none
      and (old self).seat_named(name) is some(at)
      and (old @members)[at].is_computer())

  // Only the computer that has this name goes.
  claim if succeeds {
    (old self).seat_named(name) is some(at)
      and @members == (old @members)[..at] + (old @members)[at + 1..]
  }

  // Nobody can remove a person.
  claim every member in old @members { member.is_computer() or @members.has(member) }

  if @game() is not none { fail refusals.game_is_on }
  seat = @seat_named(name) else fail refusals.no_such_computer
  if not @members[seat].is_computer() { fail refusals.no_such_computer }
  @free_seat(seat)
}

fn Room.free_seat(edit self, seat: Voice) -> List<Message> {
  proved require @game() is none

  member = @members.remove(seat)
  @announce_free_seat(member.name)
}

// A voice can't drop out of a round, so during a game the seat is kept, and the server plays it
// for as long as anyone else is connected.
pub fn Room.leave(
  edit self,
  client: ClientId,
  departure: Departure,
  now: MonotonicTime,
) -> List<Message> {
  claim before Room.make(room, seat, _) { room.members[seat].client() is none }
  claim before Room.make(room, seat, move) { room.is_own_choice_for_a_computer(seat, move) }
  claim never uses Game.swap

  // The game never waits for a computer, or for someone who has left.
  claim if not (old self).awaits_the_server() { not @awaits_the_server() }

  // While the game goes on, the client's own seat is empty, and nobody else has lost theirs.
  claim if @game() is not none {
    (old @members).find_where(member => member.client() == client) is some(own)
      and @differs_only_in_presence(old self, own, :away(departure))
  }

  // The last to go leaves the game as it stands. Otherwise, only a new turn restarts the clock.
  claim if old @phase is :playing(state, _) {
    if @is_deserted() {
      identical(@phase, :kept(state, now))
    } else if (old self).seat_of(client) == state.turn {
      @has_a_full_turn(now)
    } else {
      identical(@phase, old @phase)
    }
  } else {
    identical(@phase, old @phase)
  }

  seat = @seat_of(client)
  if @game() is none { return @free_seat(seat) }

  @members[seat].set_presence(:away(departure))

  // `is_deserted` can't be asked until the phase agrees with the members again.
  if @members.all(member => member.client() is none) {
    @phase.keep(now)
    return []
  }

  notice = @announce_absence(@members[seat].name)
  if @game()?.turn == seat { notice + @carry_on(now) } else { notice }
}

// Gives a seat to whoever has its key. The server may not yet have noticed that the player's old
// connection is dead, so this also returns any client that held the seat.
pub fn Room.rejoin(
  edit self,
  client: ClientId,
  key: Str,
  now: MonotonicTime,
) -> (List<Message>, ClientId?) fails Refusal {
  // While I have a seat, its key opens it. Any other key changes nothing.
  claim succeeds == (old @members).any(member => member.key() == key)
  claim if fails Refusal(refusal) {
    identical(self, old self) and refusal == @wrong_key_refusal()
  }

  // The client gets that seat, and no other changes hands, unless a game's end frees some.
  claim if succeeds and not @has_ended_a_game_since(old self) {
    (old self).seat_opened_by(key) is some(own)
      and @differs_only_in_presence(old self, own, :connected(client))
      and result.1 == (old @members)[own].client()
  }

  // A kept game resumes with a full turn. Any other game's clock runs on.
  claim if succeeds and (old self).is_deserted() {
    @has_a_full_turn(now) and not @awaits_the_server()
  } else {
    identical(@phase, old @phase)
  }

  // No move is made, and the welcome is all that's said, unless a kept game is waiting for another.
  claim if succeeds
      and (old self).seat_opened_by(key) is some(own)
      and not (old self).is_kept_on_another_turn(own) {
    identical(@game(), (old self).game())
      and @welcome_back(own, client) returns _
      and result.0 == @welcome_back(own, client)
  }

  // Even then, the server only plays for seats that have no client, and never swaps.
  claim never uses Game.swap
  claim before Room.make(room, seat, move) {
    room.members[seat].client() is none and room.is_own_choice_for_a_computer(seat, move)
  }

  seat = @members.find_where(
    member => member.key() is some(own) and sha256.constant_time_eq(own, key)
  ) else fail @wrong_key_refusal()

  has_moves_to_make = @phase is :kept(state, _) and state.turn != seat
  displaced = @members[seat].client()
  @members[seat].set_presence(:connected(client))
  @phase.resume(now)
  welcome = @welcome_back(seat, client)
  (if has_moves_to_make { welcome + @carry_on(now) } else { welcome }, displaced)
}

fn Room.wrong_key_refusal(self) -> Refusal {
  if @phase is :finished(_) { refusals.missed_the_end } else { refusals.no_such_seat }
}

// Whether the members are as they were earlier, except that one person now has this presence.
spec fn Room.differs_only_in_presence(self, earlier: Room, seat: Int, presence: Presence) -> Bool {
  earlier.members.get(seat) is some(member)
    and member.player is :person(key, _)
    and @members
      == earlier.members.with_item_at(seat, Member { ..member, player: :person(key, presence) })
}

spec fn Room.seat_opened_by(self, key: Str) -> Int? {
  @members.find_where(member => member.key() == key)
}

spec fn Room.has_ended_a_game_since(self, earlier: Room) -> Bool {
  earlier.game() is not none and @game() is none
}

spec fn Room.is_kept_on_another_turn(self, seat: Int) -> Bool {
  @game() is some(state) and @is_deserted() and state.turn != seat
}
