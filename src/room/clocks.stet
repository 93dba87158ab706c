// How long a turn lasts and a game is kept, and what happens when a turn runs out.
part of room

// How long a turn lasts, and how long a game is kept with nobody connected.
pub data TimeLimits { turn: Duration, keep: Duration }

// Whether the turn has had all of its time, or the game has been kept for all of its.
pub fn Room.is_overdue(self, now: MonotonicTime) -> Bool {
  // Someone who has the only key is never hurried. With two keys or more, the clock runs.
  claim if @phase is :playing(_, turn_began) {
    result
      == (@members.count(member => member.key() is not none) >= 2
        and now - turn_began >= @limits.turn)
  }

  match @phase {
    :playing(_, turn_began) => @turn_time() is some(limit) and now - turn_began >= limit
    :kept(_, emptied_at) => now - emptied_at >= @limits.keep
    :gathering | :finished(_) => false
  }
}

// A game that's dealt to one person keeps nobody waiting, so it has no clock. People who leave are
// members until the game ends, so this doesn't change during one.
fn Room.turn_time(self) -> Duration? {
  if @members.count(member => not member.is_computer()) > 1 { @limits.turn } else { none }
}

fn Phase.restart_turn(edit self, now: MonotonicTime) {
  if edit self is :playing(_, turn_began) { turn_began = now }
}

fn Phase.keep(edit self, now: MonotonicTime) {
  if self is :playing(state, _) { self = :kept(state, now) }
}

fn Phase.resume(edit self, now: MonotonicTime) {
  if self is :kept(state, _) { self = :playing(state, now) }
}

// Whether a turn has just begun with all of its time, unless the game has ended.
spec fn Room.has_a_full_turn(self, now: MonotonicTime) -> Bool {
  @phase is :finished(_) or (@phase is :playing(_, turn_began) and turn_began == now)
}

// Makes one move for a connected player whose time is up.
pub fn Room.time_out(edit self, now: MonotonicTime) -> List<Message> {
  proved require @phase is :playing(_, turn_began)
    and @turn_time() is some(limit)
    and now - turn_began >= limit

  claim never uses Game.make except [Room.make]
  claim never uses Game.swap
  claim before Room.make(room, seat, move) { room.is_best_for_a_person(seat, move) }
  claim before Room.make(room, seat, move) { room.is_own_choice_for_a_computer(seat, move) }

  // The turn that ran out gets its move, and any other move is for a seat with no client.
  claim (old self).game() is some(state) and Room.make(seat: state.turn) returned _
  claim before Room.make(room, seat, _) {
    room.members[seat].client() is none or identical(room.game(), (old self).game())
  }

  // Everyone keeps their seat, and the next turn has its full time.
  claim not @awaits_the_server()
  claim if @game() is not none { @members == old @members and @has_a_full_turn(now) }

  state = @game() else panic("only a game can be overdue")
  news = @announce_time_out(@members[state.turn].name)
  news + @make_server_move() + @carry_on(now)
}
