// Proves that what a client is told doesn't depend on the deck, or on anyone else's cards or key.
// Each public function takes one step in two rooms that differ only in those, and claims that the
// viewer is sent the same by both. Nothing calls them.
//
// A move is covered in parts: its refusal, its announcement and the prompts that follow. The code
// that joins those, and the loop of the server's own moves, are only tested, in lobby.tests.
part of room

// The rooms have the same people, limits, last result, tune, turn and scores, and the viewer has
// the same cards and key in both. The viewer has one seat at most, and may have none.
spec fn look_alike(one: Room, other: Room, viewer: ClientId) -> Bool {
  have_same_people(one, other, viewer)
    and one.limits == other.limits
    and one.finale() == other.finale()
    and if one.game() is some(first) {
      other.game() is some(second) and games_look_alike(first, second, one, viewer)
    } else {
      other.game() is none
    }
}

spec fn have_same_people(one: Room, other: Room, viewer: ClientId) -> Bool {
  one.name == other.name
    and one.members.size == other.members.size
    and every seat, member in one.members {
      member.name == other.members[seat].name
        and member.client() == other.members[seat].client()
        and member.level() == other.members[seat].level()
        and (member.client() != viewer or member.key() == other.members[seat].key())
    }
    and every seat, member in one.members {
      member.client() != viewer
        or every later in seat + 1..one.members.size { one.members[later].client() != viewer }
    }
}

spec fn games_look_alike(one: Game, other: Game, room: Room, viewer: ClientId) -> Bool {
  one.has_same_table(other) and every seat, member in room.members {
    member.client() != viewer or one.has_same_hand(other, seat)
  }
}

spec fn sound_alike(one: [Message], other: [Message], viewer: ClientId) -> Bool {
  one.size == other.size and every at, message in one {
    message.to == other[at].to and (message.to != viewer or message == other[at])
  }
}

spec fn draw_alike(one: Room, other: Room) -> Bool {
  if one.game() is some(first) and other.game() is some(second) { first.has_same_draws(second, 1) }
}

type Reply = accepted(List<Message>) | refused(Refusal)

inline fn reply_to(command: fn() -> List<Message> fails Refusal) -> Reply {
  :accepted(command() catch refusal { return :refused(refusal) })
}

// A refusal is only sent to the client who asked.
spec fn replies_sound_alike(one: Reply, other: Reply, asker: ClientId, viewer: ClientId) -> Bool {
  if one is :accepted(first) and other is :accepted(second) {
    sound_alike(first, second, viewer)
  } else {
    asker != viewer or one == other
  }
}

// `Room.act` claims that nobody else is sent the answer.
pub fn questions_keep_secrets(
  edit one: Room,
  edit other: Room,
  viewer: ClientId,
  action: Action,
  now: MonotonicTime,
) -> ProofOnly<Bool> fails nothing {
  proved require look_alike(one, other, viewer), action is :preview(_) | :hand | :sheet
  claim result

  seat = one.seat_of(viewer)

  // The viewer has the same seat in both rooms.
  prove other.seat_of(viewer) == seat
  if one.game() is some(a) and other.game() is some(b) {
    // This lemma and the next keep the search short.
    proof view_is_alike(a, b, one.names(), seat)

    // The sheet ends with the scores.
    proof scores_are_alike(a, b, one.names())

    // Whether a card may be tried depends on the viewer's own hand.
    prove a.hand(seat) == b.hand(seat)
  }

  first = reply_to(() => one.act(viewer, action, now))
  second = reply_to(() => other.act(viewer, action, now))

  // Trying a card takes the longest, so it's a step of its own.
  prove if action is :preview(_) { first == second }
  proof_only(first == second)
}

// Whether a player's move is refused, and why, doesn't depend on anyone else's cards.
pub fn refusals_keep_secrets(
  edit one: Room,
  edit other: Room,
  viewer: ClientId,
  seat: Voice,
  move: Move,
) -> ProofOnly<Bool> fails nothing {
  proved require look_alike(one, other, viewer), one.members.get(seat)?.client() == viewer
  claim result

  first = reply_to(() => one.make(seat, move))
  second = reply_to(() => other.make(seat, move))
  proof_only(first is :accepted(_) and second is :accepted(_) or first == second)
}

// This covers the server's moves too. It says nothing of the card that's played, which is public,
// but the card that's drawn may differ unless it's the viewer who draws.
pub fn announcements_keep_secrets(
  edit one: Room,
  edit other: Room,
  viewer: ClientId,
  seat: Voice,
  move: Move,
) -> ProofOnly<Bool> fails nothing {
  proved require look_alike(one, other, viewer), not one.is_deserted()
  proved require one.members.get(seat)?.client() != viewer or draw_alike(one, other)
  claim result

  first = one.make(seat, move) catch _ { return proof_only(true) }
  second = other.make(seat, move) catch _ { return proof_only(true) }
  prove one.game() is some(a) and other.game() is some(b) and a.has_same_table(b)
  prove look_alike(one, other, viewer)

  proof_only(first == second and look_alike(one, other, viewer))
}

// Whether a swap is refused, and what's said of it, doesn't depend on the cards that are put aside.
// The cards that are drawn may differ too, unless it's the viewer who draws.
pub fn swapping_keeps_secrets(
  edit one: Room,
  edit other: Room,
  viewer: ClientId,
  seat: Voice,
  client: ClientId,
) -> ProofOnly<Bool> fails nothing {
  proved require look_alike(one, other, viewer), one.members.get(seat)?.client() == client
  proved require if one.game() is some(a) and other.game() is some(b) {
    a.swaps_left == b.swaps_left and (client != viewer or a.has_same_draws(b, 5))
  }

  claim result

  first = reply_to(() => one.swap(seat, client))
  second = reply_to(() => other.swap(seat, client))
  prove (first is :accepted(_)) == (second is :accepted(_))
  prove look_alike(one, other, viewer)
  if first is :accepted(_) and one.game() is some(a) and other.game() is some(b) {
    prove a.swaps_left == b.swaps_left
    proof swap_news_is_alike(one, other, viewer, a, b, seat, client)
  }

  prove replies_sound_alike(first, second, client, viewer)
  proof_only(replies_sound_alike(first, second, client, viewer) and look_alike(one, other, viewer))
}

// The prompts after a move, or the end of the game.
pub fn carrying_on_keeps_secrets(
  edit one: Room,
  edit other: Room,
  viewer: ClientId,
  now: MonotonicTime,
) -> ProofOnly<Bool> fails nothing {
  proved require look_alike(one, other, viewer), not one.awaits_the_server()
  claim result

  proof prompts_are_alike(one, other, viewer)
  prove not other.awaits_the_server()
  first = one.carry_on(now)
  second = other.carry_on(now)
  prove one.finale() == other.finale()
  proof_only(sound_alike(first, second, viewer) and one.finale() == other.finale())
}

// When players leave on their own turn, the server's move does depend on their cards.
pub fn leaving_keeps_secrets(
  edit one: Room,
  edit other: Room,
  viewer: ClientId,
  client: ClientId,
  departure: Departure,
  now: MonotonicTime,
) -> ProofOnly<Bool> fails nothing {
  proved require look_alike(one, other, viewer)
  proved require if one.game() is some(state) { one.members[state.turn].client() != client }
  claim result

  prove other.seat_of(client) == one.seat_of(client)
  first = one.leave(client, departure, now)
  second = other.leave(client, departure, now)
  proof names_are_alike(one, other, viewer)
  prove every text: Text {
    one.to_everyone(text, is_notice: true) == other.to_everyone(text, is_notice: true)
  }

  // Between games, the notice lists those who are left.
  prove if one.game() is none { one.roll_call() == other.roll_call() }
  prove if one.game() is not none { first == second }
  proof_only(first == second)
}

// The two keys open the same seat, or none. A viewer who has the key may see that seat's cards.
// When a kept game resumes on another's turn, the server's move does depend on their cards.
pub fn rejoining_keeps_secrets(
  edit one: Room,
  edit other: Room,
  viewer: ClientId,
  client: ClientId,
  key: Str,
  other_key: Str,
  now: MonotonicTime,
) -> ProofOnly<Bool> fails nothing {
  proved require look_alike(one, other, viewer)
  proved require every seat, member in one.members {
    (member.key() == key) == (other.members[seat].key() == other_key)
  }

  proved require if client == viewer
      and one.game() is some(first)
      and other.game() is some(second) {
    every seat, member in one.members { member.key() != key or first.has_same_hand(second, seat) }
  }

  proved require every member in one.members { member.client() != client }
  proved require client != viewer or key == other_key
  proved require if one.is_deserted() and one.game() is some(state) {
    every seat, member in one.members { member.key() != key or seat == state.turn }
  }

  claim result

  spec seat = one.seat_opened_by(key)

  // Both keys open the same seat.
  prove other.seat_opened_by(other_key) == seat

  // Neither room has a move to make.
  prove one.is_deserted() == other.is_deserted()
  prove if one.is_deserted() and one.game() is some(state) and seat is some(at) { state.turn == at }
  first = reply_to(() => one.rejoin(client, key, now).0)
  second = reply_to(() => other.rejoin(client, other_key, now).0)
  prove (first is :accepted(_)) == (second is :accepted(_))
  prove if first is :refused(_) { first == second }
  if first is :accepted(_) {
    spec at = seat else 0
    prove one.members[at].client() == client and other.members[at].client() == client
    proof welcomes_are_alike(one, other, viewer, at, client)
    prove first is :accepted(news) and news == one.welcome_back(at, client)
    prove second is :accepted(news) and news == other.welcome_back(at, client)
  }

  proof_only(replies_sound_alike(first, second, client, viewer))
}

// A viewer who joins is told a new key, so that has to be the same in both rooms.
pub fn joining_keeps_secrets(
  edit one: Room,
  edit other: Room,
  viewer: ClientId,
  client: ClientId,
  name: Name,
) -> ProofOnly<Bool> fails nothing {
  proved require look_alike(one, other, viewer)
  claim result

  first = reply_to(() => one.join(client, name))
  second = reply_to(() => other.join(client, name))

  // These steps keep the search short.
  prove one.members.map(member => member.listing()) == other.members.map(member => member.listing())
  prove one.members.filter_map(member => member.client())
    == other.members.filter_map(member => member.client())

  if first is :refused(_) or second is :refused(_) { return proof_only(first == second) }
  has_other_key = client == viewer and one.members.last()?.key() != other.members.last()?.key()
  proof_only(has_other_key or replies_sound_alike(first, second, client, viewer))
}

pub fn adding_keeps_secrets(
  edit one: Room,
  edit other: Room,
  viewer: ClientId,
  level: Level,
) -> ProofOnly<Bool> fails nothing {
  proved require look_alike(one, other, viewer)
  claim result

  first = reply_to(() => one.add_computer(level))
  second = reply_to(() => other.add_computer(level))
  prove have_same_people(one, other, viewer)
  prove one.roll_call() == other.roll_call()
  proof_only(first == second)
}

pub fn removing_keeps_secrets(
  edit one: Room,
  edit other: Room,
  viewer: ClientId,
  name: Name,
) -> ProofOnly<Bool> fails nothing {
  proved require look_alike(one, other, viewer)
  claim result

  prove one.seat_named(name) == other.seat_named(name)
  first = reply_to(() => one.remove_computer(name))
  second = reply_to(() => other.remove_computer(name))
  prove have_same_people(one, other, viewer)
  prove one.roll_call() == other.roll_call()
  proof_only(first == second)
}

// When a computer opens, its move does depend on its cards.
pub fn dealing_keeps_secrets(
  edit one: Room,
  edit other: Room,
  viewer: ClientId,
  deal: Game,
  other_deal: Game,
  now: MonotonicTime,
) -> ProofOnly<Bool> fails nothing {
  proved require look_alike(one, other, viewer), games_look_alike(deal, other_deal, one, viewer)
  proved require one.game() is none, deal.round.voice_count == one.members.size, not deal.is_over()
  proved require not one.members[deal.turn].is_computer()
  claim result

  // Both games have the same clock, or none.
  prove one.turn_time() == other.turn_time()
  spec opening = commentary.opening(deal.round, one.names(), one.turn_time())
  prove opening == commentary.opening(other_deal.round, other.names(), other.turn_time())
  prove not other.members[other_deal.turn].is_computer()
  first = one.begin(deal, now)
  second = other.begin(other_deal, now)
  prove first == one.to_everyone(opening) + one.key_messages() + one.views(deal)
  prove second == other.to_everyone(opening) + other.key_messages() + other.views(other_deal)
  proof keys_are_alike(one, other, viewer)
  proof prompts_are_alike(one, other, viewer)
  proof joined_sound_alike(
    one.to_everyone(opening) + one.key_messages(),
    other.to_everyone(opening) + other.key_messages(),
    one.views(deal),
    other.views(other_deal),
    viewer,
  )
  proof_only(sound_alike(first, second, viewer))
}
