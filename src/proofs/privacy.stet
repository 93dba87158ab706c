// Lemmas for privacy.stet, each about one kind of message.
part of room

proof fn view_is_alike(one: Game, other: Game, names: [Text], seat: Voice) {
  require one.has_same_table(other), one.has_same_hand(other, seat)
  claim commentary.view(one, names, seat) == commentary.view(other, names, seat)
}

proof fn scores_are_alike(one: Game, other: Game, names: [Text]) {
  require one.has_same_table(other)
  claim commentary.scores(one, names) == commentary.scores(other, names)
}

proof fn finale_is_alike(one: Game, other: Game, names: [Text]) {
  require one.has_same_table(other)
  claim commentary.finale(one, names) == commentary.finale(other, names)
}

proof fn names_are_alike(one: Room, other: Room, viewer: ClientId) {
  about have_same_people(one, other, viewer)

  require have_same_people(one, other, viewer)

  claim one.names() == other.names()
}

proof fn news_is_alike(one: Room, other: Room, viewer: ClientId, text: Str, is_notice: Bool) {
  about have_same_people(one, other, viewer), one.to_everyone(text, is_notice)

  require have_same_people(one, other, viewer)

  claim one.to_everyone(text, is_notice) == other.to_everyone(text, is_notice)
}

proof fn views_are_alike(one: Room, other: Room, viewer: ClientId, a: Game, b: Game) {
  require have_same_people(one, other, viewer), games_look_alike(a, b, one, viewer)
  require one.views(a) returns _, other.views(b) returns _
  claim sound_alike(one.views(a), other.views(b), viewer)

  // In either room, the viewer is only sent the view from their own seat.
  if one.members.find_where(member => member.client() == viewer) is some(seat) {
    prove every message in one.views(a) {
      message.to != viewer or message.text == commentary.view(a, one.names(), seat)
    }

    prove every message in other.views(b) {
      message.to != viewer or message.text == commentary.view(b, other.names(), seat)
    }
  }

  prove one.members.filter_map(member => member.client())
    == other.members.filter_map(member => member.client())
}

proof fn prompts_are_alike(one: Room, other: Room, viewer: ClientId) {
  require look_alike(one, other, viewer)
  claim if one.game() is some(first) and other.game() is some(second) {
    if first.is_over() {
      if commentary.finale(first, one.names()) returns text
          and commentary.finale(second, other.names()) returns other_text {
        one.announce_end(text) == other.announce_end(other_text)
      }
    } else {
      if one.views(first) returns messages and other.views(second) returns other_messages {
        sound_alike(messages, other_messages, viewer)
      }
    }
  }

  if one.game() is some(first) and other.game() is some(second) {
    finale_is_alike(first, second, one.names())
    if one.views(first) returns _ and other.views(second) returns _ {
      views_are_alike(one, other, viewer, first, second)
    }
  }
}

proof fn welcomes_are_alike(
  one: Room,
  other: Room,
  viewer: ClientId,
  seat: Voice,
  client: ClientId,
) {
  require have_same_people(one, other, viewer), seat < one.members.size
  require (one.game() is none) == (other.game() is none)
  require if one.game() is some(a) and other.game() is some(b) {
    a.has_same_table(b) and (client != viewer or a.has_same_hand(b, seat))
  }

  require one.welcome_back(seat, client) returns _, other.welcome_back(seat, client) returns _
  claim sound_alike(one.welcome_back(seat, client), other.welcome_back(seat, client), viewer)
  claim if one.game() is none {
    one.welcome_back(seat, client) == other.welcome_back(seat, client)
  }

  if client == viewer and one.game() is some(a) and other.game() is some(b) {
    view_is_alike(a, b, one.names(), seat)
  }
}

proof fn swap_news_is_alike(
  one: Room,
  other: Room,
  viewer: ClientId,
  a: Game,
  b: Game,
  seat: Voice,
  client: ClientId,
) {
  require have_same_people(one, other, viewer), a.has_same_table(b), seat < one.members.size
  require a.swaps_left == b.swaps_left, client != viewer or a.has_same_hand(b, seat)
  require one.announce_swap(a, seat, client) returns _
  require other.announce_swap(b, seat, client) returns _
  claim sound_alike(
    one.announce_swap(a, seat, client),
    other.announce_swap(b, seat, client),
    viewer,
  )

  if client == viewer { view_is_alike(a, b, one.names(), seat) }
}

proof fn keys_are_alike(one: Room, other: Room, viewer: ClientId) {
  require have_same_people(one, other, viewer)
  claim sound_alike(one.key_messages(), other.key_messages(), viewer)

  prove one.members.filter_map(member => member.client())
    == other.members.filter_map(member => member.client())
}

proof fn joined_sound_alike(
  a: [Message],
  b: [Message],
  c: [Message],
  d: [Message],
  viewer: ClientId,
) {
  require sound_alike(a, b, viewer), sound_alike(c, d, viewer)
  claim sound_alike(a + c, b + d, viewer)
}
