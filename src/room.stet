// One room and the players in it. Each change returns what the players should be told.
part room/messages, room/clocks, room/seating, room/play, privacy, proofs/privacy

import codec
import sha256
import ./cards
import ./command { Action, Name, Refusal }
import ./commentary
import ./computer { Level }
import ./game { Game, Illegal, Move }
import ./refusals
import ./round { VoiceCount }
import ./sheet
import ./tune { Voice, max_voices }

pub type ClientId = Int

// A player goes by choice if they type leave or quit, and is cut off if they go in any other way.
pub type Departure = by_choice | cut_off

type Presence = connected(ClientId) | away(Departure)

// A person's key opens their seat.
type Player = person(key: Text, presence: Presence) | computer(Level)

data Member { name: Name, player: Player }

fn Member.is_computer(self) -> Bool { @player is :computer(_) }

fn Member.is_away(self) -> Bool { @player is :person(_, :away(_)) }

fn Member.client(self) -> ClientId? {
  // A computer never counts as connected.
  claim (result is none) == (@is_computer() or @is_away())

  if @player is :person(_, :connected(client)) { client } else { none }
}

fn Member.key(self) -> Str? {
  // Every person has a key, and no key opens a computer's seat.
  claim (result is none) == @is_computer()

  if @player is :person(key, _) { key } else { none }
}

fn Member.level(self) -> Level? {
  if @player is :computer(level) { level } else { none }
}

fn Member.set_presence(edit self, presence: Presence) {
  proved require not @is_computer()

  if edit @player is :person(_, own) { own = presence }
}

type Phase =
  | gathering  // No game has been dealt yet.
  | playing(game: Game, turn_began: MonotonicTime)
  | kept(game: Game, emptied_at: MonotonicTime)  // The game stands still until someone is back.
  | finished(finale: Text)  // This is the end of the last game, as it was shown then.

// A member's position is their seat, and their voice.
pub type Room {
  name: Name,
  limits: TimeLimits,
  members: List<Member> = [],
  phase: Phase = :gathering,
}
  claim @members.size <= max_voices
  claim if @phase is :playing(state, _) | :kept(state, _) {
    state.round.voice_count == @members.size
  }
  // Only a game keeps a seat for someone who has left, and it's kept just while nobody is
  // connected.
  claim match @phase {
    :gathering | :finished(_) => every member in @members { not member.is_away() }
    :playing(_, _) => any member in @members { member.client() is not none }
    :kept(_, _) => every member in @members { member.client() is none }
  }

pub fn Room.new(take name: Name, limits: TimeLimits) -> Room { Room { name, limits } }

fn Room.game(self) -> edit Game? {
  if edit @phase is :playing(state, _) | :kept(state, _) { state } else { none }
}

fn Room.finale(self) -> Str? {
  if @phase is :finished(text) { text } else { none }
}

pub fn Room.is_deserted(self) -> Bool { @members.all(member => member.client() is none) }

// Nobody is connected, and nobody is expected back.
pub fn Room.is_abandoned(self) -> Bool {
  @members.all(member => member.player is :computer(_) | :person(_, :away(:by_choice)))
}

fn Room.seat_of(self, client: ClientId) -> Voice {
  @members.find_where(member => member.client() == client)
    else panic("the client isn't in this room")
}

fn Room.seat_named(self, name: Str) -> Int? {
  @members.find_where(member => member.name.equals_no_case_ascii(name))
}

fn Room.names(self) -> List<Text> { @members.map(member => "{member.name}") }
