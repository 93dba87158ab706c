// Puts a game's events into words. `names` has a name for each voice.
import unicode
import ./cards { Card }
import ./game { Game, Illegal, Outcome }
import ./judge { Ruling, gain }
import ./round { Round }
import ./sheet
import ./tune { Beat, Note, Voice, beats_per_bar }

pub fn rules(turn_time: Duration, keep_time: Duration) -> Text {
  """
    Together you write one tune, of 12 bars with 4 beats each, which loops. Each of you owns a voice
    that sings that same tune after its own delay, so the tune has to harmonize with itself.

    On your turn, play one of your five cards and draw another. E2 is an E that lasts two beats. A
    note has to fit in what's left of the bar. If none of yours does, you rest for a beat.

    Twice in a game, you may type swap before you move. You draw five new cards, and your old ones
    are put aside. It's free, it's still your turn, and your time runs on. If the deck runs out, the
    cards that lie aside are shuffled into a new one, but played cards never return. Computers never
    swap, and the server never swaps for you.

    Your note scores against each written note that it overlaps, for each beat that they share:
      +2  third    two letters apart: C-E D-F E-G F-A G-B A-C B-D (a sixth is the same)
      +1  fifth    C-G D-A E-B F-C G-D A-E (a fourth is the same)
       0  unison   the same letter
      -2  clash    neighbors, including B-C and G-A, and also F-B
    That counts once for each pair of voices that sings the two notes together, and twice if one of
    the pair is yours. The last bars also meet the first ones, where the tune loops.

    Each note is a trap too: what another player later loses by clashing with it is paid to you.
    When the last bar is full, the highest score wins. Until the next deal, sheet shows the result
    to anyone in the room.

    Each turn has {seconds(turn_time)}. When your time is up, the server makes that one move for
    you, with the card that scores most, and you keep your seat.

    You're given a key when you join. It moves your seat to a new connection, even between games.
    Your seat is freed if you go between games, or are away at the end of one.

    If you're cut off in a game, the server plays your cards until you rejoin with your key. If
    everyone has gone, the game is kept as it stands for {seconds(keep_time)}, and any of its keys
    resumes it. It isn't kept if you all went by leave or quit.

    Between games, add seats a computer and remove sends one away. A computer moves at once, and
    sees no cards but its own. An easy one plays any card that fits, a normal one plays the card
    that scores most, and a hard one thinks ahead. Computers don't play on once every person has
    gone. If you're the only person at the deal, your turns have no time limit.

    In the music, | or - holds the note before, z is a rest, and a dot is yet to be written.

    """
}

pub fn opening(round: Round, names: [Text], turn_time: Duration?) -> Text {
  var text = "\nThe cards are dealt, for a tune of {tune.bar_count} bars that loops.\n"
  for voice in 0..round.voice_count {
    entry = if voice == 0 { "leads" } else { "follows {round.delay(voice)} bars behind" }
    text.add("  {names[voice]}'s voice {entry}.\n")
  }

  limit = turn_time else return text + "Turns have no time limit.\n"
  text + "Each turn has {seconds(limit)}.\n"
}

// What a player is shown on their turn, and whenever they ask for their hand.
pub fn view(state: Game, names: [Text], player: Voice) -> Text {
  labels = state.hand(player).sorted_by(card => (Int(card.pitch), card.length))
  if player != state.turn {
    return "Your hand: {labels.map(card => card.label()).join(" ")}\n{waiting(state, names)}"
  }

  // A card that's too long for this bar is in parentheses.
  written = state.round.tune
  marked =
    labels.map(card => if written.fits(card.length) { card.label() } else { "({card.label()})" })
  advice = if state.legal_moves() == [:rest] {
    "Nothing fits, so type rest."
  } else {
    "Play a card."
  }

  "\nYour turn, at {position(written.beats_written)}.\n"
    + sheet.current_bar(state.round, player)
    + "Your hand: {marked.join(" ")}\n{advice}\n"
}

pub fn waiting(state: Game, names: [Text]) -> Text { "It's {names[state.turn]}'s turn.\n" }

// A move that has been made, with each of its rulings.
pub fn report(outcome: Outcome, names: [Text]) -> Text {
  note = outcome.note
  if note.pitch is none {
    return "\n{names[note.writer]} rests at {position(note.start)}.\n"
  }

  "\n{names[note.writer]} plays {judgment(outcome, names)}"
}

pub fn swap(name: Str, swaps_left: Int) -> Text {
  left = if swaps_left == 0 { "no swaps" } else { swaps_left.with_noun("swap") }
  "{name} swaps their hand, and has {left} left.\n"
}

pub fn preview(outcome: Outcome, names: [Text]) -> Text {
  "You would play {judgment(outcome, names)}"
}

fn judgment(outcome: Outcome, names: [Text]) -> Text {
  note = outcome.note
  headline = "{label(note)} at {position(note.start)}"
  if outcome.rulings.is_empty() { return "{headline}, against no note yet.\n" }

  rows = outcome.rulings.map(ruling => ruling_row(ruling, note.writer, names))
  "{headline}, for {signed(gain(outcome.rulings, note.writer, note.writer))}.\n"
    + unicode.format_table(rows, [:left, :left, :left, :right])
}

fn ruling_row(ruling: Ruling, player: Voice, names: [Text]) -> List<Text> {
  var row: List<Text> = [
    "  {if ruling.interval == :clash { "CLASH" } else { ruling.interval.name }}",
    "with {label(ruling.earlier)} at {position(ruling.earlier.start)}",
    "{ruling.beats.with_noun("beat", "beats")} x{ruling.weight}",
    signed(ruling.points()),
  ]
  if ruling.trapper(player) is some(trapper) { row.push("paid to {names[trapper]}'s trap") }
  row
}

pub fn scores(state: Game, names: [Text]) -> Text {
  "Scores: {List.filled_by(names.size, voice => "{names[voice]} {state.scores[voice]}").join(", ")}.\n"
}

pub fn finale(state: Game, names: [Text]) -> Text {
  winners = state.leaders().map(voice => names[voice])
  "The round is complete.\n\n{sheet.voices(state.round, names)}"
    + "\nYour tune:\n{sheet.melody(state.round.tune)}\n{scores(state, names)}"
    + "{winners.join(" and ")} {if winners.size == 1 { "wins" } else { "share the win" }}! "
    + "Type start to play again.\n"
}

pub table objection(reason: Illegal) -> Str {
  :game_is_over  => "The game is over."
  :out_of_turn   => "It isn't your turn."
  :not_in_hand   => "That card isn't in your hand."
  :too_long      => "That note would cross the bar line."
  :has_a_note    => "You may only rest when none of your cards fits."
  :no_swaps_left => "You have no swaps left."
}

fn label(note: Note) -> Text {
  Card { pitch: note.pitch else return "a rest", length: note.length }.label()
}

fn position(beat: Beat) -> Text {
  "bar {beat / beats_per_bar + 1}, beat {beat % beats_per_bar + 1}"
}

fn seconds(time: Duration) -> Text { time.seconds().with_noun("second") }

fn signed(points: Int) -> Text {
  if points > 0 { "+{points}" } else { "{points}" }
}
