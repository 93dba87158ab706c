// Puts a game's events into words. `names` has a name for each voice.
import unicode
import ./cards { Card }
import ./game { Game, Illegal, Outcome }
import ./judge { Ruling, gain }
import ./round { Round }
import ./sheet
import ./tune { Beat, Note, Voice, beats_per_bar }

pub fn opening(round: Round, names: [Text]) -> Text {
  var text = "\nThe cards are dealt, for a tune of {tune.bar_count} bars that loops.\n"
  for voice in 0..round.voice_count {
    entry = if voice == 0 { "leads" } else { "follows {round.delay(voice)} bars behind" }
    text.add("  {names[voice]}'s voice {entry}.\n")
  }

  text
}

// What a player is shown on their turn, and whenever they ask for their hand.
pub fn view(state: Game, names: [Text], player: Voice) -> Text {
  labels = state.hand(player).sorted_by(card => (Int(card.pitch), card.length))
  if player != state.turn {
    return "Your hand: {labels.map(card => card.label()).join(" ")}\n{waiting(state, names)}"
  }

  // A card that's too long for this bar is in parentheses.
  written = state.round.tune
  marked =
    labels.map(card => if written.fits(card.length) { card.label() } else { "({card.label()})" })
  advice = if state.legal_moves() == [:rest] {
    "Nothing fits, so type rest."
  } else {
    "Play a card."
  }

  "\nYour turn, at {position(written.beats_written)}.\n"
    + sheet.current_bar(state.round, player)
    + "Your hand: {marked.join(" ")}\n{advice}\n"
}

pub fn waiting(state: Game, names: [Text]) -> Text { "It's {names[state.turn]}'s turn.\n" }

// A move that has been made, with each of its rulings.
pub fn report(outcome: Outcome, names: [Text]) -> Text {
  note = outcome.note
  if note.pitch is none {
    return "\n{names[note.writer]} rests at {position(note.start)}.\n"
  }

  "\n{names[note.writer]} plays {judgment(outcome, names)}"
}

fn judgment(outcome: Outcome, names: [Text]) -> Text {
  note = outcome.note
  headline = "{label(note)} at {position(note.start)}"
  if outcome.rulings.is_empty() { return "{headline}, against no note yet.\n" }

  rows = outcome.rulings.map(ruling => ruling_row(ruling, note.writer, names))
  "{headline}, for {signed(gain(outcome.rulings, note.writer, note.writer))}.\n"
    + unicode.format_table(rows, [:left, :left, :left, :right])
}

fn ruling_row(ruling: Ruling, player: Voice, names: [Text]) -> List<Text> {
  var row: List<Text> = [
    "  {if ruling.interval == :clash { "CLASH" } else { ruling.interval.name }}",
    "with {label(ruling.earlier)} at {position(ruling.earlier.start)}",
    "{ruling.beats.with_noun("beat", "beats")} x{ruling.weight}",
    signed(ruling.points()),
  ]
  if ruling.trapper(player) is some(trapper) { row.push("paid to {names[trapper]}'s trap") }
  row
}

pub fn scores(state: Game, names: [Text]) -> Text {
  "Scores: {List.filled_by(names.size, voice => "{names[voice]} {state.scores[voice]}").join(", ")}.\n"
}

pub fn finale(state: Game, names: [Text]) -> Text {
  winners = state.leaders().map(voice => names[voice])
  "\nThe round is complete.\n\n{sheet.voices(state.round, names)}"
    + "\nYour tune:\n{sheet.melody(state.round.tune)}\n{scores(state, names)}"
    + "{winners.join(" and ")} {if winners.size == 1 { "wins" } else { "share the win" }}! "
    + "Type start to play again.\n"
}

pub table objection(reason: Illegal) -> Str {
  :game_is_over => "The game is over."
  :out_of_turn  => "It isn't your turn."
  :not_in_hand  => "That card isn't in your hand."
  :too_long     => "That note would cross the bar line."
  :has_a_note   => "You may only rest when none of your cards fits."
}

fn label(note: Note) -> Text {
  Card { pitch: note.pitch else return "a rest", length: note.length }.label()
}

fn position(beat: Beat) -> Text {
  "bar {beat / beats_per_bar + 1}, beat {beat % beats_per_bar + 1}"
}

fn signed(points: Int) -> Text {
  if points > 0 { "+{points}" } else { "{points}" }
}
