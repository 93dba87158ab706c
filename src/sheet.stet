// Prints the music. It's given the round and not the game, so it can't show anyone's cards.
import unicode
import ./judge { weight }
import ./music { Pitch, Sound, sound_of }
import ./round { Round }
import ./tune { Bar, Beat, Tune, Voice, bar_count, beat_count, beats_per_bar }

// The voices in columns, with a row for each beat and the chord or clashes that it makes. This is
// the second time around, which has all that's heard the first time, and where the tune loops too.
pub fn voices(round: Round, names: [Text]) -> Text {
  unicode.format_table(voice_rows(round, names), [:right])
}

fn voice_rows(round: Round, names: [Text]) -> List<List<Text>> {
  // A beat is only left out if no voice has anything written on it.
  claim every time in 0..beat_count { is_blank(round, time) or result.has(beat_row(round, time)) }

  var rows: List<List<Text>> = [
    labeled("", names) + ["together"],
    labeled("delay", List.filled_by(round.voice_count, voice => "{round.delay(voice)} bars")),
  ]
  for bar in 0..bar_count {
    invariant every time in 0..bar * beats_per_bar {
      is_blank(round, time) or rows.has(beat_row(round, time))
    }

    first = bar * beats_per_bar
    places = List.filled_by(round.voice_count, voice => round.place(voice, first))
    if places.all(place => place >= round.tune.beats_written) { continue }

    rows.push(labeled("-----", places.map(place => "bar {place / beats_per_bar + 1}")))
    for time in first..first + beats_per_bar {
      invariant every earlier in 0..time {
        is_blank(round, earlier) or rows.has(beat_row(round, earlier))
      }

      rows.push(beat_row(round, time))
    }
  }

  rows
}

spec fn is_blank(round: Round, time: Beat) -> Bool {
  every voice in 0..round.voice_count { round.sung_by(voice, time) is none }
}

fn beat_row(round: Round, time: Beat) -> List<Text> {
  claim result.size == round.voice_count + 2
  claim result.last() == sound_at(round, time).description()

  cells =
    List.filled_by(round.voice_count, voice => cell(round.tune, round.place(voice, time), "|"))
  labeled("{time % beats_per_bar + 1}", cells) + [sound_at(round, time).description()]
}

fn sound_at(round: Round, time: Beat) -> Sound {
  claim result.is_true_of(pitches_at(round, time))

  sung = List.filled_by(round.voice_count, voice => round.sung_by(voice, time))
  prove sung.filter_map(note => try (try note).pitch) == pitches_at(round, time)
  sound_of(sung.filter_map(note => try (try note).pitch))
}

spec fn pitches_at(round: Round, time: Beat) -> List<Pitch> {
  range_list(0, round.voice_count)
    .filter_map(voice => try (try round.sung_by(voice.floor_mod(5), time)).pitch)
}

// The bar that's being written, above the bars that are sung with it and what each counts for.
pub fn current_bar(round: Round, player: Voice) -> Text {
  require not round.tune.is_complete()

  current: Bar = round.tune.beats_written / beats_per_bar
  var rows: List<List<Text>> = [["  beat", "1", "2", "3", "4"], bar_row(round.tune, current)]
  var ahead = List<Text>()
  for bar in 0..bar_count {
    counts = weight(round, player, current, bar)
    if counts == 0 { continue }

    if bar < current {
      rows.push(bar_row(round.tune, bar) + ["counts x{counts}"])
    } else {
      ahead.push("{bar + 1}")
    }
  }

  var text = unicode.format_table(rows, [])
  if not ahead.is_empty() {
    text.add(
      "  It sets traps for {if ahead.size == 1 { "bar" } else { "bars" }} {ahead.join(", ")}.\n"
    )
  }

  text
}

fn bar_row(written: Tune, bar: Bar) -> List<Text> {
  cells = List.filled_by(beats_per_bar, beat => cell(written, bar * beats_per_bar + beat, "-"))
  labeled("  bar {bar + 1}", cells)
}

// `held` is the mark for a beat that carries on the note before it.
fn cell(written: Tune, beat: Beat, held: Str) -> Text {
  note = written.note_at(beat) else return "."
  pitch = note.pitch else return "z"
  if note.start == beat { pitch.letter } else { held }
}

fn labeled(label: Str, cells: [Text]) -> List<Text> {
  var row: List<Text> = [label]
  row.extend(cells)
  row
}

// The tune in ABC notation, four bars to a line.
pub fn melody(written: Tune) -> Text {
  var text = ""
  for note in written.notes {
    text.add("{note.pitch?.letter else "z"}{if note.length > 1 { "{note.length}" } else { "" }} ")
    if note.end() % beats_per_bar == 0 {
      text.add(if note.end() % (4 * beats_per_bar) == 0 { "|\n" } else { "| " })
    }
  }

  text
}
