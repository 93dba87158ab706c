import random
import ./music { Pitch }
import ./round { VoiceCount }
import ./tune { Length }

fn Round.next_note(self, writer: Voice, pitch: Pitch?, length: Length) -> Note {
  Note { start: @tune.beats_written, length, pitch, writer }
}

fn Round.add(edit self, writer: Voice, pitch: Pitch?, length: Length) {
  @tune.add(@next_note(writer, pitch, length))
}

fn Round.gains(self, note: Note) -> List<Int> {
  List.filled_by(@voice_count, someone => gain(judge(self, note), note.writer, someone))
}

test "a chord scores for its player, and a clash pays whoever set the trap" {
  var duo = Round { voice_count: 2 }
  duo.add(0, :c, 2)
  duo.add(1, :d, 1)
  duo.add(0, none, 1)
  duo.add(1, :b, 4)

  expect duo.gains(duo.next_note(1, :e, 2)) == [0, 8]
  expect duo.gains(duo.next_note(1, :g, 4)) == [0, 6]
  expect duo.gains(duo.next_note(1, :c, 2)) == [0, 0]
  expect duo.gains(duo.next_note(1, :d, 2)) == [8, -8]
  expect duo.gains(duo.next_note(0, :d, 2)) == [-8, 0]
  expect duo.gains(duo.next_note(0, :e, 4)) == [4, 4]
  expect duo.gains(duo.next_note(1, none, 1)) == [0, 0]
}

test "an overlap counts double for the owners of its two voices" {
  var trio = Round { voice_count: 3 }
  trio.add(0, :c, 4)
  trio.add(0, :c, 4)
  expect List.filled_by(3, player => trio.gains(trio.next_note(player, :g, 1))[player]) == [2, 2, 1]
}

// The model writes out what each voice sings, beat by beat, and listens to all of it.
data SungBeat { letter: Int, writer: Int, is_new: Bool }

// The rows and columns are C, D, E, F, G, A and B.
const model_points = [
  [0, -2, 2, 1, 1, 2, -2],
  [-2, 0, -2, 2, 1, 1, 2],
  [2, -2, 0, -2, 2, 1, 1],
  [1, 2, -2, 0, -2, 2, -2],
  [1, 1, 2, -2, 0, -2, 2],
  [2, 1, 1, 2, -2, 0, -2],
  [-2, 2, 1, -2, 2, -2, 0],
]

fn model_gains(voice_count: Int, notes: [Note], new: Note) -> List<Int> {
  var beats = List<SungBeat?>()
  for note in notes + [new] {
    beats.grow_by(note.length, note.pitch.map(pitch => SungBeat {
      letter: Int(pitch),
      writer: note.writer,
      is_new: note == new,
    }))
  }

  beats.grow_to(48, none)
  delays = if voice_count == 3 { [0, 2, 5, 0, 0] } else { [0, 2, 4, 6, 8] }
  parts = delays[..voice_count].map(bars => List<SungBeat?>.filled(4 * bars, none) + beats + beats)

  var gains = List.filled(voice_count, 0)
  for time in 48..96 {
    for one in 0..voice_count {
      for other in 0..voice_count {
        mine = parts[one][time] else continue
        theirs = parts[other][time] else continue
        if one == other or not mine.is_new { continue }

        factor = if [one, other].has(new.writer) { 2 } else { 1 }
        points = model_points[mine.letter][theirs.letter] * factor
        gains[new.writer] += points
        if points < 0 and theirs.writer != new.writer { gains[theirs.writer] -= points }
      }
    }
  }

  gains
}

test "each note of a whole tune scores as it sounds" (voice_count: VoiceCount, seed: u32) {
  var sung = Round { voice_count }, rng = random.new(seed)
  while not sung.tune.is_complete() {
    pitch = Pitch.all.get(rng.below(8))
    note = sung.next_note(rng.below(voice_count), pitch, 1 + rng.below(sung.tune.beats_left()))
    expect sung.gains(note) == model_gains(voice_count, sung.tune.notes, note)
    sung.tune.add(note)
  }
}
