// The one melody that the players write, a note at a time.
import ./music { Pitch }

pub const beats_per_bar = 4
pub const bar_count = 12
pub const beat_count = bar_count * beats_per_bar
pub const max_voices = 5

// These count from 0, and players see them counted from 1.
pub type Bar = Int where 0 <= it < bar_count
pub type Beat = Int where 0 <= it < beat_count
pub type Voice = Int where 0 <= it < max_voices  // This is also the seat of the voice's owner.

pub type Length = Int where 1 <= it <= beats_per_bar

// A rest is a note with no pitch.
pub data Note { start: Beat, length: Length, pitch: Pitch?, writer: Voice }

pub fn Note.end(self) -> Int { @start + @length }
pub fn Note.bar(self) -> Bar { @start / beats_per_bar }
pub fn Note.covers(self, beat: Int) -> Bool { @start <= beat < @end() }

pub type Tune { pub readonly notes: List<Note> = [], pub readonly beats_written: Int = 0 }
  claim 0 <= @beats_written <= beat_count
  claim every note in @notes { note.end() <= @beats_written }
  // No note crosses a bar line.
  claim every note in @notes { note.start / 4 == (note.start + note.length - 1) / 4 }
  // Each beat that's been written has exactly one note or rest, and the others have none.
  claim every beat in 0..beat_count {
    @notes.count(note => note.covers(beat)) == if beat < @beats_written { 1 } else { 0 }
  }

pub fn Tune.new() -> Tune { Tune {} }

pub fn Tune.is_complete(self) -> Bool { @beats_written == beat_count }

// How many beats are left in the bar that's being written.
pub fn Tune.beats_left(self) -> Int {
  if @is_complete() { 0 } else { beats_per_bar - @beats_written % beats_per_bar }
}

pub fn Tune.fits(self, length: Length) -> Bool {
  claim result
    == (@beats_written < beat_count and @beats_written + length <= (@beats_written / 4 + 1) * 4)

  length <= @beats_left()
}

pub fn Tune.add(edit self, note: Note) {
  require note.start == @beats_written, @fits(note.length)
  claim @notes == old @notes + [note]
  claim @beats_written == old @beats_written + note.length

  @notes.push(note)
  @beats_written = note.end()
}

// Returns none for a beat that hasn't been written.
pub fn Tune.note_at(self, beat: Beat) -> Note? {
  claim (result is not none) == (beat < @beats_written)
  claim if result is some(note) { @notes.has(note) and note.covers(beat) }

  @notes.first_where(note => note.covers(beat))
}
