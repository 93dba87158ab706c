// The tune as several voices sing it, each after its own delay, around and around.
import ./tune { Bar, Beat, Note, Tune, Voice, bar_count, beat_count, beats_per_bar, max_voices }

pub const min_voices = 2
pub type VoiceCount = Int where min_voices <= it <= max_voices

pub data Round { voice_count: VoiceCount, tune: Tune = Tune() }

// Two voices that sing two bars at once: `first` has the first bar, and `second` the other.
pub data Duet { first: Voice, second: Voice }

// How many bars after the first voice this one enters. In a trio with even delays, the middle
// voice's owner would win far more than a third of the games.
pub fn Round.delay(self, voice: Voice) -> Bar {
  if @voice_count == 3 and voice == 2 { 5 } else { 2 * voice }
}

// The beat of the tune that a voice has reached at a time, once every voice has entered. Time is
// told by the first voice.
pub fn Round.place(self, voice: Voice, time: Beat) -> Beat {
  (time - @delay(voice) * beats_per_bar).floor_mod(beat_count)
}

pub fn Round.sung_by(self, voice: Voice, time: Beat) -> Note? { @tune.note_at(@place(voice, time)) }

// Every voice sings each beat of the tune exactly its delay after the first voice does.
pub proof fn all_voices_sing_the_same(round: Round, voice: Voice, beat: Beat) {
  claim round.sung_by(0, beat) == round.tune.note_at(beat)
  claim round.sung_by(voice, (beat + 4 * round.delay(voice)) % 48) == round.sung_by(0, beat)
}

// No two voices are ever in the same bar, so a note never overlaps itself.
pub proof fn voices_keep_apart(round: Round, one: Voice, other: Voice, time: Beat) {
  require one != other, one < round.voice_count, other < round.voice_count
  claim round.place(one, time) / 4 != round.place(other, time) / 4
}

pub fn Round.pairs_bars(self, duet: Duet, bar: Bar, other_bar: Bar) -> Bool {
  duet.first != duet.second
    and max(duet.first, duet.second) < @voice_count
    and (bar + @delay(duet.first)) % bar_count == (other_bar + @delay(duet.second)) % bar_count
}

// The pairs of voices in which these two bars are heard together.
pub fn Round.duets(self, bar: Bar, other_bar: Bar) -> List<Duet> {
  claim every duet: Duet {
    result.count(each => each == duet) == if @pairs_bars(duet, bar, other_bar) { 1 } else { 0 }
  }

  var duets = List<Duet>()
  for first in 0..@voice_count {
    for second in 0..@voice_count {
      invariant every duet: Duet {
        duets.count(each => each == duet)
          == if (duet.first, duet.second) < (first, second) and @pairs_bars(duet, bar, other_bar) {
            1
          } else {
            0
          }
      }

      duet = Duet { first, second }
      if @pairs_bars(duet, bar, other_bar) { duets.push(duet) }
    }
  }

  duets
}

// For how many beats two notes overlap, when their bars are sung together.
pub fn shared_beats(note: Note, other: Note) -> Int {
  from = note.start % beats_per_bar
  other_from = other.start % beats_per_bar
  max(min(from + note.length, other_from + other.length) - max(from, other_from), 0)
}

// The notes and rests already written that some other voice sings during this note.
pub fn Round.overlapping(self, note: Note) -> List<Note> {
  @tune.notes.filter(
    other => shared_beats(note, other) > 0 and not @duets(note.bar(), other.bar()).is_empty()
  )
}

spec fn are_heard_together(round: Round, duet: Duet, note: Note, other: Note, time: Beat) -> Bool {
  duet.first != duet.second
    and duet.first < round.voice_count
    and duet.second < round.voice_count
    and note.covers(round.place(duet.first, time))
    and other.covers(round.place(duet.second, time))
}

pub proof fn no_overlap_is_missed(round: Round, duet: Duet, note: Note, other: Note, time: Beat) {
  require note.start == round.tune.beats_written, round.tune.fits(note.length)
  require round.tune.notes.has(other), are_heard_together(round, duet, note, other, time)
  claim round.overlapping(note).has(other)
  claim round.duets(note.bar(), other.bar()).has(duet)
}

pub proof fn no_overlap_is_made_up(round: Round, note: Note, other: Note) {
  require round.overlapping(note).has(other)
  claim round.tune.notes.has(other)
  claim any duet: Duet {
    any time: Beat { are_heard_together(round, duet, note, other, time) }
  }

  spec duet = round.duets(note.bar(), other.bar())[0]
  spec beat = note.bar() * 4 + max(note.start % 4, other.start % 4)
  prove are_heard_together(round, duet, note, other, (beat + 4 * round.delay(duet.first)) % 48)
}

// Each ordered pair of voices, whether or not a round has that many.
pub spec fn all_duets() -> List<Duet> { range_list(0, 25).map(at => numbered_duet(at)) }

spec fn numbered_duet(at: Int) -> Duet {
  Duet { first: at.floor_div(5).floor_mod(5), second: at.floor_mod(5) }
}

pub proof fn each_duet_is_listed_once(duet: Duet) {
  claim all_duets().count(each => each == duet) == 1

  spec number = 5 * duet.first + duet.second
  prove every at in 0..25 { (numbered_duet(at) == duet) == (number <= at < number + 1) }
  count_between(25, number, number + 1)
}

// On how many beats of the loop the duet's first voice sings a note while its second sings the
// other.
pub spec fn beats_heard(round: Round, duet: Duet, note: Note, other: Note) -> Int {
  range_list(0, 48).count(time => are_heard_together(round, duet, note, other, time.floor_mod(48)))
}

pub spec fn is_in_one_bar(note: Note) -> Bool { note.start % 4 + note.length <= 4 }

pub proof fn overlaps_last_their_shared_beats(round: Round, duet: Duet, note: Note, other: Note) {
  require is_in_one_bar(note), is_in_one_bar(other)
  claim beats_heard(round, duet, note, other)
    == if round.pairs_bars(duet, note.bar(), other.bar()) { shared_beats(note, other) } else { 0 }

  spec from = (note.bar() + round.delay(duet.first)) % 12 * 4 + max(note.start % 4, other.start % 4)
  spec length = if round.pairs_bars(duet, note.bar(), other.bar()) {
    shared_beats(note, other)
  } else {
    0
  }

  count_between(48, from, from + length)
}

proof fn count_between(size: Int, from: Int, to: Int) {
  require 0 <= from <= to, 0 <= size
  claim range_list(0, size).count(at => from <= at < to) == min(to, size) - min(from, size)
}
