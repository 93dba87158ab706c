// What a new note scores against the notes that it overlaps.
import ./music { Interval }
import ./round { Round, shared_beats }
import ./tune { Bar, Note, Voice }

// How a new note sounds against one that was written before it.
pub data Ruling { earlier: Note, interval: Interval, beats: Int, weight: Int }

pub fn Ruling.points(self) -> Int { @interval.points * @beats * @weight }

// What a clash costs a player goes to whoever set the trap, unless that was the same player.
pub fn Ruling.trapper(self, player: Voice) -> Voice? {
  if @interval == :clash and @earlier.writer != player { @earlier.writer } else { none }
}

// How much it counts for a player when two bars meet: once for each pair of voices that sings them
// together, and twice if one of the pair is the player's own.
pub fn weight(round: Round, player: Voice, bar: Bar, other_bar: Bar) -> Int {
  round.duets(bar, other_bar)
    .sum(duet => if duet.first == player or duet.second == player { 2 } else { 1 })
}

// Judges a note that's about to be added to the tune. Rests are silent, so they get no rulings.
pub fn judge(round: Round, note: Note) -> List<Ruling> {
  claim result.map(ruling => ruling.earlier) == round.overlapping(note)
    .filter(earlier => note.pitch is not none and earlier.pitch is not none)

  round.overlapping(note).filter_map(earlier => Ruling {
    earlier,
    interval: music.interval(try note.pitch, try earlier.pitch),
    beats: shared_beats(note, earlier),
    weight: weight(round, note.writer, note.bar(), earlier.bar()),
  })
}

// What the rulings on one player's note add to someone's score.
pub fn gain(rulings: [Ruling], player: Voice, someone: Voice) -> Int {
  rulings.sum(ruling => if someone == player {
    ruling.points()
  } else if ruling.trapper(player) == someone {
    -ruling.points()
  } else {
    0
  })
}
