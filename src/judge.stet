// What a new note scores against the notes that it overlaps.
part proofs/judge

import ./music { Interval }
import ./round {
  Duet, Round, all_duets, beats_heard, each_duet_is_listed_once, overlaps_last_their_shared_beats,
  is_in_one_bar, shared_beats,
}
import ./tune { Bar, Note, Voice }

// How a new note sounds against one that was written before it.
pub data Ruling { earlier: Note, interval: Interval, beats: Int, weight: Int }

pub fn Ruling.points(self) -> Int { @interval.points * @beats * @weight }

// What a clash costs a player goes to whoever set the trap, unless that was the same player.
pub fn Ruling.trapper(self, player: Voice) -> Voice? {
  if @interval == :clash and @earlier.writer != player { @earlier.writer } else { none }
}

// How much it counts for a player when two bars meet: once for each pair of voices that sings them
// together, and twice if one of the pair is the player's own.
pub fn weight(round: Round, player: Voice, bar: Bar, other_bar: Bar) -> Int {
  claim result == all_duets()
    .sum(duet => if round.pairs_bars(duet, bar, other_bar) { stake(duet, player) } else { 0 })

  proof duets_add_up(round, player, bar, other_bar)
  round.duets(bar, other_bar)
    .sum(duet => if duet.first == player or duet.second == player { 2 } else { 1 })
}

// Judges a note that's about to be added to the tune. Rests are silent, so they get no rulings.
pub fn judge(round: Round, note: Note) -> List<Ruling> {
  claim result.map(ruling => ruling.earlier) == round.overlapping(note)
    .filter(earlier => note.pitch is not none and earlier.pitch is not none)
  claim every ruling in result {
    note.pitch is some(mine)
      and ruling.earlier.pitch is some(theirs)
      and ruling.interval == music.interval(mine, theirs)
      and ruling.beats == shared_beats(note, ruling.earlier)
      and ruling.weight == weight(round, note.writer, note.bar(), ruling.earlier.bar())
  }

  round.overlapping(note).filter_map(earlier => Ruling {
    earlier,
    interval: music.interval(try note.pitch, try earlier.pitch),
    beats: shared_beats(note, earlier),
    weight: weight(round, note.writer, note.bar(), earlier.bar()),
  })
}

// What the rulings on one player's note add to someone's score.
pub fn gain(rulings: [Ruling], player: Voice, someone: Voice) -> Int {
  rulings.sum(ruling => ruling.gain(player, someone))
}

fn Ruling.gain(self, player: Voice, someone: Voice) -> Int {
  if someone == player { @points() } else if @trapper(player) == someone { -@points() } else { 0 }
}

// The rest of this file is the scoring rule as players are taught it. It listens to every written
// note, in every pair of voices, on every beat of the loop.

// What a new note adds to someone's score.
pub spec fn earnings(round: Round, note: Note, someone: Voice) -> Int {
  round.tune.notes.sum(earlier => share(round, note, earlier, someone))
}

spec fn share(round: Round, note: Note, earlier: Note, someone: Voice) -> Int {
  points = points_against(round, note, earlier)
  if someone == note.writer {
    points
  } else if someone == earlier.writer {
    max(-points, 0)
  } else {
    0
  }
}

spec fn points_against(round: Round, note: Note, earlier: Note) -> Int {
  mine = note.pitch else return 0
  theirs = earlier.pitch else return 0
  music.points_between(mine, theirs) * weighted_beats(round, note, earlier)
}

spec fn weighted_beats(round: Round, note: Note, earlier: Note) -> Int {
  all_duets().sum(duet => stake(duet, note.writer) * beats_heard(round, duet, note, earlier))
}

spec fn stake(duet: Duet, player: Voice) -> Int {
  if player == duet.first or player == duet.second { 2 } else { 1 }
}
