// The twelve notes, and how a sympathetic string answers them.

// These are in order of pitch, a semitone apart. Octaves aren't told apart.
pub table Note | label: Str {
  sa           | "Sa"
  komal_re     | "Re-"
  re           | "Re"
  komal_ga     | "Ga-"
  ga           | "Ga"
  ma           | "Ma"
  tivra_ma     | "Ma+"
  pa           | "Pa"
  komal_dha    | "Dha-"
  dha          | "Dha"
  komal_ni     | "Ni-"
  ni           | "Ni"
}

pub type Tremble = shivering | barely | still

// The notes of a player's three strings.
pub type Tuning = [Note; 3]

// How each of a player's three strings moved.
pub type Stirring = [Tremble; 3]

pub const stillness: Stirring = [:still, :still, :still]

// Each note is a fifth from its neighbors here, and the last is a fifth from the first.
pub const circle_of_fifths: [Note; 12] = [
  :ma,
  :sa,
  :pa,
  :re,
  :dha,
  :ga,
  :ni,
  :tivra_ma,
  :komal_re,
  :komal_dha,
  :komal_ga,
  :komal_ni,
]

pub fn parse(word: Str) -> Note? {
  Note.all.first_where(note => note.label.equals_no_case_ascii(word))
}

pub fn labels(notes: [Note]) -> Text { notes.map(note => "{note.label}").join(" ") }

// A fifth is seven semitones.
spec fn is_fifth_above(high: Note, low: Note) -> Bool { Int(high) == (Int(low) + 7) % 12 }

// How many of these strings are tuned to the note, or to one a fifth away.
pub spec fn in_sympathy(tuning: Tuning, plucked: Note) -> Int {
  tuning.count(string => {
    string == plucked or is_fifth_above(string, plucked) or is_fifth_above(plucked, string)
  })
}

pub fn tremble(string: Note, plucked: Note) -> Tremble {
  claim (result is :shivering) == (string == plucked)
  claim (result is :barely) == (is_fifth_above(string, plucked) or is_fifth_above(plucked, string))

  match (Int(string) - Int(plucked)).abs() {
    0 => :shivering
    5 | 7 => :barely
    else => :still
  }
}

pub fn stir(tuning: Tuning, plucked: Note) -> Stirring {
  claim every string in 0..3 { result[string] == tremble(tuning[string], plucked) }

  [tremble(tuning[0], plucked), tremble(tuning[1], plucked), tremble(tuning[2], plucked)]
}

pub fn count_moved(tuning: Tuning, plucked: Note) -> Int {
  claim result == in_sympathy(tuning, plucked)

  stir(tuning, plucked).count(tremble => tremble is not :still)
}
