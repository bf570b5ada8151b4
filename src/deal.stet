// What a seed decides: the melody, and how everyone's strings start out.
import random
import ./note { Note, Tuning }

// How many play, and how many notes each of them knows. In practice, one player is the teacher.
pub table Form | players: Int | phrase_size: Int {
  practice     | 2            | 3
  duet         | 2            | 6
  trio         | 3            | 4
  quartet      | 4            | 3
}

pub fn Form.melody_size(self) -> Int { @players * @phrase_size }

// Returns the seat of the player who knows the note at this position of the melody.
pub fn Form.owner(self, position: Int) -> Int { position / @phrase_size }

// The melody goes round this many times before sunrise, a note to a minute.
pub const passes = 5

pub fn Form.minutes(self) -> Int { passes * @melody_size() }

// The scales of some morning ragas. A melody keeps to one, which players only learn at the end.
pub table Raga | title: Str     | scale: [Note; 7] {
  bilawal      | "Bilawal"      | [:sa, :re, :ga, :ma, :pa, :dha, :ni]
  bhairav      | "Bhairav"      | [:sa, :komal_re, :ga, :ma, :pa, :komal_dha, :ni]
  ahir_bhairav | "Ahir Bhairav" | [:sa, :komal_re, :ga, :ma, :pa, :dha, :komal_ni]
  nat_bhairav  | "Nat Bhairav"  | [:sa, :re, :ga, :ma, :pa, :komal_dha, :ni]
  bhairavi     | "Bhairavi"     | [:sa, :komal_re, :komal_ga, :ma, :pa, :komal_dha, :komal_ni]
  jaunpuri     | "Jaunpuri"     | [:sa, :re, :komal_ga, :ma, :pa, :komal_dha, :komal_ni]
  lalit        | "Lalit"        | [:sa, :komal_re, :ga, :ma, :tivra_ma, :komal_dha, :ni]
  todi         | "Todi"         | [:sa, :komal_re, :komal_ga, :tivra_ma, :pa, :komal_dha, :ni]
}

pub type Seed = Int where it >= 0

pub data Deal { form: Form, seed: Seed, raga: Raga, melody: List<Note>, tunings: List<Tuning> }
  where melody.size == form.melody_size() and tunings.size == form.players

// No two phrases open on the same note.
pub spec fn has_different_openings(melody: [Note], form: Form) -> Bool {
  every b in 0..form.players {
    every a in 0..b {
      melody.get(a * form.phrase_size) != melody.get(b * form.phrase_size)
    }
  }
}

// This uses no port, so nothing but the form and the seed can decide a deal.
pub fn new(form: Form, seed: Seed) -> Deal uses nothing {
  claim result.form == form and result.seed == seed
  claim has_different_openings(result.melody, form)
  claim every played in result.melody { result.raga.scale.has(played) }
  claim never panics

  var rng = random.stream(seed, Int(form))
  raga = if form is :practice { Raga.bilawal } else { Raga.all[rng.below(Raga.all.size)] }
  melody = invent_melody(edit rng, form, raga)
  var tunings = List<Tuning>()
  for _ in 0..form.players {
    strings = rng.sample(Note.all, 3)
    tunings.push([strings[0], strings[1], strings[2]])
  }

  Deal { form, seed, raga, melody, tunings }
}

// Wanders up and down the scale by one or two degrees. No two phrases open on the same note, so no
// two players know the same phrase.
fn invent_melody(edit rng: random.Rng, form: Form, raga: Raga) -> List<Note> {
  claim result.size == form.melody_size() and has_different_openings(result, form)
  claim every played in result { raga.scale.has(played) }
  claim never panics

  var melody = List<Note>(), openings = List<Int>(), degree = rng.below(7)
  for position in 0..form.melody_size() {
    invariant melody.size == position and 0 <= degree < 7
    invariant every played in melody { raga.scale.has(played) }
    invariant openings.size == position.ceil_div(form.phrase_size)
    invariant every seat, opening in openings {
      0 <= opening < 7 and melody.get(seat * form.phrase_size) == raga.scale[opening]
    }

    invariant every b in 0..openings.size {
      every a in 0..b { openings[a] != openings[b] }
    }

    is_opening = position % form.phrase_size == 0
    nearby = [-2, -1, -1, 1, 1, 2].map(step => (degree + step).floor_mod(7))
    allowed = nearby.filter(next => not (is_opening and openings.has(next)))
    degree = rng.choice(allowed) else panic("three openings can't rule out four degrees")
    if is_opening { openings.push(degree) }
    melody.push(raga.scale[degree])
  }

  melody
}

pub fn Deal.phrase(self, seat: Int) -> List<Note> {
  require 0 <= seat < @form.players

  copy @melody[seat * @form.phrase_size..(seat + 1) * @form.phrase_size]
}

pub proof fn phrases_differ(form: Form, seed: Seed, a: Int, b: Int) {
  require 0 <= a < b < form.players
  claim new(form, seed).phrase(a) != new(form, seed).phrase(b)
}
