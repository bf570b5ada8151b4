// What a player can type.
import ./deal { Form, Seed }
import ./note { Note }
import ./notebook { StringIndex }
import ./room { Action, Name }

pub type Command = read(Page) | enter(Entrance) | in_room(Request) | quit

pub type Page = help | rules | notes | hint

// The ways into a room.
pub type Entrance = host(form: Form, seed: Seed?) | join(code: Text) | rejoin(code: Text, key: Text)

// What only a player in a room can ask for.
pub type Request =
  | act(Action)
  | notebook
  | notebook_about(position: Int)
  | call_stand_ins
  | give_name(Name)
  | leave

// Why a line isn't a command.
pub type Mistake =
  | unknown_command
  | too_long
  | bad_host
  | bad_seed
  | bad_join
  | bad_rejoin
  | bad_note
  | bad_pluck
  | bad_retune
  | bad_position
  | bad_name

pub fn parse(line: Str) -> Command fails Mistake {
  lowered = line.lower_ascii()
  match lowered.words().list() {
    ["help"] => :read(:help)
    ["rules"] => :read(:rules)
    ["hint"] => :read(:hint)
    ["notes"] => :read(:notes)
    ["practice"] => :enter(:host(:practice, none))
    ["practice", seed] => :enter(:host(:practice, parse_seed(seed)))
    ["host", players] => :enter(:host(parse_form(players), none))
    ["host", players, seed] => :enter(:host(parse_form(players), parse_seed(seed)))
    ["host", ..] => fail Mistake.bad_host
    ["join", code] => :enter(:join(code))
    ["join", ..] => fail Mistake.bad_join
    ["rejoin", code, key] => :enter(:rejoin(code, key))
    ["rejoin", ..] => fail Mistake.bad_rejoin
    ["pluck" | "p"] => :in_room(:act(:pluck_due_note))
    ["pluck" | "p", word] => :in_room(:act(:play(:pluck(parse_note(word)))))
    ["pluck" | "p", ..] => fail Mistake.bad_pluck
    ["retune" | "r", string, word] => {
      :in_room(:act(:play(:retune(parse_string(string), parse_note(word)))))
    }
    ["retune" | "r", ..] => fail Mistake.bad_retune
    ["write", ..] =>
      :in_room(:act(:write(lowered.words().list()[1..].map(word => parse_note(word)))))
    ["notebook" | "n"] => :in_room(:notebook)
    ["notebook" | "n", number] => :in_room(:notebook_about(parse_position(number)))
    ["notebook" | "n", ..] => fail Mistake.bad_position
    ["standin"] => :in_room(:call_stand_ins)
    ["name", _] => :in_room(:give_name(parse_name(line.words().list()[1])))  // with its capitals
    ["name", ..] => fail Mistake.bad_name
    ["leave"] => :in_room(:leave)
    ["quit"] => :quit
    else => fail Mistake.unknown_command
  }
}

fn parse_form(players: Str) -> Form fails Mistake {
  match players {
    "2" => :duet
    "3" => :trio
    "4" => :quartet
    else => fail Mistake.bad_host
  }
}

fn parse_seed(word: Str) -> Seed fails Mistake {
  Seed.of(word.to_int() else fail Mistake.bad_seed) else fail Mistake.bad_seed
}

fn parse_note(word: Str) -> Note fails Mistake { note.parse(word) else fail Mistake.bad_note }

fn parse_name(word: Str) -> Name fails Mistake { Name.of(word) else fail Mistake.bad_name }

fn parse_string(word: Str) -> StringIndex fails Mistake {
  match word {
    "1" | "first" => 0
    "2" | "second" => 1
    "3" | "third" => 2
    else => fail Mistake.bad_retune
  }
}

// Players count from 1.
fn parse_position(word: Str) -> Int fails Mistake {
  if word.to_int() is some(number) and number >= 1 { number - 1 } else { fail Mistake.bad_position }
}
