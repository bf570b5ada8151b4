// What a player can type.
import ./deal { Form, Seed }

pub type Command = read(Page) | enter(Entrance) | in_room(Request) | quit

pub type Page = help | notes

// The ways into a room.
pub type Entrance = host(form: Form, seed: Seed?) | join(code: Text)

// What only a player in a room can ask for.
pub type Request = leave

// Why a line isn't a command.
pub type Mistake = unknown_command | too_long | bad_host | bad_seed | bad_join

pub fn parse(line: Str) -> Command fails Mistake {
  lowered = line.lower_ascii()
  match lowered.words().list() {
    ["help"] => :read(:help)
    ["notes"] => :read(:notes)
    ["host", players] => :enter(:host(parse_form(players), none))
    ["host", players, seed] => :enter(:host(parse_form(players), parse_seed(seed)))
    ["host", ..] => fail Mistake.bad_host
    ["join", code] => :enter(:join(code))
    ["join", ..] => fail Mistake.bad_join
    ["leave"] => :in_room(:leave)
    ["quit"] => :quit
    else => fail Mistake.unknown_command
  }
}

fn parse_form(players: Str) -> Form fails Mistake {
  match players {
    "2" => :duet
    "3" => :trio
    "4" => :quartet
    else => fail Mistake.bad_host
  }
}

fn parse_seed(word: Str) -> Seed fails Mistake {
  Seed.of(word.to_int() else fail Mistake.bad_seed) else fail Mistake.bad_seed
}
