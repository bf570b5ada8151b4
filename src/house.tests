import ./deal { Form }
import ./game
import ./note { Note }

const home = Address(1)
const elsewhere = Address(2)

// Begins a duet and has both players leave. Returns its code and the host's key.
fn House.abandon_a_game(edit self, edit tx: Tx) -> (Text, Text) {
  host = @host(edit tx, home, room.new(:duet, none, 7))
  guest = @join(edit tx, host.code)
  key = @sight(host)?.key else panic("the host is seated")
  @leave(edit tx, host, :by_choice)
  @leave(edit tx, guest, :by_choice)
  (host.code, key)
}

test "only so many empty rooms are kept, and one that a player came back to isn't among them" {
  var house = House {}, tx = Tx.for_test()
  (kept, key) = house.abandon_a_game(edit tx)
  (oldest, _) = house.abandon_a_game(edit tx)
  back = house.rejoin(edit tx, kept, key)
  for _ in 1..2000 { _ = house.abandon_a_game(edit tx) }
  expect house.rooms.has(oldest)

  _ = house.abandon_a_game(edit tx)
  expect not house.rooms.has(oldest)
  expect house.rooms.size() == 2001
  expect house.sight(back) is not none
}

test "a club can keep 50 paused games in a house that's full of older ones" {
  max_empty_rooms = each(285, 2000)
  var house = House { max_empty_rooms }, tx = Tx.for_test()
  waiting = Visit { form: :duet, guests: 0, is_played_out: false, parting: :cut_off }
  for other in 0..max_empty_rooms {
    _ = house.pay_visit(edit tx, Address(u64(other + 10)), waiting)
  }

  club = List.filled_by(50, _ => house.pay_visit(edit tx, home, waiting).0)
  expect club.all(code => house.rooms.has(code))

  _ = house.pay_visit(edit tx, home, waiting)
  expect club.filter(code => not house.rooms.has(code)) == [club[0]]
  expect house.rooms.size() == max_empty_rooms
}

test "a room whose host was cut off isn't among the empty ones once a friend has come in" {
  var house = House {}, tx = Tx.for_test()
  host = house.host(edit tx, home, room.new(:trio, none, 7))
  house.leave(edit tx, host, :cut_off)
  guest = house.join(edit tx, host.code)
  for _ in 0..=2000 { _ = house.abandon_a_game(edit tx) }
  expect house.sight(guest)?.presences == [:kept, :here, :free]
}

test "a room with only stand-ins counts as empty" {
  var house = House { max_empty_rooms: 1, share: 0 }, tx = Tx.for_test()
  host = house.host(edit tx, home, room.new(:quartet, none, 7))
  house.call_stand_ins(edit tx, host)
  house.leave(edit tx, host, each(Parting.all))
  expect house.rooms.has(host.code)
  _ = house.abandon_a_game(edit tx)
  expect not house.rooms.has(host.code)
}

// One way to leave a room empty. Its players get no further than the friends who come allow.
data Visit { form: Form, guests: Guests, is_played_out: Bool, parting: Parting }
type Guests = Int where 0 <= it <= 3

// Returns the room's code and its host's key.
fn House.pay_visit(edit self, edit tx: Tx, address: Address, visit: Visit) -> (Text, Text) {
  Visit { form, guests, is_played_out, parting } = visit
  host = @host(edit tx, address, room.new(form, none, 7))
  key = @sight(host)?.key else panic("the host is seated")
  friends = if form is :practice { 0 } else { form.players - 1 }
  var places: List<Place> = [host]
  for _ in 0..min(guests, friends) { places.push(@join(edit tx, host.code)) }
  if is_played_out and guests >= friends {
    for _ in 0..5 {
      for place in places {
        for _ in 0..form.phrase_size { @act(edit tx, place, :pluck_due_note) }
      }
    }

    for place in places {
      @act(edit tx, place, :write(List.filled(form.melody_size(), Note.sa)))
    }
  }

  for place in places { @leave(edit tx, place, parting) }
  (host.code, key)
}

test "whatever rooms a stranger leaves empty, a player who was cut off gets back in" (
  mine: Visit,
  theirs: [Visit; 3],
) {
  var house = House { max_empty_rooms: 3, share: 0 }, tx = Tx.for_test()
  (code, key) = house.pay_visit(edit tx, home, Visit { ..mine, parting: :cut_off })
  for visit in theirs.list() + theirs.list() {
    _ = house.pay_visit(edit tx, elsewhere, visit)
    expect house.rooms.has(code) and house.rooms.size() <= 3
  }

  back = house.rejoin(edit tx, code, key)
  expect house.sight(back)?.key == key
}

test "practice rounds and finished games push out no unfinished game, even from one address" {
  var house = House { max_empty_rooms: 2, share: 0 }, tx = Tx.for_test()
  unfinished = Visit { form: :trio, guests: each(0, 2), is_played_out: false, parting: :cut_off }
  (code, key) = house.pay_visit(edit tx, home, unfinished)
  (form, is_played_out) = each((Form.practice, false), (Form.practice, true), (Form.duet, true))
  for _ in 0..3 {
    _ = house.pay_visit(edit tx, home, Visit {
      form,
      guests: 1,
      is_played_out,
      parting: :by_choice,
    })
  }

  back = house.rejoin(edit tx, code, key)
  expect house.sight(back)?.key == key
}

test "a connection whose seat was taken back can't move, look or give the seat up" {
  var house = House {}, tx = Tx.for_test()
  (code, key) = house.abandon_a_game(edit tx)
  stale = house.rejoin(edit tx, code, key)
  fresh = house.rejoin(edit tx, code, key)
  expect house.act(edit tx, stale, :pluck_due_note) fails Refusal.not_seated
  expect house.sight(stale) is none
  house.leave(edit tx, stale, each(Parting.all))
  house.act(edit tx, fresh, :pluck_due_note)
}

test "a player who hasn't yet been shown the last page can't change their name on it" {
  var house = House {}, tx = Tx.for_test()
  finished = Visit { form: :duet, guests: 1, is_played_out: true, parting: :cut_off }
  (code, key) = house.pay_visit(edit tx, home, finished)
  back = house.rejoin(edit tx, code, key)
  expect house.give_name(back, "Priya") fails game.Refusal.already_opened
  expect house.sight(back)?.final_names == [none, none]
}

test "a key that was given up before the game doesn't open the seat" {
  var house = House {}, tx = Tx.for_test()
  host = house.host(edit tx, home, room.new(:trio, none, 7))
  guest = house.join(edit tx, host.code)
  key = house.sight(guest)?.key else panic("the guest is seated")
  house.leave(edit tx, guest, :by_choice)
  expect house.rejoin(edit tx, host.code, key) fails :join_instead(host.code)
}

test "every seat has a key of its own, and none of its 32 digits can be guessed" {
  var house = House {}, tx = Tx.for_test(), keys = List<Text>()
  for _ in 0..200 {
    host = house.host(edit tx, home, room.new(:duet, 7, 7))
    guest = house.join(edit tx, host.code)
    for place in [host, guest] {
      keys.push(house.sight(place)?.key else panic("they're seated"))
    }
  }

  expect Set.of(keys).size == 400 and keys.all(key => key.size == 32)
  for at in 0..32 { expect Set.of(keys.map(key => key[at])).size == 16 }
}

test "a key opens nothing in another room, or if it's a digit short, long or wrong" {
  var house = House {}, tx = Tx.for_test()
  (code, key) = house.abandon_a_game(edit tx)
  (_, other_key) = house.abandon_a_game(edit tx)
  wrong = each(other_key, "", "{key.first_bytes(31)}", "{key}0", "{key.first_bytes(31)}g")
  expect house.rejoin(edit tx, code, wrong) fails :wrong_key
}

test "none of the sixteen letters of a room's code can be guessed" {
  codes = List.filled_by(400, _ => random_code())
  expect Set.of(codes).size == 400
  for at in 0..16 {
    expect Set.of(codes.map(code => code[at])).size == if at % 2 == 0 { 15 } else { 5 }
  }
}

// Nothing slows a guesser, and one connection has been seen to try 1.6 million codes a second.
test "two million guesses a second would take a year to find one of ten waiting rooms" {
  codes = List.filled_by(1200, _ => random_code())
  var possible = 1
  for at in 0..codes[0].size by 2 {
    possible *= Set.of(codes.map(code => (code[at], code[at + 1]))).size
  }

  expect Set.of(codes).size == codes.size
  expect possible / 10 / 2_000_000 >= 365 * 24 * 60 * 60
}

// A plain model of who sits where, written from README.md and NOTES.md. It keeps two empty rooms.
data Chair {
  key: Text? = none,
  holder: Ticket? = none,
  has_stand_in: Bool = false,
  name: Name? = none,
}

data Model {
  rooms: Map<Text, List<Chair>> = Map(),
  begun: Set<Text> = Set(),
  emptied: List<Text> = [],
}

fn Model.sit(edit self, place: Place, seat: Int, key: Str) {
  before = @rooms[place.code][seat]
  name = if before.key == key { before.name } else { none }
  @rooms[place.code][seat] = Chair { key, holder: place.ticket, name }
  @emptied.retain(code => code != place.code)
  if @rooms[place.code].all(chair => chair.holder is not none) { @begun.add(place.code) }
}

// Returns why no stand-in came, if none did.
fn Model.call_stand_ins(edit self, place: Place) -> Refusal? {
  if @find(place.code, chair => chair.holder == place.ticket) is none { return :not_seated }
  var has_come = false
  for edit chair in @rooms[place.code] {
    if chair.holder is none and not chair.has_stand_in {
      chair.has_stand_in = true
      has_come = true
    }
  }

  @begun.add(place.code)
  if has_come { none } else { :no_seat_for_stand_in }
}

fn Model.find(self, code: Str, matches: fn(Chair) -> Bool) -> Int? {
  (try @rooms.get(code)).find_where(matches)
}

fn Model.seat_to_join(self, code: Str) -> Int? {
  if @begun.has(code) { return none }
  @find(code, chair => chair.key is none) else @find(code, chair => chair.holder is none)
}

fn Model.why_no_rejoin(self, code: Str) -> Refusal {
  if not @rooms.has(code) { return :no_such_room }
  if @begun.has(code) { :wrong_key } else { :join_instead(code) }
}

fn Model.leave(edit self, place: Place, parting: Parting) {
  seat = @find(place.code, chair => chair.holder == place.ticket) else return
  edit chairs = @rooms[place.code]
  chairs[seat].holder = none
  if parting is :by_choice and not @begun.has(place.code) { chairs[seat].key = none }
  if chairs.any(chair => chair.holder is not none) { return }
  if chairs.all(chair => chair.key is none) {
    _ = @rooms.swap_remove(place.code)
    return
  }

  @emptied.push(place.code)
  if @emptied.size > 2 { _ = @rooms.swap_remove(@emptied.remove(0)) }
}

// A step uses the code, the key or the ticket of a recent stay, which may have ended.
type Recent = Int where 0 <= it < 5

type Step =
  | host(players: Players)
  | join(Recent)
  | rejoin(Recent)
  | leave(Recent, Parting)
  | standin(Recent)
  | name(Recent, is_short: Bool)

type Players = Int where 2 <= it <= 4
data Stay { place: Place, key: Text }

fn pick(stays: [Stay], recent: Recent) -> Stay { stays[stays.size - 1 - recent % stays.size] }

fn take_step(edit house: House, edit model: Model, edit stays: List<Stay>, step: Step) {
  var tx = Tx.for_test()
  (entered, seat): (Place?, Int?) = match step {
    :host(players) => {
      form = [Form.duet, :trio, :quartet][players - 2]
      place = house.host(edit tx, home, room.new(form, none, 7))
      model.rooms[place.code] = List.filled(players, Chair {})
      (place, 0)
    }
    :join(recent) => {
      code = pick(stays, recent).place.code
      (some(house.join(edit tx, code)) catch _ { none }, model.seat_to_join(code))
    }
    :rejoin(recent) => {
      Stay { place, key } = pick(stays, recent)
      back = some(house.rejoin(edit tx, place.code, key)) catch refusal {
        expect refusal == model.why_no_rejoin(place.code)
        none
      }

      (back, model.find(place.code, chair => chair.key == key))
    }
    :leave(recent, parting) => {
      place = pick(stays, recent).place
      house.leave(edit tx, place, parting)
      return model.leave(place, parting)
    }
    :standin(recent) => {
      place = pick(stays, recent).place
      var refused: Refusal? = none
      house.call_stand_ins(edit tx, place) catch refusal { refused = refusal }
      expect refused == model.call_stand_ins(place)
      return
    }
    :name(recent, is_short) => {
      place = pick(stays, recent).place
      name: Name = if is_short { "Pri" } else { "Priya" }
      if model.find(place.code, chair => chair.holder == place.ticket) is some(at) {
        house.give_name(place, name)
        model.rooms[place.code][at].name = name
      } else {
        expect house.give_name(place, name) fails Refusal.not_seated
      }

      return
    }
  }

  expect (entered is none) == (seat is none)
  (some(place), some(at)) = (entered, seat) else return
  key = house.sight(place)?.key else panic("they're seated")
  if step is :rejoin(recent) {
    expect key == pick(stays, recent).key
  } else {
    expect stays.all(stay => stay.key != key)
  }

  model.sit(place, at, key)
  stays.push(Stay { place, key })
}

fn compare_with_model(steps: [Step]) {
  var house = House { max_empty_rooms: 2, share: 0 }, model = Model {}, stays = List<Stay>()
  for step in steps {
    take_step(edit house, edit model, edit stays, step)
    expect Set.of(house.rooms.keys()) == Set.of(model.rooms.keys())
    expect house.empty_rooms.keys() == model.emptied
    for stay in stays {
      Place { code, ticket } = stay.place
      seen = house.sight(stay.place)
      expect seen?.seat == model.find(code, chair => chair.holder == ticket)
      sight = seen else continue
      expect sight.key == stay.key
      expect sight.name == model.rooms[code][sight.seat].name
      expect (sight.notebook is not none) == model.begun.has(code)
      for at, chair in model.rooms[code] {
        expect (sight.presences[at] is :here) == (chair.holder is not none)
        expect (sight.presences[at] is :free) == (chair.key is none and not chair.has_stand_in)
        expect (sight.presences[at] is :stand_in) == chair.has_stand_in
      }
    }
  }
}

test "however players come and go, the house agrees with a plain model" (steps: List<Step>) {
  compare_with_model([Step.host(3)] + steps)
}

// Few drawn lists fill a room while its seats are being kept, so these all start close to that.
test "however players come and go after a drop, the house agrees with the model" (
  players: Players,
  steps: List<Step>,
) {
  var opening: List<Step> = [:host(players), :leave(0, :cut_off)]
  for _ in 2..players { opening.push(:join(0)) }
  compare_with_model(opening + steps)
}
