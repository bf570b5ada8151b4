// The rooms, which are the state that all connections share.
import clock
import codec
import shared_state { KeyQueue, SharedState, Table, Tx, Visitor }
import tasks
import ./capacity { Memory }
import ./crowding { Address, Group }
import ./room { Action, Name, Refusal, Room, Sight, Ticket }

pub shared port Shared = SharedState<House>

data Booking { room: Room, host: Address }

fn Booking.group(self) -> Group {
  Group { host: @host, has_friends_to_finish: @room.has_friends_to_finish() }
}

pub type House {
  rooms: Table<Text, Booking> = Table(),
  empty_rooms: KeyQueue<Text> = KeyQueue(),
  tickets_issued: Int = 0,
  // How many rooms are kept after all of their players have gone.
  max_empty_rooms: Int = capacity.most_empty_rooms,
  // How many of those a group may have before its own are the first to be closed.
  share: Int = 50,
}

// Where a connection is sitting.
pub data Place { code: Text, ticket: Ticket }

const room_changed = tasks.Notify.new()

// Wakes whenever the room with this code changes.
pub fn changes_to(code: Str) -> tasks.Notify { room_changed.derive_from_text(code) }

fn House.visit_tables(edit self, edit visitor: Visitor) {
  @rooms.visit(edit visitor)
  @empty_rooms.visit(edit visitor)
}

pub fn new(memory: Memory) -> SharedState<House> {
  shared_state.new(House { max_empty_rooms: capacity.max_empty_rooms(memory) }, House.visit_tables)
}

// Eight syllables, which can be said to a friend. Nothing slows a stranger who guesses at codes, so
// there have to be too many to try: about 10^15.
fn random_code() -> Text {
  consonants = "bdghjklmnprstvz"
  vowels = "aeiou"
  var code = ""
  for _ in 0..8 {
    code.push(consonants[clock.random_id(consonants.size)])
    code.push(vowels[clock.random_id(vowels.size)])
  }

  code
}

fn random_key() -> Text {
  claim any Random.bytes(count) returned drawn { count == 16 and result == codec.hex(drawn) }

  codec.hex(Random.bytes(16))
}

fn House.new_place(edit self, code: Str) -> Place {
  @tickets_issued += 1
  Place { code, ticket: Ticket(@tickets_issued) }
}

// Adds a room, and seats its host.
pub fn House.host(edit self, edit tx: Tx, host: Address, take fresh: Room) -> Place fails Refusal {
  var code = random_code()
  while @rooms.has(code) { code = random_code() }
  @rooms.put(code, Booking { room: fresh, host })
  @join(edit tx, code)
}

pub fn House.join(edit self, edit tx: Tx, code: Str) -> Place fails Refusal {
  claim before Room.join(_, _, key) { last random_key returned drawn and key == drawn }

  place = @new_place(code)
  edit found = @rooms.get_to_edit(code) else fail Refusal.no_such_room

  // allow(slow-guard): checking that the ticket is new looks at four seats at most.
  found.room.join(place.ticket, random_key())
  @empty_rooms.remove(code)
  tx.wake_all(changes_to(code))
  place
}

pub fn House.rejoin(edit self, edit tx: Tx, code: Str, key: Str) -> Place fails Refusal {
  place = @new_place(code)
  edit found = @rooms.get_to_edit(code) else fail Refusal.no_such_room

  // allow(slow-guard): checking that the ticket is new looks at four seats at most.
  found.room.rejoin(place.ticket, key, code)
  @empty_rooms.remove(code)
  tx.wake_all(changes_to(code))
  place
}

pub type Parting = by_choice | cut_off

pub fn House.leave(edit self, edit tx: Tx, place: Place, parting: Parting) {
  edit found = @rooms.get_to_edit(place.code) else return
  if not found.room.is_seated(place.ticket) { return }
  match parting {
    :by_choice => found.room.leave(place.ticket)
    :cut_off => found.room.cut_off(place.ticket)
  }

  tx.wake_all(changes_to(place.code))
  if not found.room.is_empty() { return }
  if found.room.is_given_up() { return @rooms.remove(place.code) }

  @empty_rooms.push_back(place.code)
  if @empty_rooms.size() > @max_empty_rooms { @close_an_empty_room() }
}

fn House.close_an_empty_room(edit self) {
  codes = @empty_rooms.keys()
  groups = codes.map(code => @rooms.at(code).group())
  closed = codes[crowding.choose_to_close(groups, @share)]
  @empty_rooms.remove(closed)
  @rooms.remove(closed)
}

pub fn House.act(edit self, edit tx: Tx, place: Place, action: Action) {
  claim before Room.act(_, ticket, given) { ticket == place.ticket and given == action }
  claim Room.act.calls.size <= 1
  claim if succeeds { Room.act returned _ }

  edit found = @rooms.get_to_edit(place.code) else fail Refusal.not_seated
  found.room.act(place.ticket, action)
  tx.wake_all(changes_to(place.code))
}

pub fn House.call_stand_ins(edit self, edit tx: Tx, place: Place) fails Refusal {
  claim before Room.call_stand_ins(_, ticket) { ticket == place.ticket }
  claim if succeeds { Room.call_stand_ins returned _ }

  edit found = @rooms.get_to_edit(place.code) else fail Refusal.not_seated
  found.room.call_stand_ins(place.ticket)
  tx.wake_all(changes_to(place.code))
}

// This wakes nobody, since friends see nothing of a name until the last page.
pub fn House.give_name(edit self, place: Place, name: Name) {
  claim before Room.give_name(_, ticket, given) { ticket == place.ticket and given == name }
  claim if succeeds { Room.give_name returned _ }

  edit found = @rooms.get_to_edit(place.code) else fail Refusal.not_seated
  found.room.give_name(place.ticket, name)
}

pub fn House.sight(self, place: Place) -> Sight? {
  (try @rooms.get(place.code)).room.sight(place.ticket)
}
