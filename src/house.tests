// Begins a duet and has both players leave. Returns its code and the host's key.
fn House.abandon_a_game(edit self, edit tx: Tx) -> (Text, Text) {
  host = @host(edit tx, room.new(:duet, none, 7))
  guest = @join(edit tx, host.code)
  key = @sight(host)?.key else panic("the host is seated")
  @leave(edit tx, host, :by_choice)
  @leave(edit tx, guest, :by_choice)
  (host.code, key)
}

test "only so many empty rooms are kept, and one that a player came back to isn't among them" {
  var house = House {}, tx = Tx.for_test()
  (kept, key) = house.abandon_a_game(edit tx)
  (oldest, _) = house.abandon_a_game(edit tx)
  back = house.rejoin(edit tx, kept, key)
  for _ in 1..max_empty_rooms { _ = house.abandon_a_game(edit tx) }
  expect house.rooms.has(oldest)

  _ = house.abandon_a_game(edit tx)
  expect not house.rooms.has(oldest)
  expect house.rooms.size() == max_empty_rooms + 1
  expect house.sight(back) is not none
}

test "a room whose host was cut off isn't among the empty ones once a friend has come in" {
  var house = House {}, tx = Tx.for_test()
  host = house.host(edit tx, room.new(:trio, none, 7))
  house.leave(edit tx, host, :cut_off)
  guest = house.join(edit tx, host.code)
  for _ in 0..=max_empty_rooms { _ = house.abandon_a_game(edit tx) }
  expect house.sight(guest)?.presences == [:kept, :here, :free]
}

test "a connection whose seat was taken back can't move, look or give the seat up" {
  var house = House {}, tx = Tx.for_test()
  (code, key) = house.abandon_a_game(edit tx)
  stale = house.rejoin(edit tx, code, key)
  fresh = house.rejoin(edit tx, code, key)
  expect house.act(edit tx, stale, :pluck_due_note) fails Refusal.not_seated
  expect house.sight(stale) is none
  house.leave(edit tx, stale, each(Parting.all))
  house.act(edit tx, fresh, :pluck_due_note)
}

test "a key that was given up before the game doesn't open the seat" {
  var house = House {}, tx = Tx.for_test()
  host = house.host(edit tx, room.new(:trio, none, 7))
  guest = house.join(edit tx, host.code)
  key = house.sight(guest)?.key else panic("the guest is seated")
  house.leave(edit tx, guest, :by_choice)
  expect house.rejoin(edit tx, host.code, key) fails :wrong_key
}

test "every seat has a key of its own, and none of its 32 digits can be guessed" {
  var house = House {}, tx = Tx.for_test(), keys = List<Text>()
  for _ in 0..200 {
    host = house.host(edit tx, room.new(:duet, 7, 7))
    guest = house.join(edit tx, host.code)
    for place in [host, guest] {
      keys.push(house.sight(place)?.key else panic("they're seated"))
    }
  }

  expect Set.of(keys).size == 400 and keys.all(key => key.size == 32)
  for at in 0..32 { expect Set.of(keys.map(key => key[at])).size == 16 }
}

test "a key opens nothing in another room, or if it's a digit short, long or wrong" {
  var house = House {}, tx = Tx.for_test()
  (code, key) = house.abandon_a_game(edit tx)
  (_, elsewhere) = house.abandon_a_game(edit tx)
  wrong = each(elsewhere, "", "{key.first_bytes(31)}", "{key}0", "{key.first_bytes(31)}g")
  expect house.rejoin(edit tx, code, wrong) fails :wrong_key
}

test "none of the ten letters of a room's code can be guessed" {
  codes = List.filled_by(400, _ => random_code())
  expect Set.of(codes).size == 400
  for at in 0..10 {
    expect Set.of(codes.map(code => code[at])).size == if at % 2 == 0 { 15 } else { 5 }
  }
}
