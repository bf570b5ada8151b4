// The proofs that a player sees the same after rejoining as before, and that everyone sees the same
// last page. The server never calls this.
part of room

// Cuts a player off and has them rejoin. Unless their key was drawn twice, they see all that they
// saw.
pub fn comes_back(take room: Room, ticket: Ticket, next_ticket: Ticket, code: Str) -> Bool {
  require not room.is_seated(next_ticket)
  require every b, seat in room.seats {
    every a in 0..b { seat.key is none or room.seats[a].key != seat.key }
  }

  claim result

  before = room.sight(ticket) else return true
  room.cut_off(ticket)
  room.rejoin(next_ticket, before.key, code) catch _ { return false }
  room.sight(next_ticket) == before
}

// Once the game is over, any two players are sent the same last page.
pub proof fn share_the_last_page(room: Room, a: Ticket, b: Ticket) {
  require room.is_seated(a) and room.is_seated(b) and room.game.is_over()
  claim (room.sight(a), room.sight(b)) is (some(for_a), some(for_b))
    and for_a.ending is not none
    and news.status(for_a) == news.status(for_b)
}
