// Which empty room is closed when too many are being kept.

// Where a caller is, as far as the listener can tell callers apart.
pub type Address = distinct u64

// Rooms that are counted together. One address has two groups, so that its practice rounds and
// finished games don't push out those that friends have yet to finish.
pub data Group { host: Address, has_friends_to_finish: Bool }

spec fn size_of(group: Group, rooms: [Group]) -> Int { rooms.count(each => each == group) }

// `rooms` has each empty room's group, with the longest empty first. Returns the position of the
// one to close: the first of the largest group if that's over its share, or else the first of all.
pub fn choose_to_close(rooms: [Group], share: Int) -> Int {
  require not rooms.is_empty()
  claim 0 <= result < rooms.size

  // Nobody who keeps to their share, or has fewer rooms, pays for a group that's over it.
  claim every group in rooms {
    size_of(group, rooms) <= max(share, size_of(rooms[result], rooms))
  }

  // A room never goes before an older one of its own group, or of any if it's within its share.
  claim not rooms[..result].has(rooms[result])
  claim if size_of(rooms[result], rooms) <= share { result == 0 }

  var sizes = Map<Group, Int>()
  for at, group in rooms {
    invariant every other: Group { (sizes.get(other) else 0) == size_of(other, rooms[..at]) }

    sizes.increment(group)
  }

  var chosen = 0
  for at, group in rooms {
    invariant 0 <= chosen <= at and chosen < rooms.size
    invariant every seen in rooms[..at] { sizes[seen] <= max(share, sizes[rooms[chosen]]) }
    invariant chosen == 0 or sizes[rooms[chosen]] > share

    if sizes[group] > max(share, sizes[rooms[chosen]]) { chosen = at }
  }

  chosen
}
