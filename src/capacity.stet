// How much the server takes on, for the memory that it has. The listener gives half of it to
// connections, and the runtime begins to refuse work when three quarters are in use. So the empty
// rooms have to fit in one quarter.

const megabyte = 1 << 20

pub const least_megabytes = 16
pub const most_empty_rooms = 2000

// Enough bytes for the server to work.
pub type Memory = Int where it >= least_megabytes * megabyte

// The largest room is a finished quartet, which was measured at 6.8 KB.
const room_size = 8 << 10

// With this much, the server keeps the most rooms.
const ample = 64 * megabyte

// Some costs don't shrink with the server, such as turning callers away. So this much earns no
// rooms.
const set_aside = 8 * megabyte

pub fn max_empty_rooms(memory: Memory) -> Int {
  claim result * room_size <= memory / 4
  claim 285 <= result <= 2000
  claim if memory >= 64 << 20 { result == 2000 }

  most_empty_rooms * (min(memory, ample) - set_aside) / (ample - set_aside)
}

expect Memory.of((16 << 20) - 1) is none
expect max_empty_rooms(16 << 20) == 285
expect max_empty_rooms(32 << 20) == 857
