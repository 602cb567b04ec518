// Holds one detector's timestamps, and decides how much room to keep for them.
//
// After a take, the list has room for about as many times as it had, since the next ones are likely
// to be about as many. It gives that up at a later take if the light has moved on. Otherwise each
// detector that a spot had crossed would keep enough for the spot.

import ./proofs/cuts { ascends }
import ./timeline { Delay }

// A detector may always keep room for this many times, so that dim light needs no allocations.
const min_room = 8

pub type Channel {
  pub readonly number: u32,
  pub readonly delay: Delay,
  pub times: List<Int> = [],
  pub released: Size = 0,  // This many of the times have already gone into the ordered list.
  room: Size = 0,  // The most that the list has had at a take, since it last gave up its room.
}

// The times that haven't been taken.
pub spec fn Channel.held(self) -> [Int] { @times[min(@released, @times.size)..] }

pub spec fn Channel.has_gained(self, earlier: Channel, times: [Int]) -> Bool {
  @times == earlier.times + times
    and @number == earlier.number
    and @delay == earlier.delay
    and @released == earlier.released
}

pub fn Channel.new(number: u32, delay: Delay) -> Channel { Channel { number, delay } }

internal fn Channel.peek(self) -> [Int] {
  proved require @released <= @times.size
  claim result == @held()

  @times[@released..]
}

internal fn Channel.waiting_before(self, limit: Int) -> [Int] {
  proved require @released <= @times.size and ascends(@held())
  claim result.is_prefix_of(@held())
  claim every at, time in @held() { (time < limit) == (at < result.size) }

  waiting = @times[@released..]
  waiting[..waiting.partition_point(time => time < limit)]
}

// Hands over the list itself, and its room with it. With `reserves`, it makes room for the next.
internal inline fn Channel.take_list(edit self, reserves: Bool) -> List<Int> {
  proved require @released <= @times.size
  claim result == (old self).held() and @times.is_empty() and @released == 0
  claim @number == old @number and @delay == old @delay

  @drop_released()
  size = @times.size
  list = @times.take()
  @room = size
  if reserves { @times.reserve(size + size / 8) }
  list
}

// Follows an ordered take, which leaves the list here. It keeps its room only while it's using a
// quarter of it.
internal fn Channel.give_up_spare_room(edit self) {
  proved require @released <= @times.size
  claim @held() == (old self).held() and @released <= @times.size
  claim @number == old @number and @delay == old @delay

  size = @times.size
  if 2 * @released >= size { @drop_released() }

  @room = max(@room, size)
  if @room > max(min_room, 4 * size) {
    @times.shrink_to_fit()
    @room = @times.size
  }
}

// Whether it has times, or room that it may have to give up. If not, an ordered take can skip it.
pub inline fn Channel.is_in_use(self) -> Bool { (@times.size > 0) | (@room > min_room) }

fn Channel.drop_released(edit self) {
  proved require @released <= @times.size

  @times.remove_range(0, @released)
  @released = 0
}
