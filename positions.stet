// Lists the positions where one key holds a value.

import ./room { Room }

// They're in ascending order. A removal takes them off the back, and a release off the front.
pub type Positions { pub readonly held: Deque<Int>, room: Room }
  claim is_ascending(@held.items())

pub fn Positions.new() -> Positions { Positions { held: Deque(), room: Room.new() } }

pub fn Positions.push_back(edit self, position: Int) {
  proved require every earlier in @held.items() { earlier < position }
  claim @held.items() == (old @held).items() + [position]

  @held.push_back(position)
}

pub fn Positions.pop_back(edit self) {
  require @held.size > 0
  claim @held.items() == (old @held).items()[..old @held.size - 1]

  @held.pop_back()
  if @room.should_shrink(@held.size + 1, @held.size) { @held.shrink_to_fit() }
}

pub fn Positions.pop_front(edit self) {
  require @held.size > 0
  claim @held.items() == (old @held).items()[1..]

  @held.pop_front()
  if @room.should_shrink(@held.size + 1, @held.size) { @held.shrink_to_fit() }
}

spec fn is_ascending(positions: [Int]) -> Bool {
  every later in 0..positions.size {
    every earlier in 0..later { positions[earlier] < positions[later] }
  }
}
