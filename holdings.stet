// Finds the positions that a key holds, and all that a writer's keys hold.

import ./history { WriterKey }
import ./positions { Positions, is_ascending }
import ./room { Room }
import ./writers { Writer }

// A writer is here from its first keyed value until it closes, and a key while it holds something.
pub type Holdings { by_writer: Map<Writer, OwnKeys> }

type OwnKeys { by_number: Map<Int, Positions> = Map(), room: Room = Room.new() }
  claim every _, positions in @by_number { positions.held.size > 0 }

pub fn Holdings.new() -> Holdings { Holdings { by_writer: Map() } }

pub fn Holdings.last(self, key: WriterKey) -> Int? {
  own = try @by_writer.get(key.writer)
  (try own.by_number.get(key.number)).held.last()
}

pub fn Holdings.push_back(edit self, key: WriterKey, position: Int) {
  edit own = @by_writer.get_or_insert_by(key.writer, () => OwnKeys {})
  own.by_number.get_or_insert(key.number, Positions.new()).push_back(position)
}

// Removes and returns the key's last position, if that's at `from` or after.
pub fn Holdings.pop_back(edit self, key: WriterKey, from: Int) -> Int? {
  edit own = try @by_writer.get(key.writer)
  edit positions = try own.by_number.get(key.number)
  last = positions.held[positions.held.size - 1]
  if last < from { return none }
  if positions.held.size == 1 { own.remove(key.number) } else { positions.pop_back() }
  last
}

// Removes the key's first position, unless its writer has gone.
pub fn Holdings.pop_front(edit self, key: WriterKey) {
  edit own = @by_writer.get(key.writer) else return
  edit positions = own.by_number[key.number]
  if positions.held.size == 1 { own.remove(key.number) } else { positions.pop_front() }
}

// Forgets the writer, and returns the positions that its keys held, in no order.
pub fn Holdings.remove_writer(edit self, writer: Writer) -> List<Int> {
  own = @by_writer.swap_remove(writer) else return []
  var all = List<Int>()
  for _, positions in own.by_number {
    for position in positions.held { all.push(position) }
  }

  all
}

fn OwnKeys.remove(edit self, number: Int) {
  before = @by_number.size
  @by_number.swap_remove(number)
  if @room.should_shrink(before, @by_number.size) { @by_number.shrink_to_fit() }
}

// The claims are written in terms of these definitions, which are never compiled.

pub spec fn Holdings.knows(self, writer: Writer) -> Bool { @by_writer.has(writer) }

pub spec fn Holdings.held_by(self, key: WriterKey) -> [Int] {
  own = @by_writer.get(key.writer) else return []
  if own.by_number.get(key.number) is some(positions) { positions.held.items() } else { [] }
}
