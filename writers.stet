// Keeps track of the open writers and their promises, and finds the earliest promise quickly
// however many writers there are.

import sorted { SortedMap }

// Refers to one writer of a buffer. Nothing ties it to that buffer, so don't use it with another.
pub type Writer { id: Int }

Writer is Equal

// by_promise has the same (promise, id) pairs as promises, with the earliest promise first.
pub type Writers { promises: Map<Int, Int>, by_promise: SortedMap<(Int, Int), ()>, next_id: Int }

pub fn Writers.new() -> Writers {
  Writers { promises: Map(), by_promise: SortedMap.new(), next_id: 0 }
}

// Returns none if the writer isn't open.
pub fn Writers.promise_of(self, writer: Writer) -> Int? { @promises.get(writer.id) }

// Returns none if no writer is open.
pub fn Writers.earliest_promise(self) -> Int? { (try @by_promise.first()).key.0 }

// An id is never used again, so a closed writer can't be mistaken for a later one.
pub fn Writers.open(edit self, promise: Int) -> Writer {
  id = @next_id
  @next_id += 1
  @promises[id] = promise
  _ = @by_promise.put((promise, id), ())
  Writer { id }
}

pub fn Writers.set_promise(edit self, writer: Writer, promise: Int) {
  require @promise_of(writer) is not none

  earlier = replace(edit @promises[writer.id], promise)
  _ = @by_promise.remove((earlier, writer.id))
  _ = @by_promise.put((promise, writer.id), ())
}

pub fn Writers.close(edit self, writer: Writer) {
  if @promises.swap_remove(writer.id) is some(promise) {
    _ = @by_promise.remove((promise, writer.id))
  }
}
