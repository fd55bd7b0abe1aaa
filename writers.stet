// Keeps track of the open writers and their promises, and finds the earliest promise quickly
// however many writers there are.

import sorted { SortedMap }
import ./counts { one_more }

// Refers to one writer of a buffer. Every buffer counts its ids from 0, so it takes the tag to tell
// this writer from another buffer's.
pub type Writer { id: Int, tag: Int }

Writer is Equal

type OpenWriter { tag: Int, promise: Int }

// by_promise has the same (promise, id) pairs as by_id, with the earliest promise first.
pub type Writers {
  by_id: Map<Int, OpenWriter>,
  by_promise: SortedMap<(Int, Int), ()>,
  next_id: Size,
}
  claim @by_promise.is_valid()
  claim every id, found in @by_id { id < @next_id and @by_promise.has((found.promise, id)) }
  claim every entry in @by_promise.entries() { @by_id.get(entry.key.1)?.promise == entry.key.0 }

  claim every pub method {
    every writer: Writer {
      if (old self).has_retired(writer) { @has_retired(writer) }
    }
  }

pub fn Writers.new() -> Writers {
  claim every writer: Writer { result.promise_of(writer) is none }

  Writers { by_id: Map(), by_promise: SortedMap.new(), next_id: 0 }
}

// Returns none if the writer isn't open here.
pub fn Writers.promise_of(self, writer: Writer) -> Int? {
  found = try @by_id.get(writer.id)
  if found.tag == writer.tag { found.promise } else { none }
}

// Returns none if no writer is open.
pub fn Writers.earliest_promise(self) -> Int? {
  claim every writer: Writer {
    if @promise_of(writer) is some(promise) { result is some(earliest) and earliest <= promise }
  }

  claim if result is some(earliest) {
    any writer: Writer { @promise_of(writer) == earliest }
  }

  (promise, id) = (try @by_promise.first()).key
  prove @promise_of(Writer { id, tag: @by_id[id].tag }) == promise
  promise
}

// An id is never used again, so a closed writer can't be mistaken for a later one.
pub fn Writers.open(edit self, promise: Int, tag: Int) -> Writer {
  claim (old self).promise_of(result) is none and @promise_of(result) == promise
  claim @has_same_others(old self, result)

  id = @next_id
  @next_id = one_more(id)
  @by_id[id] = OpenWriter { tag, promise }
  _ = @by_promise.put((promise, id), ())
  Writer { id, tag }
}

pub fn Writers.set_promise(edit self, writer: Writer, promise: Int) {
  require @promise_of(writer) is not none
  claim @promise_of(writer) == promise and @has_same_others(old self, writer)

  earlier = replace(edit @by_id[writer.id].promise, promise)
  _ = @by_promise.remove((earlier, writer.id))
  _ = @by_promise.put((promise, writer.id), ())
}

pub fn Writers.close(edit self, writer: Writer) {
  claim @promise_of(writer) is none and @has_same_others(old self, writer)
  claim if (old self).promise_of(writer) is none {
    identical(self, old self)
  } else {
    @has_retired(writer)
  }

  promise = @promise_of(writer) else return
  _ = @by_id.swap_remove(writer.id)
  _ = @by_promise.remove((promise, writer.id))
}

// Whether the writer isn't open, and its id is used up.
pub fn Writers.has_retired(self, writer: Writer) -> Bool {
  @promise_of(writer) is none and writer.id < @next_id
}

// Whether every writer but this one is as it was before.
pub spec fn Writers.has_same_others(self, before: Writers, writer: Writer) -> Bool {
  every other: Writer {
    other == writer or @promise_of(other) == before.promise_of(other)
  }
}

// Whether the one change since before is that this writer has closed.
pub spec fn Writers.has_just_closed(self, writer: Writer, before: Writers) -> Bool {
  before.promise_of(writer) is not none
    and @has_retired(writer)
    and @has_same_others(before, writer)
    and every other: Writer {
      if before.has_retired(other) { @has_retired(other) }
    }
}
