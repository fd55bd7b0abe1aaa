// A sliding buffer that combines overlapping blocks written at future positions, and releases each
// position once no open writer can add to it.

pub module

import ./writers { Writers }

pub type Writer = writers.Writer

// Why a call was refused. A refused call changes nothing.
pub type Refusal =
  | closed_writer
  | already_released(Int)  // A writer can't start before this, the next position to be released.
  | broken_promise(Int)    // The writer promised to write nothing before this position.

Refusal is Shown {
  fn text(self) -> Text {
    match self {
      :closed_writer => "the writer is closed"
      :already_released(position) => "every position before {position} has been released"
      :broken_promise(promise) => "the writer promised to write nothing before position {promise}"
    }
  }
}

pub type Buffer<T: Owned + Copy> {
  // How many positions, from `position` on, may be written.
  pub readonly capacity: Size,
  // The next position to be released.
  pub readonly position: Int,
  // The stream is known to reach this far, since a block ended here or a writer promised it.
  end: Int,
  writers: Writers,
}

// The stream begins at `start`, which may be negative.
pub fn Buffer.new(capacity: Size, start: Int = 0) -> Buffer<T> {
  Buffer { capacity, position: start, end: start, writers: Writers.new() }
}

// Opens a writer that promises to write nothing before `from`.
pub fn Buffer.open(edit self, from: Int) -> Writer fails Refusal {
  if from < @position { fail :already_released(@position) }
  @end = max(@end, from)
  @writers.open(from)
}

// Promises that the writer will write nothing more before `position`. A promise can be repeated,
// but not taken back.
pub fn Buffer.promise(edit self, writer: Writer, position: Int) fails Refusal {
  promise = @promise_of(writer) else fail :closed_writer
  if position < promise { fail :broken_promise(promise) }
  @end = max(@end, position)
  @writers.set_promise(writer, position)
}

// Ends a writer, and keeps what it wrote. Closing it again does nothing.
pub fn Buffer.close(edit self, writer: Writer) { @writers.close(writer) }

// Returns the writer's latest promise, or none if it's closed.
pub fn Buffer.promise_of(self, writer: Writer) -> Int? { @writers.promise_of(writer) }

// Every position before this one is finished. It's the earliest promise of an open writer, or if
// none is open, the furthest that anyone wrote or promised.
pub fn Buffer.finished_before(self) -> Int { @writers.earliest_promise() else @end }
