// Times the buffer on an hour of sound, and with very many writers. Build it with optimization.
import overlap { Buffer }

const samples = 3600 * 48_000

// Overlap-add of 1,024-sample windows, with four of them over each position.
fn windows() -> F64 {
  block = List.filled_by(1024, i => F32(i))
  weights = List.filled_by(1024, i => (F64(i) / 326.0).sin().powi(2))
  var buffer = Buffer<F32>.new(1024), checksum = 0.0
  writer = buffer.open(0)
  for at in 0..samples by 256 {
    buffer.write(writer, at, block, (a, b) => a + b, :per_value(weights))
    buffer.promise(writer, at + 256)
    for output in buffer.release() { checksum += F64(output.value else 0.0) + output.weight }
  }

  checksum
}

// The writers take turns to write one value, and there's a release after every turn.
fn many_writers(count: Size, rounds: Size) -> F64 {
  var buffer = Buffer<Int>.new(count), checksum = 0.0
  writers = List.filled_by(count, index => buffer.open(index))
  for at in 0..rounds * count {
    buffer.write(writers[at % count], at, [1], (a, b) => a + b)
    buffer.promise(writers[at % count], at + count)
    for output in buffer.release() { checksum += output.weight }
  }

  checksum
}

fn time<E>(name: Str, values: Int, work: fn() -> F64 fails E) fails E {
  start = Clock.monotonic()
  checksum = work()
  elapsed = Clock.monotonic() - start
  each_value = (elapsed.float_seconds() * 1e9 / F64(values)).to_fixed(1)
  Console.print("{name}: {elapsed}, or {each_value} ns a value (checksum {checksum})")
}

fn main() {
  time("an hour of windows at 48 kHz", 4 * samples, windows)
  time("4 writers", 10_000_000, () => many_writers(4, 2_500_000))
  time("100,000 writers", 10_000_000, () => many_writers(100_000, 100))
}
