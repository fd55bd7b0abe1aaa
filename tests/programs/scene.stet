// Plays one scene of calls over and over, and prints how many values are left. Nothing is released.
// test/scenes.py draws the scenes, and measures them.
import overlap { Buffer }

// The call is made `times` times, and if it has a key, that's one greater each time.
data Step { call: Call, writer: Int, key: Int?, times: Int, at: Int, size: Size }
type Call = write | withdraw | close

fn add(a: Int, b: Int) -> Int { a + b }

fn number(text: Str) -> Int { text.to_int() else panic("that isn't a number") }

fn parse_step(text: Str) -> Step {
  [call, writer, key, times, at, size] = text.words().list() else panic("a step has six words")
  Step {
    call: Call.from_name(call) else panic("there's no such call"),
    writer: number(writer),
    key: if key == "None" { none } else { number(key) },
    times: number(times),
    at: number(at),
    size: number(size),
  }
}

// Each round has two new writers, and is played two positions further on.
fn play(edit buffer: Buffer<Int>, start: Int, steps: [Step]) {
  writers = [buffer.open(start), buffer.open(start)]
  for step in steps {
    (writer, at) = (writers[step.writer], start + step.at)
    block = List.filled(step.size, 1)
    for time in 0..step.times {
      key = step.key.map(first => first + time)
      match step.call {
        :write => buffer.write(writer, at, block, add, key: key)
        :withdraw => _ = buffer.withdraw(writer, key else panic("it needs a key"), add, at)
        :close => buffer.close(writer)
      }
    }
  }
}

fn main() {
  arguments = Env.args()
  rounds = number(arguments[0])
  steps = arguments[1..].map(argument => parse_step(argument))
  reach = 2 * rounds + (steps.map(step => step.at + step.size).max() else 0)
  var buffer = Buffer<Int>.new(reach), left = 0
  for round in 0..rounds { play(edit buffer, 2 * round, steps) }
  for position in 0..reach { left += buffer.peek(position)?.value else 0 }
  Console.print("{left}")
}
