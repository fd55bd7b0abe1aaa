// Two forecasters project daily demand in overlapping blocks, with less confidence in the days that
// are further ahead. A day's weighted mean is printed once neither of them can add to it.
import overlap { Buffer, Writer }

const days_ahead = 7
const confidence: List<F64> = [1.0, 0.5, 0.25]

// The buffer doesn't scale values by their weights, so that's done here.
fn forecast(edit demand: Buffer<F64>, writer: Writer, first_day: Int, units: [F64]) {
  weighted = List.filled_by(units.size, day => units[day] * confidence[day])
  demand.write(writer, first_day, weighted, (a, b) => a + b, :per_value(confidence))
}

fn print_finished_days(edit demand: Buffer<F64>) {
  for day in demand.release() {
    summary = match day.value {
      some(sum) => "{(sum / day.weight).to_fixed(1)} units, from {day.count.with_noun("forecast")}"
      none => "no forecast"
    }

    Console.print("  day {day.position}: {summary}")
  }
}

fn main() {
  var demand = Buffer<F64>.new(days_ahead, start: 1)
  sales = demand.open(from: 1)
  planning = demand.open(from: 1)

  forecast(edit demand, sales, 1, [100.0, 110.0, 120.0])
  demand.promise(sales, 6)
  forecast(edit demand, planning, 2, [80.0, 90.0, 95.0])
  demand.promise(planning, 3)
  Console.print("Sales has moved on to day 6, and planning to day 3.")
  print_finished_days(edit demand)

  for first_day in [4, 8] {
    forecast(edit demand, sales, first_day, [1.0, 1.0, 1.0]) catch refusal {
      Console.print("A forecast from day {first_day} is refused: {refusal}.")
    }
  }

  forecast(edit demand, sales, 6, [130.0, 140.0, 150.0])
  demand.close(sales)
  demand.close(planning)
  Console.print("Both have closed.")
  print_finished_days(edit demand)
}
