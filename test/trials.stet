// What the scripts here share: ways to draw a table, and to measure and judge a call.
import random
import unix

// A table whose counts are spread evenly from 0 to the largest.
pub data Shape { rows: Size, columns: Size, largest: Int }

Shape is Shown {
  fn text(self) -> Text { "{@rows} x {@columns}" }
}

pub fn Shape.draw(self) -> List<List<Int>> {
  var rng = random.new(1)
  List.filled_by(@rows, _ => List.filled_by(@columns, _ => rng.below(@largest + 1)))
}

// The Park-Miller generator, which is simple enough to copy into another language. The tables whose
// answers are known were drawn from it.
pub type Draws { x: Int = 1 }

pub fn Draws.new() -> Draws { Draws {} }

pub fn Draws.below(edit self, limit: Int) -> Int {
  @x = @x * 48_271 % 2_147_483_647
  @x % limit
}

pub fn transposed(rows: [List<Int>]) -> List<List<Int>> {
  List.filled_by(rows[0].size, column => rows.map(row => row[column]))
}

// The processor's time, unlike the clock's, doesn't depend on which scripts run beside this one.
pub fn time_used() -> Duration {
  :ok(micros, system_micros, _) = Process.resource_usage() else panic("the usage is unknown")
  Duration.from_ms((micros + system_micros) / 1_000)
}

// The most memory that this script has held so far.
fn peak_mib() -> Int {
  :ok(_, _, bytes) = Process.resource_usage() else panic("the usage is unknown")
  bytes >> 20
}

type Unmet { what: Text }

Unmet is Shown {
  fn text(self) -> Text { "expected {@what}" }
}

pub fn insist(is_so: Bool, what: Str) {
  if not is_so { fail Unmet { what } }
}

// Prints what was done and how long it took, and fails unless that's under the limit.
pub fn insist_in_time(what: Str, time: Duration, limit: Duration) {
  Console.print("{what} in {time}")
  insist(time < limit, "{what} in under {limit}")
}

// Prints the peak memory so far, and fails unless that's under the limit.
pub fn insist_in_memory(what: Str, limit_mib: Int) {
  peak = peak_mib()
  Console.print("{what} in {peak} MiB")
  insist(peak < limit_mib, "{what} in under {limit_mib} MiB")
}
