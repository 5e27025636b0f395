// What the scripts here share: the owner's way to draw a table, and the cost of a call.
import unix

// The numbers that the owner's cases are drawn from.
pub type Draws { x: Int = 1 }

pub fn Draws.new() -> Draws { Draws {} }

pub fn Draws.below(edit self, limit: Int) -> Int {
  @x = @x * 48_271 % 2_147_483_647
  @x % limit
}

pub fn transposed(rows: [List<Int>]) -> List<List<Int>> {
  List.filled_by(rows[0].size, column => rows.map(row => row[column]))
}

// The processor's time, unlike the clock's, doesn't depend on which scripts run beside this one.
pub fn time_used() -> Duration {
  :ok(micros, system_micros, _) = Process.resource_usage() else panic("the usage is unknown")
  Duration.from_ms((micros + system_micros) / 1_000)
}

// The most memory that this script has held so far.
pub fn peak_mib() -> Int {
  :ok(_, _, bytes) = Process.resource_usage() else panic("the usage is unknown")
  bytes >> 20
}

type Unmet { what: Text }

Unmet is Shown {
  fn text(self) -> Text { "expected {@what}" }
}

pub fn insist(is_so: Bool, what: Str) {
  if not is_so { fail Unmet { what } }
}
