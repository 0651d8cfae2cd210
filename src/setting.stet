// One relay's setting: the current at which it picks up, and how long it then waits.
import json { Json }

pub const max_delay_rows = 32

pub type Amps = Int where it >= 0
pub type Millis = Int where it >= 0

// A row's delay applies from its current up to, but not including, the next row's.
pub data DelayRow { from_amps: Amps, delay_ms: Millis }

// A table starts at 0 A so that it suits any threshold. One engineer can then lower a threshold
// while another edits the table, without leaving a current that has no delay.
pub type DelayTable = List<DelayRow>
  where is_delay_table(it), "must have 1 to 32 rows, whose from_amps start at 0 and rise"

fn is_delay_table(rows: [DelayRow]) -> Bool {
  1 <= rows.size <= max_delay_rows
    and rows[0].from_amps == 0
    and every i in 1..rows.size { rows[i - 1].from_amps < rows[i].from_amps }
}

pub data Setting is Json { pickup_amps: Amps, delays: DelayTable }

// Returns how long the relay waits before it trips, or none if the current is under its threshold.
pub fn Setting.trip_ms(self, amps: Amps) -> Millis? {
  claim (result is none) == (amps < @pickup_amps)
  claim every i in 0..@delays.size {
    if amps >= @pickup_amps and row_covers(@delays, i, amps) { result == @delays[i].delay_ms }
  }

  if amps < @pickup_amps { return none }
  @delay_at(amps)
}

// Like `trip_ms`, but it looks on from `row`, which it leaves at the row for this current. So a
// rising list of currents takes one walk down the table, in place of a search for each.
pub inline fn Setting.trip_ms_from(self, edit row: Size, amps: Amps) -> Millis? {
  require row < @delays.size
  claim row < @delays.size and result == @trip_ms(amps)
  claim if result is not none { row_covers(@delays, row, amps) }

  if amps < @pickup_amps { return none }
  if amps < @delays[row].from_amps { row = 0 }
  while row + 1 < @delays.size and @delays[row + 1].from_amps <= amps { row += 1 }
  @delays[row].delay_ms
}

// Returns the highest current that this row applies to.
pub fn Setting.row_end(self, row: Size) -> Int {
  if @delays.get(row + 1) is some(next) { next.from_amps - 1 } else { Int.max_value() }
}

fn Setting.delay_at(self, amps: Amps) -> Millis {
  rows_reached = @delays.partition_point(row => row.from_amps <= amps)
  @delays[rows_reached - 1].delay_ms
}

spec fn row_covers(rows: [DelayRow], i: Int, amps: Int) -> Bool {
  0 <= i < rows.size
    and rows[i].from_amps <= amps
    and (i == rows.size - 1 or amps < rows[i + 1].from_amps)
}

// Returns the setting with the higher threshold, and the longer delay at every current, or none if
// its table would need too many rows.
pub fn slower_of(a: Setting, b: Setting) -> Setting? {
  var rows = List<DelayRow>()
  for from_amps in (a.delays + b.delays).map(row => row.from_amps).sorted() {
    delay_ms = max(a.delay_at(from_amps), b.delay_at(from_amps))
    if rows.last()?.delay_ms != delay_ms { rows.push(DelayRow { from_amps, delay_ms }) }
  }

  Setting { pickup_amps: max(a.pickup_amps, b.pickup_amps), delays: try DelayTable.of(rows) }
}
