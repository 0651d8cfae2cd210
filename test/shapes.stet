// The substations that largest.stet sends. Each has as many relays and fault currents as it may.
import json

pub const relay_count = 200
pub const fault_count = 32
const row_count = 32

pub fn relay_name(number: Int) -> Text { number.zero_pad(64) }

pub data Row is json.Json { from_amps: Int, delay_ms: Int }

// How one set of a shape's settings differs from another.
pub data Tuning {
  pickup_amps: Int = 400,
  // This slows every relay at just one fault current, so a step that's out of order fails only
  // there.
  extra_ms: Int = 0,
  // This slows them at the lower currents. Only `chain` uses it.
  low_extra_ms: Int = 0,
}

// The relays are numbered from 0, and each function is given a relay's number.
pub data Shape {
  faults: fn(Int) -> List<Int>,
  delays: fn(Int, Tuning) -> List<Row>,
  backup_count: Int = relay_count - 1,  // how many relays are backed up by the next
  lists_top_first: Bool = true,         // in the settings, whose order the search follows
}

pub fn Shape.study(self) -> json.Writer {
  var relays = json.object()
  for number in 0..relay_count {
    backup: Text? = if number < @backup_count {
      relay_name((number + 1) % relay_count)
    } else {
      none
    }

    relay = json.object().put("backup", backup).put("fault_amps", @faults(number))
    relays = relays.object(relay_name(number), relay)
  }

  json.object().put("margin_ms", 300).object("relays", relays)
}

pub fn Shape.settings(self, tuning: Tuning) -> json.Writer {
  var all = json.object()
  for at in 0..relay_count {
    number = if @lists_top_first { relay_count - 1 - at } else { at }
    setting =
      json.object().put("pickup_amps", tuning.pickup_amps).put("delays", @delays(number, tuning))
    all = all.object(relay_name(number), setting)
  }

  all
}

fn faults_from(amps: Int) -> List<Int> { List.filled_by(fault_count, i => amps + i) }

// A chain whose relays all have the same faults, and whose margins are exact.
pub fn chain() -> Shape {
  Shape { faults: chain_faults, delays: chain_delays, lists_top_first: false }
}

fn chain_faults(_number: Int) -> List<Int> { faults_from(1000) }

fn chain_delays(number: Int, tuning: Tuning) -> List<Row> {
  var delays: List<Row> = [Row { from_amps: 0, delay_ms: 300 * number + tuning.low_extra_ms }]
  for row in 0..row_count - 1 {
    from_amps = 1000 + fault_count - 1 + row
    delays.push(Row { from_amps, delay_ms: 300 * number + tuning.extra_ms })
  }

  delays
}

// A chain whose relays take turns to have their faults in each of three bands. Each relay leaves
// its backup plenty of room, and the relay beyond that none.
pub fn banded() -> Shape { Shape { faults: banded_faults, delays: banded_delays } }

fn banded_faults(number: Int) -> List<Int> { faults_from(1000 * (1 + number % 3)) }

fn banded_delays(number: Int, tuning: Tuning) -> List<Row> {
  var delays = List<Row>()
  for band in 0..3 {
    delay_ms = 1000 * number + if number % 3 == (band + 2) % 3 { 0 } else { 1700 }
    delays.push(Row { from_amps: 1500 * band, delay_ms })
    for row in 0..9 {
      from_amps = 1000 * (band + 1) + fault_count - 1 + row
      delays.push(Row { from_amps, delay_ms: delay_ms + tuning.extra_ms })
    }
  }

  delays
}

// In this ring, each relay has its own band of faults, and is quick only there and in the next.
pub fn ring() -> Shape {
  Shape { faults: ring_faults, delays: ring_delays, backup_count: relay_count }
}

fn ring_faults(number: Int) -> List<Int> { faults_from(1000 * (number + 1)) }

fn ring_delays(number: Int, tuning: Tuning) -> List<Row> { filled_up(ring_rows(number, tuning)) }

fn ring_rows(number: Int, tuning: Tuning) -> List<Row> {
  from = 1000 * (number + 1)
  [
    Row { from_amps: 0, delay_ms: 9000 },
    Row { from_amps: from, delay_ms: 100 },
    Row { from_amps: from + 31, delay_ms: 100 + tuning.extra_ms },
    Row { from_amps: from + 1000, delay_ms: 400 },
    Row { from_amps: from + 1031, delay_ms: 400 + tuning.extra_ms },
    Row { from_amps: from + 2000, delay_ms: 9000 },
  ]
}

// Adds rows that alter no trip time, until the table is full.
fn filled_up(take delays: List<Row>) -> List<Row> {
  var from_amps = 0
  while delays.size < row_count {
    from_amps += 7001
    at = delays.partition_point(row => row.from_amps <= from_amps)
    if delays[at - 1].from_amps < from_amps {
      delays.insert(at, Row { ..delays[at - 1], from_amps })
    }
  }

  delays
}

// The same ring, but a relay's faults are in no order, and most are in other rows of each table.
pub fn scattered() -> Shape {
  Shape { ..ring(), faults: scattered_faults, delays: scattered_delays }
}

fn scattered_faults(number: Int) -> List<Int> {
  List.filled_by(fault_count, i => 300_000 * (5 * (31 - i) % 14) + 1000 * (number + 1) + i)
}

fn scattered_delays(number: Int, tuning: Tuning) -> List<Row> {
  var delays = ring_rows(number, tuning)
  for band in 1..14 {
    from_amps = 300_000 * band + 1000 * (number + 1)
    delays += [
      Row { from_amps, delay_ms: 100 },
      Row { from_amps: from_amps + 1000, delay_ms: 9000 },
    ]
  }

  delays
}

// In this chain, no two of a relay's faults share a row, and every margin is exact.
pub fn spread() -> Shape { Shape { faults: spread_faults, delays: spread_delays } }

fn spread_faults(number: Int) -> List<Int> {
  List.filled_by(fault_count, i => 1000 * (13 * i % row_count) + 500 + number)
}

fn spread_delays(number: Int, tuning: Tuning) -> List<Row> {
  List.filled_by(row_count, row => Row {
    from_amps: 1000 * row,
    delay_ms: 100_000 * (7 * row % row_count)
      + 300 * number
      + if row == row_count - 1 { tuning.extra_ms } else { 0 },
  })
}
