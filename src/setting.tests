import ./samples { stepped }

test "a threshold and a row each apply from their exact current" {
  setting = stepped(900, 2000, 100)
  expect setting.trip_ms(399) is none
  expect setting.trip_ms(400) == 900
  expect setting.trip_ms(1999) == 900
  expect setting.trip_ms(2000) == 100
  expect setting.trip_ms(Int.max_value()) == 100
}

// A table with a row every `width` amps, whose delays often repeat.
fn setting_from(pickup_amps: u8, width: Amps, delays: [u8]) -> Setting {
  rows =
    List.filled_by(delays.size, at => DelayRow { from_amps: width * at, delay_ms: delays[at] % 4 })
  Setting { pickup_amps, delays: rows }
}

test "the slower of two settings trips only when both would, and repeats no delay" (
  pickups: [u8; 2],
  a_delays: [u8; 16],
  b_delays: [u8; 16],
) {
  (a, b) = (setting_from(pickups[0], 12, a_delays), setting_from(pickups[1], 18, b_delays))
  slower = slower_of(a, b) else panic("32 rows are enough")
  for amps in 0..300 {
    expect slower.trip_ms(amps) == match (a.trip_ms(amps), b.trip_ms(amps)) {
      (some(a_ms), some(b_ms)) => some(max(a_ms, b_ms))
      else => none
    }
  }

  for at in 1..slower.delays.size {
    expect slower.delays[at].delay_ms != slower.delays[at - 1].delay_ms
  }
}
