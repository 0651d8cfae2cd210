import ./samples { stepped }

test "a threshold and a row each apply from their exact current" {
  setting = stepped(900, 2000, 100)
  expect setting.trip_ms(399) is none
  expect setting.trip_ms(400) == 900
  expect setting.trip_ms(1999) == 900
  expect setting.trip_ms(2000) == 100
  expect setting.trip_ms(Int.max_value()) == 100
}
