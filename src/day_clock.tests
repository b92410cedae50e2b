import sim

test "a live clock shows local time, even on the day that the clocks go forward" {
  new_york = zone.parse_posix("EST5EDT,M3.2.0,M11.1.0") else panic("that's a zone")
  date = time.Date.parse("2027-03-14") else panic("that's a date")
  :live(midnight) = DayClock.on_date(date, new_york) else panic("it's live")
  expect midnight + 9h == time.parse("2027-03-14T09:00:00-04:00")
}

test "a rehearsal runs through the day faster" {
  sim.set_max_delay(0ms)
  began = Clock.monotonic()
  clock = DayClock.rehearsing(9h, 60)
  clock.sleep_until(10h)
  expect storm.clock_text(clock.now()) == "10:00"
  expect (Clock.monotonic() - began).seconds() == 60
}
