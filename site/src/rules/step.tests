fn at(date: Str, clock: Str) -> When {
  When { date: time.Date.parse(date), clock: time.TimeOfDay.parse(clock) }
}

test "two steps are only put in order by what's written" {
  expect at("2026-03-01", "").is_before(at("2026-03-02", ""))
  expect at("2026-03-01", "23:00").is_before(at("9999-12-31", "01:00"))
  expect at("2026-03-01", "09:00").is_before(at("2026-03-01", "09:01"))
  expect not at("2026-03-01", "09:00").is_before(at("2026-03-01", "09:00"))
  expect not at("2026-03-01", "").is_before(at("2026-03-01", "23:59"))
  expect not at("", "01:00").is_before(at("", "02:00"))
}
