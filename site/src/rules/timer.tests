import ./samples { minute }

test "a pause keeps the time that's left, however often it's pressed" {
  var timer = Timer(minute(20))
  timer.pause(minute(5))
  timer.pause(minute(9))
  expect timer.time_left(minute(60)) == 15m and not timer.has_run_out(minute(60))

  timer.resume(minute(60))
  timer.resume(minute(62))
  expect timer.time_left(minute(70)) == 5m and timer.has_run_out(minute(75))
  expect timer.time_left(minute(99)) == 0s
}
