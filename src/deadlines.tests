test "a move made just as time is called counts, and doesn't cost the next player their turn" {
  var driver = Driver.with_match(3)
  _ = tasks.sleep(60s)
  expect driver.park.check_clocks() == :late(0)

  driver.say(0, "bet a 5")
  driver.call_time(0)
  expect driver.mover() == 1
  expect driver.park.check_clocks() == :none_for(60s)
}
