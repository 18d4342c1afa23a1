test "a guest who quits the bench isn't seated while their connection closes" {
  var driver = Driver.new()
  for guest in 0..4 { _ = driver.join("p{guest}") }
  driver.say(0, "quit")
  driver.say(1, "start")
  driver.drop(0)
  expect driver.park.matches.at(0).names() == ["p1", "p2", "p3"]
}
