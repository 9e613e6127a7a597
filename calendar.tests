test "items come due once, in the order that they were added" {
  var calendar = Calendar()
  for item in [7, 8, 9] { calendar.add(2, item) }
  calendar.advance()
  calendar.cancel_last(1)
  expect calendar.due(0) is none

  calendar.advance()
  expect calendar.due(0) == 7 and calendar.due(1) == 8 and calendar.due(2) is none
  for _ in 0..10 {
    calendar.advance()
    expect calendar.due(0) is none
  }
}
