test "items come due once, in the order that they were added" {
  var calendar = Calendar()
  for item in [7, 8, 9] { calendar.add(3, item) }
  calendar.advance()
  calendar.cancel_last(3, proof_only(9))
  expect calendar.first_due() is none

  calendar.advance()
  for item in [Size(7), 8] {
    expect calendar.first_due() == item
    calendar.remove_first(proof_only(item))
  }

  for _ in 0..10 {
    expect calendar.first_due() is none
    calendar.advance()
  }
}
