test "tickets are numbered in the order that they're given out, one to a car" {
  var book = TicketBook()
  expect [book.issue(7), book.issue(3), book.issue(7)] == [1, 2, 1]
  expect book.car_for(2) == 3 and book.car_for(3) is none
  expect book.ticket_for(3) == 2 and book.ticket_for(4) is none
}
