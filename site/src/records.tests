test "more stars win, and then a better hidden herd" {
  var records = Records {}
  for (stars, percent_hidden) in [(1, 90), (2, 70), (2, 75), (2, 72), (1, 99)] {
    records.note("foyer", Score { stars, percent_hidden })
  }

  expect records.best.get("foyer") == Score { stars: 2, percent_hidden: 75 }
}
