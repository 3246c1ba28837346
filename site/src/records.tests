test "more stars win, and then a better hidden herd" {
  var records = Records {}
  for (stars, percent_hidden) in [(1, 90), (2, 70), (2, 75), (2, 72), (1, 99)] {
    records.note("foyer", Score { stars, percent_hidden })
  }

  expect records.best_in("foyer") == Score { stars: 2, percent_hidden: 75 }
}

test "an entry that's out of range is ignored, until the lowest real score replaces it" {
  (stars, percent_hidden) = each((99, -4), (4, 100), (-1, 50), (2, 101), (2, -1))
  var records = Records {}
  records.best["foyer"] = Entry { stars, percent_hidden }
  expect records.best_in("foyer") is none and records.place_in_tour().id == "foyer"
  records.note("foyer", Score { stars: 0, percent_hidden: 0 })
  expect records.best_in("foyer") == Score { stars: 0, percent_hidden: 0 }
}

test "a visit begins at the first gallery with no star, or at the start once all have one" {
  var records = Records {}
  records.note("foyer", Score { stars: 1, percent_hidden: 60 })
  records.note("river", Score { stars: 0, percent_hidden: 60 })
  records.note("rotunda", Score { stars: 3, percent_hidden: 90 })
  expect records.place_in_tour().id == "river"
  for gallery in tour {
    records.note(gallery.id, Score { stars: 1, percent_hidden: 60 })
  }

  expect records.place_in_tour().id == "foyer"
}
