import ./fixtures { count, in_march, march }

test "only the days on which both ran are shared, and they come oldest first" {
  challenger = in_march([(4, 400, 4), (1, 100, 1), (2, 200, 2)])
  favorite = in_march([(2, 20, 5), (3, 30, 6), (4, 40, 7)])
  expect shared_days(challenger, favorite) == [
    SharedDay { date: march(2), challenger: count(200, 2), favorite: count(20, 5) },
    SharedDay { date: march(4), challenger: count(400, 4), favorite: count(40, 7) },
  ]
}

test "headlines that never overlapped share nothing" {
  expect shared_days(in_march([(1, 10, 1)]), in_march([(2, 10, 1)])).is_empty()
  expect shared_days(Map(), Map()).is_empty()
}

test "a total's rate weighs each day by its views" {
  expect Total.of([count(100, 50), count(300, 50)]).rate() == 0.25
  expect Total.of([]).rate() is none
}
