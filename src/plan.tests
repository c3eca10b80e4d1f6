import ./test_helpers/plans { office }

// The claims leave it to the library to say which names look alike.
test "a name is taken in any case, and however its accents were typed" {
  var plan = office()
  plan.add_project("Café", none)
  expect plan.add_service(each("CAFÉ", "cafe\u{301}", " Café "), 1, "") fails BadName.taken("Café")
  expect plan.change_project(0, "legal", none) fails BadName.taken("Legal")
  expect plan.change_service(1, "LEGAL", 500, "hours") succeeds
  expect plan.add_project("Cafe", none) succeeds
}
