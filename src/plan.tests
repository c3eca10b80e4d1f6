import ./test_helpers/plans { Sketch, file_of, office, read, sample }

test "the sample is a valid plan" {
  expect sample().order() == ["Payroll", "Legal", "Bookkeeping"]
}

test "a plan is the same after it's saved and read back" (sketch: Sketch) {
  var plan = sketch.plan()
  _ = plan.keep_order()
  expect read(file_of(plan)) == plan
}

// Why the office's file is refused, once the first `from` in it is changed to `to`.
fn refusal(from: Str, to: Str) -> Text {
  var plan = office()
  _ = plan.keep_order()
  (before, some(after)) = file_of(plan).cut_text(from) else panic("the file doesn't have {from}")
  _ = read("{before}{to}{after}") catch e { return e.reason }
  "accepted"
}

test "a file that was edited into something else is refused" {
  expect refusal(`"name": "Genes"`, `"name": "STARS"`) == "the name STARS is used twice"
  expect refusal(`"name": "Genes"`, `"name": " "`) == "a name is blank"
  expect refusal(`"Stars": 5`, `"Stras": 5`) == "Payroll has an unknown user, Stras"
  expect refusal(`"Stars": 5`, `"Payroll": 5`) == "Payroll is listed as its own user"
  expect refusal("\"Payroll\",\n      \"Legal\"", `"Legal", "Legal"`).contains("a kept order")
  expect refusal(`"Stars": 5`, each(`"Stars": -5`, `"Stars": 1, "Stars": 5`)).contains("users")
  expect refusal("1000.00", each("-1", "0.001", "1e12")).contains("cost")

  // Skipping a field that it didn't know would lift this cap.
  expect refusal(`"cap"`, `"Cap"`).contains("isn't known")
}

// The claims leave it to the library to say which names look alike.
test "a name is taken in any case, and however its accents were typed" {
  var plan = office()
  plan.add_project("Café", none)
  expect plan.add_service(each("CAFÉ", "cafe\u{301}", " Café "), 1, "") fails BadName.taken("Café")
  expect plan.change_project(0, "legal", none) fails BadName.taken("Legal")
  expect plan.change_service(1, "LEGAL", 500, "hours") succeeds
  expect plan.add_project("Cafe", none) succeeds
}
