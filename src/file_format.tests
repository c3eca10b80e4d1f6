import ./test_helpers/plans {
  Sketch, file_of, office, read, sample, set_office_cost, small, without_spaces,
}

test "the sample is a valid plan" {
  expect sample().order() == ["Payroll", "Legal", "Bookkeeping"]
}

test "a plan is the same after it's saved and read back" (sketch: Sketch) {
  var plan = sketch.plan()
  _ = plan.keep_order()
  expect read(file_of(plan)) == plan
}

// Why the file is refused, once the first `from` in it is changed to `to`.
fn refusal(file: Str, from: Str, to: Str) -> Text {
  (before, some(after)) = file.cut_text(from) else panic("the file doesn't have {from}")
  _ = decode("{before}{to}{after}") catch e { return e.reason }
  "accepted"
}

test "a file that was edited into something else is refused" {
  var plan = office()
  _ = plan.keep_order()
  file = file_of(plan)
  expect refusal(file, `"name": "Genes"`, `"name": "STARS"`) == "the name STARS is used twice"
  expect refusal(file, `"name": "Genes"`, `"name": " "`) == "a name is blank"
  expect refusal(file, `"Stars": 5`, `"Stras": 5`) == "Payroll has an unknown user, Stras"
  expect refusal(file, `"Stars": 5`, `"Payroll": 5`) == "Payroll is listed as its own user"
  expect refusal(file, "\"Payroll\",\n      \"Legal\"", `"Legal", "Legal"`).contains("a kept order")
  expect refusal(file, `"Stars": 5`, each(`"Stars": -5`, `"Stars": 1, "Stars": 5`))
    .contains("users")
  expect refusal(file, "1000.00", each("-1", "0.001", "1e12")).contains("cost")

  // Skipping a field that it didn't know would lift this cap.
  expect refusal(file, `"cap"`, `"Cap"`).contains("isn't known")
}

// Q1 and Q2 are closed, and Beta has been deleted since.
fn two_quarters() -> Ledger {
  var ledger = Ledger.new(small())
  ledger.close("Q1")
  set_office_cost(edit ledger, 1000)
  ledger.close("Q2")
  var plan = ledger.open.plan
  plan.remove_project(1)
  ledger.enter(plan)
  ledger
}

test "a ledger is the same after it's saved and read back" {
  expect decode(encode(two_quarters())) == two_quarters()
}

test "a file from before there were periods is one open period" {
  file = """
    \{"services": [\{"name": "Office", "cost": 1200.00, "measure": "", "users": \{"Alpha": 3.0000, "Beta": 1.0000}}],
    "projects": [\{"name": "Alpha", "cap": \{"amount": 1500.00}}, \{"name": "Beta"}], "kept_orders": []}
    """
  expect decode(file) == Ledger.new(small())
}

test "a file with a cap below what closed periods allocated is refused" {
  file = without_spaces(encode(two_quarters()))
  expect refusal(file, "1500.00", "1500") == "accepted"
  expect refusal(file, "1500.00", "1499.99")
    == "Alpha's cap is below the 1,500.00 that closed periods allocated"
  expect refusal(
    file,
    `1500.00},"account":0},{"name":"Beta"`,
    `899.99},"account":0},{"name":"Beta"`,
  ) == "in the period Q2, Alpha's cap is below the 900.00 that closed periods allocated"
}

test "a file whose history was edited into something else is refused" {
  file = without_spaces(encode(two_quarters()))
  unfounded = "in the period Q1, the recorded outcome doesn't follow from the figures"
  expect refusal(file, `"cost":1200.00`, `"cost":1200.01`) == unfounded
  expect refusal(file, `"allocated":900.00`, `"allocated":800.00`) == unfounded
  expect refusal(file, `"stranded":0.00`, `"stranded":1.00`) == unfounded
  expect refusal(file, `"Q2"`, each(`"q1"`, `""`))
    .contains("the name is blank or an earlier period's")
  expect refusal(file, `"account":0`, `"account":2`) == "Alpha has an unknown account"
  expect refusal(file, `"account":1`, `"account":2`) == "Beta has an unknown account"
  expect refusal(file, `"account":1`, `"account":0`) == "Beta has another project's account"
  expect refusal(file, `{"name":"Beta"}`, `{"name":"Beta","account":0}`)
    == "in the period Q1, Beta has an unknown account"

  // Skipping a field that it didn't know would erase the history.
  expect refusal(file, `"closed_periods"`, `"closed"`).contains("isn't known")
}
