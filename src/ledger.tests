import ./plan { Service }
import ./test_helpers/plans { Sketch, small }
import ./figures

fn Ledger.set_cost(edit self, cost: figures.Amount) {
  var plan = @open.plan
  plan.change_service(0, "Office", cost, "")
  @enter(plan)
}

test "a period isn't closed with no costs, or under a name that's blank or taken" {
  var ledger = Ledger.new(small())
  ledger.close("Été")
  expect ledger.close("Q2") fails NoCosts {}

  ledger.set_cost(0.01)
  expect ledger.close(each("", " ")) fails BadName.blank
  expect ledger.close(each("Été", "ÉTÉ", "e\u{301}te\u{301}")) fails BadName.taken("Été")
  expect ledger.close("Office") succeeds
  expect ledger.closed.map(period => copy period.name) == ["Été", "Office"]
}

test "the next period differs only in its costs, and reopening goes back" (sketch: Sketch) {
  var plan = sketch.plan()
  _ = plan.keep_order()
  var ledger = Ledger.new(plan)
  ledger.close("Q1") catch NoCosts(_) { return }

  next = ledger.open.plan
  expect next.services == plan.services.map(service => Service { ..service, cost: 0 })
  expect next.names() == plan.names() and next.kept_orders == plan.kept_orders
  expect next.projects.map(project => project.cap) == plan.projects.map(project => project.cap)

  ledger.reopen()
  expect ledger == Ledger.new(plan)
}

// Q1 and Q2 are closed, and Beta has been deleted since.
fn two_quarters() -> Ledger {
  var ledger = Ledger.new(small())
  ledger.close("Q1")
  ledger.set_cost(1000)
  ledger.close("Q2")
  var plan = ledger.open.plan
  plan.remove_project(1)
  ledger.enter(plan)
  ledger
}

test "a ledger is the same after it's saved and read back" {
  expect Ledger.from_json(two_quarters().to_json()) == two_quarters()
}

test "a file from before there were periods is one open period" {
  file = """
    \{"services": [\{"name": "Office", "cost": 1200.00, "measure": "", "users": \{"Alpha": 3.0000, "Beta": 1.0000}}],
    "projects": [\{"name": "Alpha", "cap": \{"amount": 1500.00}}, \{"name": "Beta"}], "kept_orders": []}
    """
  expect Ledger.from_json(file) == Ledger.new(small())
}

// Why that ledger's file is refused, once the first `from` in it is changed to `to`.
fn refusal(from: Str, to: Str) -> Text {
  file = two_quarters().to_json().words().list().join("")
  (before, some(after)) = file.cut_text(from) else panic("the file doesn't have {from}")
  _ = Ledger.from_json("{before}{to}{after}") catch e { return e.reason }
  "accepted"
}

test "a file with a cap below what closed periods allocated is refused" {
  expect refusal("1500.00", "1500") == "accepted"
  expect refusal("1500.00", "1499.99")
    == "Alpha's cap is below the 1,500.00 that closed periods allocated"
  expect refusal(`1500.00},"account":0},{"name":"Beta"`, `899.99},"account":0},{"name":"Beta"`)
    == "in the period Q2, Alpha's cap is below the 900.00 that closed periods allocated"
}

test "a file whose history was edited into something else is refused" {
  unfounded = "in the period Q1, the recorded outcome doesn't follow from the figures"
  expect refusal(`"cost":1200.00`, `"cost":1200.01`) == unfounded
  expect refusal(`"allocated":900.00`, `"allocated":800.00`) == unfounded
  expect refusal(`"stranded":0.00`, `"stranded":1.00`) == unfounded
  expect refusal(`"Q2"`, each(`"q1"`, `""`)).contains("the name is blank or an earlier period's")
  expect refusal(`"account":0`, `"account":2`) == "Alpha has an unknown account"
  expect refusal(`"account":1`, `"account":2`) == "Beta has an unknown account"
  expect refusal(`"account":1`, `"account":0`) == "Beta has another project's account"
  expect refusal(`{"name":"Beta"}`, `{"name":"Beta","account":0}`)
    == "in the period Q1, Beta has an unknown account"

  // Skipping a field that it didn't know would erase the history.
  expect refusal(`"closed_periods"`, `"closed"`).contains("isn't known")
}
