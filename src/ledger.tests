import ./plan { Service }
import ./test_helpers/plans { Sketch, set_office_cost, small }

test "a period isn't closed with no costs, or under a name that's blank or taken" {
  var ledger = Ledger.new(small())
  ledger.close("Été")
  expect ledger.close("Q2") fails NoCosts {}

  set_office_cost(edit ledger, 0.01)
  expect ledger.close(each("", " ")) fails BadName.blank
  expect ledger.close(each("Été", "ÉTÉ", "e\u{301}te\u{301}")) fails BadName.taken("Été")
  expect ledger.close("Office") succeeds
  expect ledger.closed.map(period => copy period.name) == ["Été", "Office"]
}

test "the next period differs only in its costs, and reopening goes back" (sketch: Sketch) {
  var plan = sketch.plan()
  _ = plan.keep_order()
  var ledger = Ledger.new(plan)
  ledger.close("Q1") catch NoCosts(_) { return }

  next = ledger.open.plan
  expect next.services == plan.services.map(service => Service { ..service, cost: 0 })
  expect next.names() == plan.names() and next.kept_orders == plan.kept_orders
  expect next.projects.map(project => project.cap) == plan.projects.map(project => project.cap)

  ledger.reopen()
  expect ledger == Ledger.new(plan)
}
