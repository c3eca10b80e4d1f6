import ./plan { CapTooLow }
import ./test_helpers/plans { small }
import ./stepdown { step_down }

// The period after this one, in which the office costs this much.
fn next(plan: Plan, cost: figures.Amount) -> Plan {
  var later = plan.next_period(step_down(plan).charges)
  expect later.services[0].cost == 0
  later.change_service(0, "Office", cost, "")
  later
}

test "a grant pays up to the room that earlier periods left it" {
  second = next(small(), 1000)
  expect second.room(0) == 600 and second.room(1) is none
  expect step_down(second).charges
    == [Charge { allocated: 600, uncovered: 150 }, Charge { allocated: 250, uncovered: 0 }]

  third = next(second, 1000)
  expect step_down(third).charges[0] == Charge { allocated: 0, uncovered: 750 }
}

test "a higher cap doesn't take up what an earlier period left uncovered" {
  var third = next(next(small(), 1000), 0)
  third.change_project(0, "Alpha", :amount(5000))
  expect after(third, step_down(third).charges)[0]
    == Account { name: "Alpha", allocated: 1500, uncovered: 150 }
}

test "a cap can't be below what earlier periods allocated" {
  var second = next(small(), 0)
  expect second.change_project(0, "Alpha", :amount(899.99)) fails CapTooLow { allocated: 900 }
  expect second.change_project(1, "Beta", :amount(0)) fails CapTooLow { allocated: 300 }
  expect second.change_project(0, "Alpha", :amount(900)) succeeds
}

test "an account follows its project through a change of name, and not the name" {
  var second = next(small(), 1000)
  second.change_project(0, "Gamma", :amount(1500))
  expect second.room(0) == 600

  second.remove_project(0)
  second.add_project("Alpha", :amount(1500))
  second.set_use(0, 2, 3)
  expect second.room(1) == 1500
  expect next(second, 0).accounts.value == [
    Account { name: "Gamma", allocated: 900 },
    Account { name: "Beta", allocated: 550 },
    Account { name: "Alpha", allocated: 750 },
  ]
}
