import ../plan { Plan }
import ../test_helpers/exports { heading }
import ../test_helpers/plans { sample, small }

fn exported(take plan: Plan, period: Str = "(open)") -> Text { to_csv(period, Books.new(plan)) }

test "each project has a line, with no thousands separators and no total" {
  expect exported(sample()) == """
    Period,Project,Allocated,Uncovered
    (open),StarFit,31346.12,0.00
    (open),GeneGraph,35000.00,11038.28
    (open),TideModel,18000.00,3312.49
    (open),PlotKit,15553.11,0.00

    """
}

test "a project with nothing charged has a line, and the pools that nobody used share the last" {
  var plan = small()
  plan.add_project("Idle", none)
  plan.add_service("Legal", 50, "")
  plan.add_service("Stamps", 0.05, "")
  expect exported(plan) == heading + """
    (open),Alpha,900.00,0.00
    (open),Beta,300.00,0.00
    (open),Idle,0.00,0.00
    (open),(no users),0.00,50.05

    """
}

test "an unused pool with nothing in it has no line" {
  var plan = Plan.new()
  plan.add_service("Legal", 0, "")
  expect exported(plan) == heading
}

test "a name is quoted only for a comma, a double quote or a line break, and is never altered" {
  long = "z".repeat(300)
  cells: List<(Text, Text)> = [
    ("March, 2027", `"March, 2027"`),
    (`Beta "Zoë"`, `"Beta ""Zoë"""`),
    ("two\nlines", "\"two\nlines\""),
    ("=1+1; it's", "=1+1; it's"),
    (long, long),
  ]

  (name, cell) = each(cells)
  var plan = Plan.new()
  plan.add_project(name, none)
  expect exported(plan, name) == "{heading}{cell},{cell},0.00,0.00\n"
}
