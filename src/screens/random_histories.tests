// Types random histories of edits, closings, undos and restarts into the screens, and compares what
// they show with a slow model of the rules for periods, caps and ended projects.
import random
import ../file_format
import ../test_helpers/desks { Desk, clear, down, escape, home }
import ../figures { Usd, dollars }
import ../ledger { Ledger }
import ../test_helpers/exports { heading }
import ../test_helpers/plans { office }
import ../stepdown { Charge }

// A grant is known by its position among all that there have ever been. The Projects screen has
// them in the order of their ranks.
data Grant { name: Text, cap: Usd?, is_ended: Bool = false, rank: Int = 0 }

data Bill {
  name: Text,
  costs: Usd,
  charges: Map<Size, Charge>,
  screens: List<Text> = [],
  export: Text = "",
}

data Model {
  grants: List<Grant>,
  bills: List<Bill> = [],
  grants_at_closings: List<List<Grant>> = [],
}

fn Model.current(self) -> List<Size> {
  every_grant: List<Size> = List.filled_by(@grants.size, at => at)
  every_grant.filter(at => not @grants[at].is_ended).sorted_by(at => @grants[at].rank)
}

fn charged(bills: [Bill], grant: Size) -> Charge {
  charges = bills.filter_map(bill => bill.charges.get(grant))
  Charge {
    allocated: charges.sum(charge => charge.allocated),
    uncovered: charges.sum(charge => charge.uncovered),
  }
}

// The shares are the program's, since stepdown.tests has a model of those.
fn Model.open_bill(self, desk: Desk) -> Bill {
  books = desk.app.ledger.open
  var charges = Map<Size, Charge>()
  for row, grant in @current() {
    share = books.outcome.steps.sum(step => step.shares[books.plan.services.size + row])
    room = @grants[grant].cap.map(cap => cap - charged(@bills, grant).allocated) else share
    charges[grant] = Charge { allocated: min(share, room), uncovered: max(share - room, 0) }
  }

  Bill { name: "(open)", costs: books.plan.services.sum(service => Usd(service.cost)), charges }
}

fn amounts(allocated: Usd, uncovered: Usd) -> Text { "{dollars(allocated)} {dollars(uncovered)}" }

fn Model.expect_to_date(self, edit desk: Desk) {
  bills = @bills + [@open_bill(desk)]
  var periods = "Period Costs Allocated Uncovered\n", costs = Usd(0), allocated = Usd(0)
  for bill in bills {
    paid = bill.charges.values().sum(charge => charge.allocated)
    periods.add("{bill.name} {dollars(bill.costs)} {amounts(paid, bill.costs - paid)}\n")
    costs += bill.costs
    allocated += paid
  }

  var projects = "Project Allocated Uncovered\n", unused = costs
  for at, grant in @grants {
    total = charged(bills, at)
    expect total.allocated <= (grant.cap else total.allocated)
    unused -= total.share()
    if grant.is_ended and total.share() == 0 { continue }
    mark = if grant.is_ended { " (ended)" } else { "" }
    projects.add("{grant.name}{mark} {amounts(total.allocated, total.uncovered)}\n")
  }

  if unused > 0 { projects.add("(no users) {amounts(0, unused)}\n") }
  whole = amounts(allocated, costs - allocated)
  screen = desk.press("5")
  expect screen.contains("{periods}(total) {dollars(costs)} {whole}\n")
  expect screen.contains("{projects}(total) {whole}\n")
}

fn plain(amount: Usd) -> Text { "{amount.units / 100}.{(amount.units % 100).zero_pad(2)}" }

// Whatever no project has a share of is in the last line, so the lines add up to the costs.
fn Model.export_of(self, bill: Bill) -> Text {
  var text = copy heading, unused = bill.costs
  for grant, charge in bill.charges {
    text.add("{bill.name},{@grants[grant].name},")
    text.add("{plain(charge.allocated)},{plain(charge.uncovered)}\n")
    unused -= charge.share()
  }

  if unused != 0 { text.add("{bill.name},(no users),0.00,{plain(unused)}\n") }
  text
}

// What screens 1 to 4 and each project's trace say, without the lines that a look back changes.
fn Desk.screens(edit self) -> List<Text> {
  var visits: List<Text> = ["1{home}", "3", "4{home}", "2{home}"]
  for row in 0..@app.books.plan.projects.size { visits.push("2{home}{down.repeat(row)}\r\r") }
  visits.map(keys => {
    lines =
      @press(keys).lines().filter(line => not line.is_blank() and not line.starts_with("Looking"))
    lines[..lines.size - 1].join("\n")
  })
}

fn tall_desk(take ledger: Ledger) -> Desk {
  var desk = Desk.of(ledger)
  desk.session.resize((80, 60))
  desk
}

// Few names, so that they're often used again.
const names: List<Text> = ["Stars", "STARS", "Genes", "genes", "Tides", "Plots"]

fn Grant.is_named(self, name: Str) -> Bool { @name.equals_no_case_ascii(name) }

fn Model.last_listed_as_ended(self, name: Str) -> Size? {
  every_grant: List<Size> = List.filled_by(@grants.size, at => at)
  every_grant.find_last_where(
    at => @grants[at].is_ended and @grants[at].is_named(name) and charged(@bills, at).share() > 0
  )
}

// Adds a project, or changes the one in this row. Its cap is often right at what it was allocated.
fn Model.enter_project(edit self, edit desk: Desk, row: Size?, edit rng: random.Rng) {
  name = names[rng.below(names.size)]
  ended = @last_listed_as_ended(name)
  grant = if row is some(at) { @current()[at] } else { ended else @grants.size }
  before = charged(@bills, grant).allocated
  caps: List<Usd?> = [none, before, max(before - 0.01, 0), before + Usd.units(rng.below(200_000))]
  cap = caps[rng.below(caps.size)]
  opening = if row is some(at) { "{home}{down.repeat(at)}e" } else { "a" }
  screen =
    desk.press("2{opening}{clear}{name}\t{clear}{cap.map(known => dollars(known)) else ""}\r")

  if @current().any(other => other != grant and @grants[other].is_named(name)) {
    expect screen.contains("already in use")
  } else if row is not none and ended is not none and not @grants[grant].is_named(name) {
    expect screen.contains("is an ended project's name")
  } else if cap is some(known) and known < before {
    expect screen.contains("below the {dollars(before)} ")
  } else if row is none {
    expect screen.contains("is back with its history") == (ended is not none)
    added = Grant { name, cap, rank: @grants.sum(each => each.rank) + 1 }
    if ended is none { @grants.push(added) } else { @grants[grant] = added }
  } else {
    @grants[grant] = Grant { ..@grants[grant], name, cap }
  }
}

fn Model.close(edit self, edit desk: Desk, name: Str) {
  var bill = Bill { ..@open_bill(desk), name, screens: desk.screens() }
  bill.export = @export_of(bill)
  _ = desk.press("5c{name}\r")
  if bill.costs == 0 or @bills.any(other => other.name == name) { return }
  @bills.push(bill)
  @grants_at_closings.push(@grants)
}

fn Model.change(edit self, edit desk: Desk, edit rng: random.Rng) {
  service = "1{home}{down.repeat(rng.below(3))}"
  row: Size? = if @current().is_empty() { none } else { rng.below(@current().size) }
  match rng.below(12) {
    0..=2 => _ = desk.press("{service}e\t{clear}{dollars(Usd.units(rng.below(200_000)))}\r")
    3..=5 => @close(edit desk, "Q{rng.below(9)}")
    6 => @enter_project(edit desk, none, edit rng)
    7 => @enter_project(edit desk, row, edit rng)
    8 => if row is some(at) {
      _ = desk.press("2{home}{down.repeat(at)}d")
      @grants[@current()[at]].is_ended = true
    }
    9 => _ = desk.press("{service}3{home}{down.repeat(row else 0)}\r{clear}{rng.below(4)}\r")
    10 => _ = desk.press("{service}{["k", "[", "]"][rng.below(3)]}")
    else => {
      _ = desk.press("5ry")
      _ = @bills.pop()
      @grants = @grants_at_closings.pop() else @grants
    }
  }

  if desk.app.form is not none { _ = desk.press(escape) }
}

test "any history has the model's amounts, and its closed periods look as they did" (seed: u64) {
  var rng = random.new(seed), desk = tall_desk(Ledger.new(office())), earlier = List<Model>()
  var model = Model {
    grants: [Grant { name: "Stars", cap: 900 }, Grant { name: "Genes", cap: none }],
  }

  for _ in 0..30 {
    match rng.below(12) {
      0 => {
        _ = desk.press("u")
        model = earlier.pop() else model
      }
      1 => {
        desk = tall_desk(file_format.decode(file_format.encode(desk.app.ledger.value)))
        earlier.clear()
      }
      else => {
        (was, ledger) = (copy model, copy desk.app.ledger)
        model.change(edit desk, edit rng)
        if desk.app.ledger != ledger { earlier.push(was) }
      }
    }

    model.expect_to_date(edit desk)
    expect desk.exported() == model.export_of(model.open_bill(desk))
  }

  for at, bill in model.bills {
    _ = desk.press("5{home}{down.repeat(at)}\r")
    expect desk.screens() == bill.screens and desk.exported() == bill.export
  }
}
