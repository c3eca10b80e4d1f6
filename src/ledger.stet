// All the periods: those that are closed, and the one that's open.
import unicode
import ./accounts { Account, cents_charged, cents_in, number_of }
import ./books { Books }
import ./ended_projects { is_ended_as }
import ./figures { Usd }
import ./plan { BadName, Plan, are_distinct, is_within }
import ./stepdown { Column }

// What the open period is called, until closing gives it a name.
pub const open_period_name = "(open)"

// A closed period, as it stood at closing.
pub data Period { name: Text, books: Frozen<Books> }

// Copies of a ledger share its periods, so a version that's kept for undo doesn't copy them.
pub type Ledger {
  // The oldest is first.
  pub readonly closed: List<Frozen<Period>> = [],
  pub readonly open: Frozen<Books>,
}
  // **Closed for good.**
  claim every method except [reopen] { (old @closed).is_prefix_of(@closed) }
  // Each period begins with just what the periods before it charged.
  claim begins_after(@open.plan.accounts.value, @closed)
  claim every at, period in @closed {
    begins_after(period.books.plan.accounts.value, @closed[..at])
  }

spec fn begins_after(opening: [Account], periods: [Frozen<Period>]) -> Bool {
  accounts.total(opening) + stranded_in(periods) == costs_of(periods) and every number: Int {
    every column: Column {
      cents_in(opening, number, column) == cents_over(periods, number, column)
    }
  }
}

spec fn costs_of(periods: [Frozen<Period>]) -> Usd {
  periods.sum(period => period.books.plan.services.sum(service => service.cost))
}

spec fn stranded_in(periods: [Frozen<Period>]) -> Usd {
  periods.sum(period => period.books.outcome.steps.sum(step => step.stranded))
}

// All that these periods charged to one account.
spec fn cents_over(periods: [Frozen<Period>], number: Int, column: Column) -> Int {
  periods.sum(
    period => cents_charged(period.books.plan, period.books.outcome.charges, number, column)
  )
}

// With all that the earlier periods allocated to it, no grant in these books is beyond its cap.
spec fn keeps_to_caps(books: Books, earlier: [Frozen<Period>]) -> Bool {
  every at, project in books.plan.projects {
    if project.cap is some(cap) and books.outcome.charges.get(at) is some(charge) {
      cents_over(earlier, number_of(books.plan, at), :allocated) + charge.allocated.units
        <= cap.limit().units
    }
  }
}

// **Within the cap,** now and at each closing.
pub proof fn no_grant_is_charged_beyond_its_cap(ledger: Ledger) {
  claim keeps_to_caps(ledger.open.value, ledger.closed)
  claim every at, period in ledger.closed { keeps_to_caps(period.books.value, ledger.closed[..at]) }
}

pub data NoCosts {}

pub fn NoCosts.message(self) -> Text { "There's nothing to close, since the costs total 0." }

pub fn Ledger.new(take plan: Plan) -> Ledger {
  require plan.accounts.is_empty()

  claim result.closed.is_empty() and identical(result.open.plan, plan)

  Ledger { open: Frozen.of(Books.new(plan)) }
}

// Takes an edited copy of the open period's plan.
pub fn Ledger.enter(edit self, take plan: Plan) {
  proved require identical(plan.accounts, @open.plan.accounts)

  claim identical(@open.plan, plan) and identical(@closed, old @closed)

  @open = Frozen.of(Books.new(plan))
}

pub fn Ledger.close(edit self, name: Str) {
  claim succeeds == ((old @open).costs() != 0 and is_free(old @closed, name))
  claim if fails { identical(self, old self) }
  claim if succeeds {
    @closed.size == old @closed.size + 1
      and @closed[@closed.size - 1].name == name
      and identical(@closed[@closed.size - 1].books, old @open)
      and identical(@open.plan, (old @open).plan.next_period((old @open).outcome.charges))
  }

  if @open.costs() == 0 { fail NoCosts {} }
  key = unicode.name_key(name)
  if key.is_empty() { fail BadName.blank }
  for period in @closed {
    if unicode.name_key(period.name) == key { fail BadName.taken(period.name) }
  }

  next = Books.new(@open.plan.next_period(@open.outcome.charges))
  @closed.push(Frozen.of(Period { name, books: @open }))
  @open = Frozen.of(next)
}

spec fn is_free(closed: [Frozen<Period>], name: Str) -> Bool {
  not unicode.name_key(name).is_empty()
    and closed.all(period => unicode.name_key(period.name) != unicode.name_key(name))
}

// Drops the open period, and opens the latest closed one as it stood just before its closing.
pub fn Ledger.reopen(edit self) {
  require not @closed.is_empty()

  claim identical(@open, (old @closed)[old @closed.size - 1].books)
  claim identical(@closed, (old @closed)[..old @closed.size - 1])

  latest = @closed.pop() else panic("there's a closed period")
  @open = latest.books
}

// A project's account, with the open period's charge in it.
pub data Standing { account: Account, is_ended: Bool }

// Every project, in the order that they were added, but for those that ended without ever having a
// share.
pub fn Ledger.standings(self) -> List<Standing> {
  // **To the cent,** with the pools that nobody used.
  claim result.sum(each => each.account.allocated + each.account.uncovered) + @stranded()
    == costs_of(@closed) + @open.plan.services.sum(service => service.cost)

  // Those that are listed as ended are just those whose names would bring them back.
  claim every each in result {
    if each.is_ended { ended_projects.has_ended(@open.plan, each.account.name) }
  }

  claim every number in 0..@open.plan.accounts.size {
    every name: Text {
      if is_ended_as(@open.plan, number, name) {
        result.any(each => each.is_ended and not are_distinct(each.account.name, name))
      }
    }
  }

  statuses = ended_projects.statuses(@open.plan)
  to_date = accounts.after(@open.plan, @open.outcome.charges)
  var standings = List<Standing>()
  for number, account in to_date {
    invariant standings.sum(each => each.account.allocated + each.account.uncovered)
      == accounts.total(to_date[..number])

    // A project that was added in this period has no status yet.
    status = statuses.get(number)
    if status is some(:forgotten(_)) { continue }
    standings.push(Standing { account, is_ended: status is some(:ended(_)) })
  }

  standings
}

// The pools that nobody used, over all periods.
pub fn Ledger.stranded(self) -> Usd {
  @closed.sum(period => period.books.outcome.stranded()) + @open.outcome.stranded()
}
