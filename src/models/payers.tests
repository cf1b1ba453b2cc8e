// Compares the service with a plain model of who pays, on every mix of kind, waybill and grants.
// The model follows README.md, and shares no code with the service or with books.tests.
import keys { KeyChecks }
import server/scenarios
import /src/pricing { Kind, Money }
import /src/scene { Customer, authorize, charge, issue, open_account, refuse, ship, with_server }

with scenarios
with Keys, KeyChecks = scene.fake_keys()

// Ann sends every parcel.
table Who | transport: Money | dry_ice: Money {
  ann     | 12.00            | 1.00
  bo      | 22.00            | 2.00
  cy      | 32.00            | 3.00
}

data Case { kind: Kind, named: Who, receiver: Who?, authorizers: List<Who> }

fn Case.amount(self, who: Who) -> Money {
  match @kind {
    :transport => who.transport
    :duty => 17.43
    :handling => who.dry_ice
  }
}

// Returns those who are billed, in order, if everyone refuses in time.
fn Case.payers(self) -> List<Who> {
  var order: List<Who> = [@named]
  if @receiver is some(who) and (@kind == :duty or @authorizers.has(who)) { order.push_unique(who) }
  order.push_unique(:ann)
  last = order.find_where(who => who == :ann or @authorizers.has(who)) else panic("Ann is there")
  copy order[..last + 1]
}

fn Case.history(self, customers: [Customer]) -> List<Text> {
  payers = @payers()
  payers.map(who => {
    role = if who == :ann {
      "sender"
    } else if @receiver == who {
      "receiver"
    } else {
      "third_party"
    }

    status = if payers.last() == who { "invoiced" } else { "credited" }
    "{customers[Int(who)].id} {role} {@amount(who)} {status}"
  })
}

fn Case.record(self, customers: [Customer]) -> Int {
  parcel = ship(customers[0], customers[Int(@named)], @receiver.map(who => customers[Int(who)].id))
  charge(parcel, match @kind {
    :transport => scene.transport
    :duty => scene.duty
    :handling => scene.dry_ice
  })
}

test "if everyone refuses everything, every waybill's charges end where the model says" {
  set_time_limit(5m)
  authorizers = Who.all.filter(_ => each(false, true))
  var cases = List<Case>()
  for kind in Kind.all {
    for named in Who.all {
      for receiver in [none, some(Who.ann), some(Who.bo)] {
        cases.push(Case { kind, named, receiver, authorizers })
      }
    }
  }

  with_server(() => {
    customers = [open_account("ann", 10), open_account("bo", 20), open_account("cy", 30)]
    for who in authorizers {
      for kind in Kind.all { _ = authorize(customers[Int(who)], kind) }
    }

    ids = cases.map(case => case.record(customers))
    for round in 0..3 {
      for customer in customers { _ = issue(customer) }
      for at, case in cases {
        if case.payers().get(round) is some(who) {
          expect refuse(customers[Int(who)], ids[at]).status() == 201
        }
      }
    }

    for at, case in cases { expect scene.history(ids[at]) == case.history(customers) }
    for who in Who.all {
      owed = cases.filter(case => case.payers().last() == who).sum(case => case.amount(who))
      expect scene.balance(customers[Int(who)]) == owed
    }

    expect scene.seeking_payer().is_empty()
  })
}
