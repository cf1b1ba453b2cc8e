// Takes generated steps in the service and in a plain model of its books, and compares them. The
// model follows README.md and NOTES.md, and shares no code with the service or with payers.tests.
import json { Json }
import keys { KeyChecks }
import sim
import server/scenarios { Reply, day }
import /src/pricing { Kind, Money, Service }
import /src/scene { Customer, open_account, refuse_line, staff, time_at, with_server }

with scenarios
with Keys, KeyChecks = scene.fake_keys()

// ## The model
// Rows refer to each other by position, and a row's id in the service is its position plus one.

table Who | id: Int | opening_base: Int | refusal_days: Int {
  ann     | 1       | 10                | 30
  bo      | 2       | 20                | 2
  cy      | 3       | 30                | 5
  di      | 4       | 40                | 30
}

type Item = transport | duty(Money) | handling(Service)

data Contract { who: Who, base: Int, starts_at: Moment }
data Grant { who: Who, kind: Kind, sender: Who?, from: Moment, until: Moment? = none }
data Waybill { sender: Who, receiver: Who?, transport: Who, duty: Who, handling: Who, grams: Int }
data Parcel { waybill: Waybill, shipped_at: Moment }
data Charge { id: Int, parcel: Int, item: Item }
data Invoice { who: Who, refuse_by: Moment }

data Line {
  charge: Charge,
  who: Who,
  amount: Money,
  grams: Int,
  invoice: Int? = none,
  verdict: Text? = none,
  is_withdrawn: Bool = false,
}

type Change = duty(Money) | weight(Int) | void | restore

// `invoice` is the one that it withdrew its line from, if any.
data Correction { charge: Charge, change: Change, line: Int, invoice: Int? }

data Model {
  contracts: List<Contract> = [],
  grants: List<Grant> = [],
  parcels: List<Parcel> = [],
  charges: List<Charge> = [],
  lines: List<Line> = [],
  invoices: List<Invoice> = [],
  corrections: List<Correction> = [],
}

table kind_of(item: Item) -> Kind {
  :transport   => :transport
  :duty(_)     => :duty
  :handling(_) => :handling
}

fn Line.is_credited(self) -> Bool { @verdict == "upheld" }

fn Line.is_pending(self) -> Bool { @invoice is none and not @is_withdrawn }
fn Line.stands(self) -> Bool { not @is_credited() and not @is_withdrawn }

fn Model.changes(self, charge: Charge) -> List<Change> {
  @corrections.filter(made => made.charge == charge).map(made => made.change)
}

fn Model.is_void(self, charge: Charge) -> Bool { @changes(charge).last() is some(:void) }

fn Model.latest_grams(self, charge: Charge) -> Int {
  var grams = @parcels[charge.parcel].waybill.grams
  for change in @changes(charge) {
    if change is :weight(corrected) { grams = corrected }
  }

  grams
}

fn Model.latest_item(self, charge: Charge) -> Item {
  var item = charge.item
  for change in @changes(charge) {
    if change is :duty(paid) { item = :duty(paid) }
  }

  item
}

fn Model.amount(self, charge: Charge, who: Who) -> Money {
  parcel = @parcels[charge.parcel]
  started = @contracts.filter(terms => terms.who == who and terms.starts_at <= parcel.shipped_at)
  base = started.sorted_by(terms => terms.starts_at).last()?.base else who.opening_base
  match @latest_item(charge) {
    :transport => Money.units(100 * (base + (@latest_grams(charge) + 999) / 1000))
    :duty(paid) => paid
    :handling(:dry_ice) => Money.units(10 * base)
    :handling(:dangerous_goods) => 40.00
    :handling(:oversize) => 30.00
    :handling(:saturday_delivery) => 16.00
  }
}

fn Model.has_authorized(self, charge: Charge, who: Who) -> Bool {
  Parcel { waybill, shipped_at } = @parcels[charge.parcel]
  @grants.any(grant => {
    has_ended = grant.until is some(until) and until <= shipped_at
    grant.who == who
      and grant.kind == kind_of(charge.item)
      and (grant.sender is none or grant.sender == waybill.sender)
      and grant.from <= shipped_at
      and not has_ended
  })
}

fn Model.lines_of(self, charge: Charge) -> List<Line> {
  @lines.filter(line => line.charge == charge)
}

// Only upheld refusals move a charge on.
fn Model.payer(self, charge: Charge) -> Who {
  waybill = @parcels[charge.parcel].waybill
  var order: List<Who> = match charge.item {
    :transport => [waybill.transport]
    :duty(_) => [waybill.duty]
    :handling(_) => [waybill.handling]
  }

  if waybill.receiver is some(who) and (charge.item is :duty(_) or @has_authorized(charge, who)) {
    order.push_unique(who)
  }

  order.push_unique(waybill.sender)
  order[@lines_of(charge).count(line => line.is_credited())]
}

fn Model.bill_payer(edit self, charge: Charge) {
  who = @payer(charge)
  @lines.push(Line { charge, who, amount: @amount(charge, who), grams: @latest_grams(charge) })
}

fn Model.role(self, line: Line) -> Text {
  waybill = @parcels[line.charge.parcel].waybill
  if line.who == waybill.sender { return "sender" }
  if waybill.receiver == line.who { "receiver" } else { "third_party" }
}

fn Model.verdict(self, line: Line, invoice: Int, now: Moment) -> Text {
  if @role(line) == "sender" { return "last_resort" }
  if @has_authorized(line.charge, line.who) { return "authorized" }
  if now <= @invoices[invoice].refuse_by { "upheld" } else { "too_late" }
}

fn Model.is_seeking_payer(self, charge: Charge, now: Moment) -> Bool {
  if @is_void(charge) { return false }
  lines = @lines_of(charge)
  live = lines[lines.size - 1]
  invoice = live.invoice else return true
  lines.any(line => line.is_credited()) and @verdict(live, invoice, now) == "upheld"
}

fn Model.history(self, charge: Charge) -> List<Text> {
  @lines_of(charge).map(line => {
    status = if line.is_credited() {
      "credited"
    } else if line.is_withdrawn {
      "withdrawn"
    } else if line.invoice is none {
      "pending"
    } else {
      "invoiced"
    }

    "{line.who.id} {@role(line)} {line.amount} {status}"
  })
}

// ## Taking a step in both

// Returns a time that the service chose, which has to be during the call.
fn chosen_time(reply: Reply, field: Str, began: Moment) -> Moment {
  time = time_at(reply, field)
  expect began <= time <= Clock.now()
  time
}

fn Model.change_rates(edit self, who: Who, customer: Customer, base: Int, starts_at: Moment?) {
  began = Clock.now()
  reply = scene.change_rates(customer, base, starts_at)
  expect reply.status() == 201
  @contracts.push(Contract {
    who,
    base,
    starts_at: starts_at else chosen_time(reply, "starts_at", began),
  })
}

fn Model.authorize(edit self, who: Who, customer: Customer, kind: Kind, sender: Who?) {
  _ = scene.authorize(customer, kind, sender?.id)
  @grants.push(Grant { who, kind, sender, from: Clock.now() })
}

fn Model.revoke(edit self, customers: [Customer], at: Int) {
  Grant { who, kind, sender, until, .. } = @grants[at]
  expect customers[Int(who)].holder.delete("/authorizations/{at + 1}").status() == 204
  if until is not none { return }
  for edit grant in @grants {
    if (grant.who, grant.kind, grant.sender) == (who, kind, sender) {
      grant.until = grant.until else Clock.now()
    }
  }
}

fn Model.ship(edit self, waybill: Waybill, shipped_at: Moment) {
  bill_to = json.object()
    .put("transport", waybill.transport.id)
    .put("duty", waybill.duty.id)
    .put("handling", waybill.handling.id)
  body = json.object()
    .put("tracking_number", "T{@parcels.size}")
    .put("sender_id", waybill.sender.id)
    .put("receiver_id", waybill.receiver?.id)
    .object("bill_to", bill_to)
    .put("weight_grams", waybill.grams)
    .put("shipped_at", shipped_at)
  expect staff().post("/shipments", body.finish()).status() == 201
  @parcels.push(Parcel { waybill, shipped_at })
}

fn Model.charge(edit self, parcel: Int, item: Item) {
  reply = scene.post_charge(parcel + 1, match item {
    :transport => "{scene.transport}"
    :duty(paid) =>
      scene.duty.replace("17.43", paid.text()).replace("E1", paid.text().replace(".", "E"))
    :handling(service) => scene.dry_ice.replace("dry_ice", service.name)
  })

  if @charges.any(earlier => earlier.parcel == parcel and earlier.item == item) {
    expect reply.text_at("code") == "duplicate_charge"
    return
  }

  charge = Charge { id: reply.int_at("id"), parcel, item }
  @charges.push(charge)
  @bill_payer(charge)
  expect scene.history(charge.id) == @history(charge)
}

fn Model.issue(edit self, who: Who, customer: Customer) {
  began = Clock.now()
  reply = scene.issue(customer)
  pending = @lines.filter(line => line.who == who and line.is_pending())
  if pending.is_empty() {
    expect reply.text_at("code") == "nothing_to_invoice"
    return
  }

  expect reply.json_at("total") == pending.sum(line => line.amount).text()
  invoice = @invoices.size
  for edit line in @lines {
    if line.who == who and line.is_pending() { line.invoice = invoice }
  }

  @invoices.push(Invoice {
    who,
    refuse_by: chosen_time(reply, "issued_at", began) + day * who.refusal_days,
  })
}

fn Model.refuse(edit self, customer: Customer, at: Int) {
  (line, began) = (@lines[at], Clock.now())
  reply = refuse_line(customer.holder, at + 1)
  if line.who.id != customer.id or line.invoice is none {
    expect reply.status() == 404
  } else if line.is_withdrawn {
    expect reply.text_at("code") == "withdrawn"
  } else if line.invoice is some(invoice) and line.verdict is none {
    verdict = @verdict(line, invoice, chosen_time(reply, "refused_at", began))
    expect reply.text_at("verdict") == verdict
    @lines[at].verdict = verdict
    if verdict == "upheld" { @bill_payer(line.charge) }
  } else {
    expect reply.text_at("code") == "already_refused"
  }

  expect scene.history(line.charge.id) == @history(line.charge)
}

fn Model.correct(edit self, charge: Charge, change: Change) {
  (reply, suits, is_unchanged) = match change {
    :duty(paid) => (
      scene.correct_duty(charge.id, paid),
      charge.item is :duty(_),
      @latest_item(charge) == :duty(paid),
    )
    :weight(grams) =>
      (scene.reweigh(charge.id, grams), charge.item is :transport, @latest_grams(charge) == grams)
    :void => (scene.void(charge.id), true, false)
    :restore => return @restore(charge)
  }

  if not suits {
    expect reply.status() == 400
  } else if @is_void(charge) {
    expect reply.text_at("code") == "void"
  } else if is_unchanged {
    expect reply.text_at("code") == "unchanged"
  } else {
    expect reply.status() == 201
    at = @lines.find_last_where(line => line.charge == charge) else panic("each charge has a line")
    line = @lines[at]
    @corrections.push(Correction { charge, change, line: at, invoice: none })
    if change is not :weight(_) or @amount(charge, line.who) != line.amount {
      @lines[at].is_withdrawn = true
      @corrections[@corrections.size - 1].invoice = line.invoice
      if change is not :void { @bill_payer(charge) }
    }
  }

  expect scene.history(charge.id) == @history(charge)
}

fn Model.restore(edit self, charge: Charge) {
  reply = scene.restore(charge.id)
  if @is_void(charge) {
    expect reply.status() == 201
    @corrections.push(Correction { charge, change: :restore, line: @lines.size, invoice: none })
    @bill_payer(charge)
  } else {
    expect reply.text_at("code") == "not_void"
  }

  expect scene.history(charge.id) == @history(charge)
}

// Skips to this long after the next deadline for refusing a line.
fn Model.skip_to_deadline(self, offset: Duration) {
  now = Clock.now()
  times = @invoices.map(invoice => invoice.refuse_by + offset).filter(time => time > now)
  if times.min() is some(time) { scene.skip(time - now) }
}

data ShownTrail is Json { void: Bool, duty_paid: Money?, weight_grams: Int? }
data ShownDescription { weight_grams: Int }
data ShownLine is Json { id: Int, replaces: Int?, description: ShownDescription }

data ShownCorrection is Json {
  charge_id: Int,
  void: Bool,
  restored: Bool,
  duty_paid: Money?,
  weight_grams: Int?,
  line_id: Int,
  account_id: Int,
  credit: Money,
  invoice_id: Int?,
}

fn Model.shown_trail(self, charge: Charge) -> ShownTrail {
  ShownTrail {
    void: @is_void(charge),
    duty_paid: if @latest_item(charge) is :duty(paid) { some(paid) } else { none },
    weight_grams: if charge.item is :transport { some(@latest_grams(charge)) } else { none },
  }
}

fn Model.shown_line(self, at: Int) -> ShownLine {
  line = @lines[at]
  replaced = @lines[..at].find_last_where(earlier => {
    earlier.charge == line.charge and earlier.who == line.who and earlier.invoice is not none
  })

  description = ShownDescription { weight_grams: line.grams }
  ShownLine { id: at + 1, replaces: replaced.map(position => position + 1), description }
}

fn Model.shown_correction(self, made: Correction) -> ShownCorrection {
  line = @lines[made.line]
  ShownCorrection {
    charge_id: made.charge.id,
    void: made.change is :void,
    restored: made.change is :restore,
    duty_paid: if made.change is :duty(paid) { some(paid) } else { none },
    weight_grams: if made.change is :weight(grams) { some(grams) } else { none },
    line_id: made.line + 1,
    account_id: line.who.id,
    credit: if made.invoice is none { 0 } else { line.amount },
    invoice_id: made.invoice.map(at => at + 1),
  }
}

fn Model.compare_corrections(self, customers: [Customer]) {
  all = @corrections.map(made => @shown_correction(made))
  expect json.decode<List<ShownCorrection>>(staff().get("/corrections").json_at("items")) == all
  for customer in customers {
    listed = customer.holder.get("/corrections").json_at("items")
    expect json.decode<List<ShownCorrection>>(listed)
      == all.filter(made => made.account_id == customer.id and made.invoice_id is not none)
  }
}

// Once all that's pending is invoiced, each account owes the price of the charges that it's the
// payer of, and nothing else. This doesn't look at the amounts of the model's lines.
fn Model.settle(self, customers: [Customer]) {
  for who in Who.all {
    _ = scene.issue(customers[Int(who)])
    own = @charges.filter(charge => not @is_void(charge) and @payer(charge) == who)
    expect scene.balance(customers[Int(who)]) == own.sum(charge => @amount(charge, who))
  }
}

fn Model.compare_books(self, customers: [Customer]) {
  for charge in @charges {
    expect scene.history(charge.id) == @history(charge)
    trail = staff().get("/charges/{charge.id}")
    expect json.decode<ShownTrail>(trail.body) == @shown_trail(charge)
    expect List.filled_by(
      trail.int_at("refusals.size"),
      at => trail.text_at("refusals.{at}.verdict"),
    ) == @lines_of(charge).filter_map(line => line.verdict)
  }

  for at, invoice in @invoices {
    shown = customers[Int(invoice.who)].holder.get("/invoices/{at + 1}")
    lines = @lines.filter(line => line.invoice == at)
    owed = lines.filter(line => line.stands())
    expect shown.json_at("total") == lines.sum(line => line.amount).text()
    expect shown.json_at("balance") == owed.sum(line => line.amount).text()
    expect time_at(shown, "refuse_by") == invoice.refuse_by

    listed = customers[Int(invoice.who)].holder.get("/invoices/{at + 1}/lines").json_at("items")
    positions = List.filled_by(@lines.size, line => line).filter(line => @lines[line].invoice == at)
    expect json.decode<List<ShownLine>>(listed) == positions.map(line => @shown_line(line))
  }
}

// ## Choosing the steps
// They're weighted, since few lists of evenly drawn steps get a charge as far as its third payer.

table Step         | weight: Int {
  change_rates     | 3
  authorize        | 3
  revoke           | 2
  ship             | 3
  charge           | 7
  issue            | 6
  refuse_open_line | 7
  refuse_any_line  | 1
  correct          | 7
  void             | 3
  restore          | 3
  change_anyhow    | 2
  skip_day         | 1
  skip_to_deadline | 2
}

fn any_customer() -> Who { sim.one_of(Who.all) }
fn any_customer_or_none() -> Who? { Who.all.get(Sim.below(5)) }

fn any_grams() -> Int { sim.one_of([1, 1000, 1001, 5_000_000]) }
fn any_duty() -> Money { Money.units(sim.one_of([1, 1743, 10_000_000_000])) }

fn any_waybill() -> Waybill {
  Waybill {
    sender: any_customer(),
    receiver: any_customer_or_none(),
    transport: any_customer(),
    duty: any_customer(),
    handling: any_customer(),
    grams: any_grams(),
  }
}

fn any_item() -> Item {
  match sim.one_of(Kind.all) {
    :transport => :transport
    :duty => :duty(any_duty())
    :handling => :handling(sim.one_of(Service.all))
  }
}

fn Model.take_step(edit self, customers: [Customer], step: Step) {
  who = any_customer()
  customer = customers[Int(who)]

  // Contracts and parcels that are dated from this often tie.
  midnight = Clock.now().round_down(day)
  match step {
    :change_rates => {
      starts_at = sim.one_of([none, some(midnight + day), some(midnight + day * 2)])
      @change_rates(who, customer, Sim.below(100), starts_at)
    }
    :authorize =>
      @authorize(who, customer, sim.one_of(Kind.all), sim.one_of([none, some(any_customer())]))
    :revoke => if not @grants.is_empty() { @revoke(customers, Sim.below(@grants.size)) }
    :ship => @ship(any_waybill(), sim.one_of([Clock.now(), Clock.now(), midnight, midnight - day]))
    :charge => if not @parcels.is_empty() { @charge(Sim.below(@parcels.size), any_item()) }
    :issue => @issue(who, customer)
    :refuse_open_line => {
      open = List
        .filled_by(@lines.size, at => at)
        .filter(at => @lines[at].invoice is not none and @lines[at].verdict is none)
      if open.is_empty() { return }
      chosen = sim.one_of(open)
      @refuse(customers[Int(@lines[chosen].who)], chosen)
    }
    :refuse_any_line => if not @lines.is_empty() { @refuse(customer, Sim.below(@lines.size)) }
    :correct => {
      open = @charges.filter(charge => charge.item is not :handling(_) and not @is_void(charge))
      if open.is_empty() { return }
      charge = sim.one_of(open)
      @correct(
        charge,
        if charge.item is :transport { :weight(any_grams()) } else { :duty(any_duty()) },
      )
    }
    // Drawing a line favors the charges that have been rebilled, corrected or restored.
    :void => if not @lines.is_empty() { @correct(sim.one_of(@lines).charge, :void) }
    :restore => {
      voided = @charges.filter(charge => @is_void(charge))
      if not voided.is_empty() { @restore(sim.one_of(voided)) }
    }
    :change_anyhow => if not @charges.is_empty() {
      changes: List<Change> = [:void, :restore, :weight(any_grams()), :duty(any_duty())]
      @correct(sim.one_of(@charges), sim.one_of(changes))
    }
    :skip_day => scene.skip(day)
    :skip_to_deadline => @skip_to_deadline(sim.one_of([-1m, 1m]))
  }
}

test "the service agrees with the model, whatever is done in whatever order" (_seed: sim.Seed) {
  set_time_limit(5m)
  with_server(() => {
    customers = Who.all.map(who => open_account(who.name, who.opening_base, who.refusal_days))
    steps = Step.all.flat_map(step => List.filled(step.weight, step))
    var model = Model {}
    for _ in 0..170 {
      model.take_step(customers, sim.one_of(steps))
      seeking = model.charges.filter(charge => model.is_seeking_payer(charge, Clock.now()))
      expect scene.seeking_payer() == seeking.map(charge => charge.id)
    }

    model.compare_books(customers)
    model.compare_corrections(customers)
    model.settle(customers)
  })
}
