# Refused Freight Charges

This is the billing service of an air parcel carrier. A parcel's transport, duty and special handling can
each be billed to its sender, its receiver or a third party. When an account's holder refuses a line that it
never authorized, the service credits that invoice and bills the next responsible party at its own rates.
Staff can see every charge that's still looking for a payer, and can correct, void or restore a charge.

It's an HTTP API, written in Stet, that keeps its data in Postgres. NOTES.md has the rules that must always
hold, and what was decided where SPEC.md is silent.

## Try it
You need Stet, Postgres 14 or later, and curl. This starts the service at http://127.0.0.1:8080, on a
development database that it creates:

    ADMIN_TOKEN=just-for-this-example stet run

In the example, Acme ships a parcel on Cobalt's account without asking, and Cobalt refuses to pay. Run it in
a second terminal once the service is listening. It takes the ids to start at 1, so it needs a new database.

    admin=just-for-this-example
    call() { curl -s -w '\n' "127.0.0.1:8080$2" -H "Authorization: Bearer $1" "${@:3}"; }
    post() { call "$1" "$2" -H 'Content-Type: application/json' -d "$3"; }

    fees='"transport_per_kg":2,"dangerous_goods":40,"dry_ice":5,"oversize":30,"saturday_delivery":16'
    post $admin /accounts '{"name":"Acme","rates":{"transport_base":20,'$fees'}}'
    post $admin /accounts '{"name":"Cobalt","rates":{"transport_base":12,'$fees'}}'
    cobalt=$(post $admin /accounts/2/holders '{"name":"Cy"}' | sed 's/.*"token":"\([^"]*\)".*/\1/')

    post $admin /shipments '{"tracking_number":"AW1","sender_id":1,"weight_grams":2500,"bill_to":{"transport":2}}'
    post $admin /shipments/1/charges '{"kind":"transport"}'
    post $admin /accounts/2/invoices '{}'
    post $cobalt /lines/1/refusal '{"reason":"Not our parcel"}'
    call $cobalt /invoices/1
    call $admin /charges/seeking-payer

It prints eight replies, one to a line. The first four are the two accounts, the parcel and its charge. Then:
- Cobalt's invoice has `"total":18.00`, which is its base of 12.00 and 2.00 for each of three kilograms begun.
- The refusal has `"verdict":"upheld"` and `"credit":18.00`.
- The same invoice now has `"credited":18.00` and `"balance":0.00`.
- The staff's list has the charge with two `lines`. Cobalt's is `credited`, and Acme's is `pending` with
  `"amount":26.00`, which is the price under Acme's own contract. That waits for Acme's next invoice.

## The API
Callers are the carrier's *staff*, or *holders* who act for one account. A charge has a *line* for each
account that it has been billed to, which is `pending`, then `invoiced`, and `credited` if its refusal
is upheld, or `withdrawn` by a correction or a void. Transport costs the contract's base plus its rate
for each kilogram begun, and handling a flat fee for the service. Fields marked `?` are optional.

Each request sends its caller's token as `Authorization: Bearer TOKEN`. The first member of staff is the
admin, whose token is the setting `ADMIN_TOKEN`.

A charge goes first to the account that the waybill names for its kind, then to the receiver, and last to
the sender. The receiver only gets that turn for duty, or for a charge that it authorized. A refusal is
`upheld` unless the line is the sender's (`last_resort`), the account had `authorized` it, or it's `too_late`.

| For staff | |
|-|-|
| `POST /accounts` | `name`, `rates` as in the example, `refusal_days?` |
| `POST /accounts/:id/contracts` | New `rates`, from `starts_at?` or now |
| `POST /staff`, `POST /accounts/:id/holders` | `name`. Replies with the user's `token` |
| `GET /users` | Each has `revoked`, and the id of the staff user that it was `added_by`. That's left out for the admin, and for users from before it was recorded. Filter by `added_by` |
| `DELETE /users/:id/token` | Shuts that user out |
| `POST /shipments` | `tracking_number`, `sender_id`, `receiver_id?`, `weight_grams`, `shipped_at?`, and `bill_to?` with an account for any of `transport`, `duty` and `handling`. The rest go to the sender |
| `GET /shipments` | Filter by `tracking_number` |
| `POST /shipments/:id/charges` | `kind`. `duty` takes `duty_paid` and `customs_entry`. `handling` takes a `service`: `dangerous_goods`, `dry_ice`, `oversize` or `saturday_delivery` |
| `POST /accounts/:id/invoices` | Invoices the account's pending lines. The body is empty or `{}`. Any other, or a query parameter, gets 400 and invoices nothing |
| `POST /charges/:id/corrections` | `reason`, and `duty_paid` for duty or `weight_grams` for transport. Replies with the trail. The figure that the charge already has gets 409 `unchanged` |
| `POST /charges/:id/void` | `reason`. Cancels a charge of any kind, and replies with the trail. Correcting or voiding it then gets 409 `void`, and it can't be recorded again |
| `POST /charges/:id/restore` | `reason`. Bills a void charge again, and replies with the trail. Any other gets 409 `not_void` |
| `GET /charges/:id`, `GET /shipments/:id/charges` | Each charge's trail: its latest `duty_paid` or `weight_grams`, whether it's `void`, and its `lines`, `refusals` and `corrections` |
| `GET /charges/seeking-payer` | The same, for those still looking for a payer. Filter by `account_id` or `rebilled` |

| For holders | |
|-|-|
| `POST /authorizations` | Agrees to pay a `kind` of charge on parcels from `sender_id`, which is null for any sender |
| `DELETE /authorizations/:id` | Ends that, and the account's others with the same `kind` and `sender_id`, for parcels shipped from now on. If it has already ended, nothing changes |
| `POST /lines/:id/refusal` | `reason`. The reply is 201, with a `verdict` of `upheld`, `authorized`, `too_late` or `last_resort`. A withdrawn line gets 409 `withdrawn` |

| For both | A holder sees only its own |
|-|-|
| `GET /accounts` | |
| `GET /contracts`, `/authorizations`, `/invoices`, `/refusals` | Filter by `account_id` |
| `GET /corrections` | Filter by `account_id`. A holder sees only those that withdrew a line from its invoices |
| `GET /invoices/:id`, `GET /invoices/:id/lines` | An invoice has its `total`, what's been `credited`, the `balance` and `refuse_by` |

A parcel has to be recorded within 180 days (of 24 hours) of being shipped. An older `shipped_at` gets
400 with the code `too_old`. Once it's recorded, it can be charged, invoiced, refused, rebilled, corrected,
voided and restored at any age.

A list has up to 100 `items`, or fewer with `limit`, and a `next` to pass as `after`. An empty `after` asks for
the first page. A parameter that isn't one of those or of the list's own filters gets 400, with its name in
`field`, and so does an empty filter.

Send an `idempotency-key` header to make a write safe to retry. Times are RFC 3339.

`GET /healthz` needs no token. It gives 200 `ok`, or 503 within 5 s of losing the database and until that's back.

### When a refusal is in time
Its `refused_at` is when the service received it, and its verdict follows from that. Time that it then
spends waiting, for the database or for other work, doesn't count against the holder. But one that's still
arriving at the deadline may get either verdict. And one that fails and is sent again is dated afresh. It
fails if it waits for 30 s, or if the service has no room for it.

### When a revocation takes effect
Its `revoked_at` lies between the sending of the revocation and its answer. The grant covers the parcels that
were shipped before then, and no others. If a parcel is shipped while the revocation is being saved, either
may come first, and the recorded times say which did.

### Correcting, voiding and restoring
**Staff: the payer reads your `reason`** if the correction or void withdraws a line from its invoice.
Write it for that customer, and don't name another or its prices.

Either withdraws the charge's present line. A pending one never reaches an invoice. An invoiced one is
added in full to its invoice's `credited`, whatever the deadline or the payer, and the `total` stays.
A correction then adds a pending line for the same account, at the new figure, which can be refused like
any other. A new weight that leaves this payer's price the same is recorded, and counts for any rebill,
but withdraws and adds nothing.

A restore adds a pending line at the latest figure, and the charge is then like any other. The line is for
the account that the waybill names, **unless that account's refusal was upheld.** Then it's for the payer
that the charge had when it was voided. The withdrawn line and its credit stay. No holder is shown a restore.

Voids and restores are listed as corrections. Each has `id`, `charge_id`, `reason`, `void`, `restored`, its
figure if any, `corrected_at`, `corrected_by`, the `line_id` and `account_id` of the line that was present
or that a restore added, and the `credit` that it took off an invoice. It has `invoice_id` only if it
withdrew an invoiced line. If a line's account was invoiced for that charge before, its `replaces` is the
id of the latest such line. An invoice's transport line shows the weight that it was priced by, and the
waybill keeps the declared one.

## Limits that staff should know
- **A mistyped sender, payer or number of days to refuse can't be put right,** and nor can a rate for parcels
  that have already been shipped. Check them before you send them.
- **Duty under another customs entry, or on another parcel, is a separate charge,** with its own refusals. So one
  entry can be billed on two parcels, and duty that's recorded again can go to an account that refused it before.
- **Many full invoices at once may get 503.** They're safe to send again.
- **A copy of the service that has no room for a request answers 503 at once,** and doesn't queue it. It has
  room for about a third as many requests as it may open files (`ulimit -Hn`).
- **If two refusals of a line are both waiting, the first to be saved counts,** even if it's the later one.
- **Routes other than lists and invoicing ignore an unknown query parameter,** so `?dry_run=true` doesn't
  stop a void.
- **Paging may miss a row that's saved after the first page is read.**

## Running it for real
`stet release` builds the program. It takes its database from `DATABASE_URL`, its address from `HOST` and
`PORT`, and the names that it answers to from `HOSTS`. Give it an `ADMIN_TOKEN` of at least 16 bytes that
nobody could guess, such as one from `openssl rand -hex 16`.

Several copies can share a database, but no other program should write to it. Keep their clocks in step, since
one copy's times are compared with another's. Each has a pool of 16 connections, and needs up to four more for
its health checks.

The program upgrades its database as it starts. Stop any copies from before restores were added, since they'd
misread a restored charge, or leave credits off invoices. Such a build won't start again on the upgraded database.

## What's proved, checked and tested
`stet prove` runs the proofs, and `stet test --scripts` runs the tests.

### What's proved
- **The right party pays.** It's the account that the waybill names, then a responsible receiver, then the
  sender. Anyone whose refusal was upheld is passed over. The line's role is the payer's part in the parcel.
- **The price is right.** Duty is exactly what was paid, transport is the base plus each kilogram begun, and
  handling is its service's fee. The rates are the payer's, and a refuser's make no difference.
- **Those two decisions use the right charge.** They're given the waybill's parties, the charge's kind and
  service, and the duty or weight as last corrected. A void or a restore doesn't change that figure.
- **A refusal is upheld exactly when it should be.** The time noted for its arrival has to be no later than
  the deadline, and the line neither the sender's nor authorized. Any other verdict gives a true reason, and a
  withdrawn line gets none.
- **A charge moves on exactly when a refusal is upheld.** A sender is never released, so there's always a next
  payer.
- **A correction keeps the payer.** The new figure is priced for that account. If the price is the same, the
  line stays. If not, it's withdrawn, and one line is added at the new price.
- **A restore bills once.** It only goes ahead if the charge's last line is withdrawn, and adds one line for
  that line's account, priced at the latest figure.
- **A waybill's `shipped_at` is only accepted if it's in the last 180 days,** and no such time is refused as too
  old or not yet shipped.

The proofs can't see into SQL. They take it on trust that the right contracts, authorizations, lines, corrections
and deadlines are found and handed to those decisions, and that each decision is saved as it was made. Nor do they
cover credits or voids. Postgres checks the outcome of all that.

### What Postgres checks
These rules are in src/database/, and hold whichever program writes.
- A charge has exactly one pending or invoiced line, or none if it's void. That's on at most one invoice,
  and an account never has two lines for a charge, apart from withdrawn ones. A duty charge's newest line
  equals the latest duty paid, and an invoice adds up and has only its own account's lines.
- A new line is for the next responsible party, or after a withdrawal for the same one, in the role that
  the waybill gives it. It has that account's contract and authorization as of the ship time, exactly that
  contract's price at the latest figure, and the right weight and `replaces`.
- A grant can't be ended at or before the ship time of a parcel that has a line under it.
- A new invoice has its account's deadline.
- A new refusal has its line's account, charge and invoice, and the verdict that the waybill, the line's
  authorization and the deadline give. A line is `credited`, in full, exactly when its refusal was upheld,
  so a sender's never is.
- A line is `withdrawn` by just one correction, which credits all of it if it was invoiced, and nothing if
  not. A correction is by staff, is of its charge's present line, and has the figure for its kind of charge.
  It only leaves that line standing if the price is the same.
- A charge is never restored more often than it's been voided. A restore names the charge's live line, and
  has no figure, credit or invoice.
- A refusal or an authorization names a holder of its own account, and an account has one opening contract.
- No waybill, charge, contract, invoice, refusal or correction is ever changed or deleted. A line can only
  be invoiced, and credited or withdrawn but never both, and an authorization can only be ended, once.

Postgres otherwise takes the times in a new row or a revocation on trust, so only the service stops backdating.
It also takes a rate, a weight or a change to an account's days to refuse as given.
The checks on a *new* row weren't run on those saved before the check was added, so an older line that was saved
as authorized stays so.

### What's only tested
The rest is only tested. That includes that valid requests are accepted, the times that are recorded, the
replies and balances, the staff's list, the limits on input, the health check, and who may see and do what.

Most tests run the real service beside Postgres, on a simulated clock and network. They compare it with two plain
models, race its callers, crash it in the middle of writes, call every route as another customer, and try to break
the database's rules behind its back. The scripts in test/ run the built program as two copies, under a crowd of
requests, and with the largest input.
