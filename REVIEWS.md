# Reviews

## 2027-01-08, of b7a15ce
**No bug was found.**

### What was tried
All of it was over HTTP, against the built program and Postgres 15. Bulk rows and old invoices were added by SQL.
- README.md's example. Odd amounts, times, names, reasons, fields, filters and cursors. The edges of a
  kilogram, and a refusal just before and just after its deadline.
- A stranger and another customer on invoices, lines, lists and staff routes, and a revoked clerk. Writes
  repeated under one idempotency key, including one whose trail had 400 of the longest reasons.
- 8,400 invoices, refusals, corrections, voids and restores, sent 16 at a time to two copies, on 180 charges.
  Every balance, and the list of charges seeking a payer, matched a separate calculation. None got a 5xx.
- Refusing all 10,000 lines of an invoice, up to 64 at a time, while the next payer was being invoiced.
  Killing a copy during 1,000 refusals, and sending them all again. The money added up exactly.
- Billing and reading with over 300,000 lines, before and after `analyze`. No list's page took over 0.25 s.

### For the owner to decide
Each of these was seen, and could hurt a user. The first eight follow from README.md or NOTES.md.
1. **A mistyped rate can't be put right.** An account was opened with a base of 1200 for 12, and invoiced
   1206.00 for its own parcel. A backdated contract got 400, and a refusal `last_resort`. After a new contract,
   a void and a restore billed 1206.00 again. Staff can only overcharge, or give the freight away.
2. **Nor can a mistyped sender.** The wrong account's refusal gets `last_resort`. Staff can void the charge,
   but recording the parcel again for its real sender gets 409 `duplicate_shipment`.
3. **Mending a customs entry forgets an upheld refusal.** Cobalt's refusal of duty under E1 was upheld. Staff
   voided it and recorded it under E2, the only way to change an entry, and it went to Cobalt again.
   Restoring E1 then left 17.43 pending twice, once for Acme and once for Cobalt.
4. **A dismissed clerk can still act for a customer.** After the clerk was revoked, the token of a holder that
   it had added authorized all transport in Cobalt's name. Cobalt's own refusal then got `authorized`.
5. **A correction reopens a missed deadline, for the whole charge.** Cobalt's refusal of 17.43 was `too_late`.
   Staff corrected it to 17.42, Cobalt refused the new line, and all of it went to the sender.
6. **A parcel shipped after `revoked_at` can still count as authorized.** With the revocation held up by a row
   lock, a parcel was shipped and charged 0.3 s after that time. Its refusal got `authorized`.
7. **Revoking a grant for any sender leaves those for a named one.** A later parcel from that sender was still
   `authorized`, and the 204 gave no hint of it.
8. **A void's reason reaches the payer as typed.** Cobalt read "Acme pays 26.00". Only README.md warns staff.
9. **Many full invoices at once run out of time.** Of 16 accounts with 10,000 lines each, invoiced together on
   four cores, 12 got 503 after 30 s. Nothing was half saved, and one at a time each took about 2 s. Eight
   together all succeeded, in 26 s, and so did 120 invoices of 200 lines, sent 16 at a time.

NOTES.md's open question stands. A charge that Cobalt had refused was voided and restored, and went back to
Acme. That follows SPEC.md, and not the ticket's words.

## 2027-01-08, of 289d709
This looked where the review above didn't. **One small bug was found.**

### The bug: a refusal that's sent in time gets `too_late` if the service is busy
- **Input.** Acme ships 2,500 g on the account of a third party that has authorized nothing, and that account is
  invoiced 18.00. Staff then invoice an unrelated account's 10,000 pending lines, while two callers keep recording
  charges for it. Meanwhile the third party refuses its line, 0.3 s before `refuse_by`. To hit the moment, use 100
  third parties, with invoices added by SQL so that their deadlines fall 0.2 s apart.
- **The right answer** is `upheld`, with 18.00 credited. NOTES.md's rule 6 promises that for a refusal made in time,
  and it counts even the deadline's very moment as in time. Another account's billing shouldn't change a verdict.
- **What it did.** Three of the 100 got 201 with `too_late` and a `credit` of 0.00, and still owed 18.00. Their
  `refused_at` was up to 0.8 s after they were sent. Refusing again gets 409 `already_refused`. Without the large
  invoice, all 100 were upheld. With eight large invoices at once, two that were sent a full second early were
  `too_late`. None that was sent 2 s early or more was, so this only hurts a holder who refuses at the last moment.

### What else was tried
All of it was over HTTP, against the built program and Postgres 15. Bulk rows were added by SQL.
- Upgrading from three real older builds (f098311, 1e1c62a and f71fed3), one with 200,000 lines, and two with three
  copies starting together. Older charges could be voided and restored, and no older build started again.
- `pg_dump` and `pg_restore` of the large one. The lists read the same, and billing went on.
- Cutting the database's connections at random during 3,200 writes, each retried under its idempotency key. They took
  320 duty charges through two refusals, a correction, a void and a restore. Only the sender owed, exactly the duty.
- Full invoices while charges poured in for that account, on the same copy and on another. The slowest took 8 s.
- One holder granting on 48 connections. The limit of ten like grants held, and other customers weren't slowed.
- Billing and reading with Postgres's statistics missing or stale in eight ways. Nothing took over 1 s.
- One idempotency key from several users, 16 twins at once, and a void that was retried after its restore.
- Repeated and misplaced JSON fields, numbers that overflow, leap seconds, a free line and the largest price.

### For the owner to decide
Each of these was seen. The numbers go on from those above.

10. **One customs entry can be billed on two parcels.** Duty of 1743.00 under E1 was recorded on both, with no
    warning, and Cobalt was invoiced 3486.00. NOTES.md allows that, which suits an entry that's split between parcels.
11. **A mistyped payer can be stuck with the bill.** A waybill named Delta, which had authorized transport for any
    sender. Its refusal got `authorized`, and a void and a restore billed it again. Staff can't move the charge.
12. **An account's days to refuse can't be changed.** One that's opened with 3 for 30 has no route to mend it.
13. **Paging can skip an invoice that's being issued.** A list that was read during a full invoice gave ids 1 to 4,
    6 and 7. Invoice 5 had been answered before the last page was asked for. An export would miss it without warning.
14. **Issuing an invoice ignores its body.** `{"line_ids":[…]}` with one of two lines got 201, and billed both for
    good, though other writes refuse an unknown field. A misspelt or empty `account_id` filter is ignored too, so
    staff get every account's invoices.
15. **`GET /healthz` says `ok` while the database is unreachable,** though a holder's request gets 503. A load
    balancer would keep sending callers to a copy that has lost its database.
