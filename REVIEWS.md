# Reviews

## 2027-01-08, of b7a15ce
**No bug was found.**

### What was tried
All of it was over HTTP, against the built program and Postgres 15. Bulk rows and old invoices were added by SQL.
- README.md's example. Odd amounts, times, names, reasons, fields, filters and cursors. The edges of a
  kilogram, and a refusal just before and just after its deadline.
- A stranger and another customer on invoices, lines, lists and staff routes, and a revoked clerk. Writes
  repeated under one idempotency key, including one whose trail had 400 of the longest reasons.
- 8,400 invoices, refusals, corrections, voids and restores, sent 16 at a time to two copies, on 180 charges.
  Every balance, and the list of charges seeking a payer, matched a separate calculation. None got a 5xx.
- Refusing all 10,000 lines of an invoice, up to 64 at a time, while the next payer was being invoiced.
  Killing a copy during 1,000 refusals, and sending them all again. The money added up exactly.
- Billing and reading with over 300,000 lines, before and after `analyze`. No list's page took over 0.25 s.

### For the owner to decide
Each of these was seen, and could hurt a user. The first eight follow from README.md or NOTES.md.
1. **A mistyped rate can't be put right.** An account was opened with a base of 1200 for 12, and invoiced
   1206.00 for its own parcel. A backdated contract got 400, and a refusal `last_resort`. After a new contract,
   a void and a restore billed 1206.00 again. Staff can only overcharge, or give the freight away.
2. **Nor can a mistyped sender.** The wrong account's refusal gets `last_resort`. Staff can void the charge,
   but recording the parcel again for its real sender gets 409 `duplicate_shipment`.
3. **Mending a customs entry forgets an upheld refusal.** Cobalt's refusal of duty under E1 was upheld. Staff
   voided it and recorded it under E2, the only way to change an entry, and it went to Cobalt again.
   Restoring E1 then left 17.43 pending twice, once for Acme and once for Cobalt.
4. **A dismissed clerk can still act for a customer.** After the clerk was revoked, the token of a holder that
   it had added authorized all transport in Cobalt's name. Cobalt's own refusal then got `authorized`.
5. **A correction reopens a missed deadline, for the whole charge.** Cobalt's refusal of 17.43 was `too_late`.
   Staff corrected it to 17.42, Cobalt refused the new line, and all of it went to the sender.
6. **A parcel shipped after `revoked_at` can still count as authorized.** With the revocation held up by a row
   lock, a parcel was shipped and charged 0.3 s after that time. Its refusal got `authorized`.
7. **Revoking a grant for any sender leaves those for a named one.** A later parcel from that sender was still
   `authorized`, and the 204 gave no hint of it.
8. **A void's reason reaches the payer as typed.** Cobalt read "Acme pays 26.00". Only README.md warns staff.
9. **Many full invoices at once run out of time.** Of 16 accounts with 10,000 lines each, invoiced together on
   four cores, 12 got 503 after 30 s. Nothing was half saved, and one at a time each took about 2 s. Eight
   together all succeeded, in 26 s, and so did 120 invoices of 200 lines, sent 16 at a time.

NOTES.md's open question stands. A charge that Cobalt had refused was voided and restored, and went back to
Acme. That follows SPEC.md, and not the ticket's words.
