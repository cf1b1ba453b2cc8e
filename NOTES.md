# Notes

## Rules that must always hold
1. Nobody is charged twice: a charge is live on only one invoice at a time.
2. A charge never returns to a party whose refusal of it was upheld, even if it's voided and restored.
3. No charge is left without a payer, unless it's void: the sender pays when nobody else does.
4. Duty is billed at exactly the amount paid, as last corrected, whoever ends up with the bill.
5. I pay at my own contract's rates, and never at those of whoever refused before me.
6. If I refuse in time a line that I never authorized, on a parcel that I didn't send, my invoice is
   credited with all of it, once. If staff had withdrawn the line, that was its credit. No other refusal
   moves any money. If my refusal reaches the service by its deadline, it's never `too_late`, however
   busy the service is.
7. No other customer sees my invoices or rates, or refuses or authorizes anything in my name.
8. When I end an authorization, no like grant that I had made by then covers a parcel shipped afterwards.
   No line counts as authorized by a grant whose `revoked_at` is at or before its parcel's `shipped_at`.
9. Revoking never changes whether a parcel that was shipped before it is covered, and never touches
   another account's authorizations.
10. Staff can see who added each new user, and `revoked` is true exactly for those who've been shut out.
11. However corrections, refusals and invoices interleave, what stands billed for a charge, on invoices
    after credits or pending, is exactly its present payer's price at the latest figure, or nothing if
    it's void. No line is credited twice.
12. A correction never changes who pays, and neither it nor a void touches an earlier payer's line or credit.
13. I'm never shown a correction that was made to another customer's line.
14. However often a charge is voided and restored, it stands billed exactly once, or not at all while it's void.
15. Restoring a charge never changes an invoice that has been issued, or takes back a credit.
16. A field that I send when invoicing, or a filter on a list, is never silently ignored.

## Other rules
- A charge goes first to the account that the waybill names for its kind, then to the receiver, then
  to the sender. The receiver is passed over unless the charge is duty, which falls on the importer,
  or its standing authorization covers the charge. A third party is never billed for a charge that
  the waybill doesn't name it for.
- The sender can refuse a line, and that goes in the trail, but it's never upheld.
- The service gives each refusal its verdict at once. Staff can't overrule it.
- The deadline for refusing is 30 days after the invoice is issued, unless the account was opened
  with another number. A rebilled, corrected or restored line gets the deadline of its new invoice, even
  if the old one was missed.
- The contract and the authorizations that count are those in force when the parcel was shipped,
  however much later it's billed, rebilled, corrected or restored.
- A charge is still looking for a payer if it's on no invoice, or has been rebilled to someone who
  could still refuse it. A void one never is. Withdrawing a line doesn't release its account, or make
  the charge `rebilled`. One that was `rebilled` before it was voided still is once it's restored.
- Grants are alike if they have the same account, kind and `sender_id`, whichever holder made them. One
  for any sender isn't like one for a named sender. Revoking ends all that are alike at one moment.
- Revoking a grant that has already ended gets 204 and changes nothing, even if a like one stands. So a
  like grant that an earlier release left standing still covers parcels until it's revoked itself.
- A contract can't be backdated. Of two that start at the same moment, the one added later counts.
  An account's opening contract also covers parcels that were shipped before it was opened.
- A line is priced once. A contract or grant that's still being saved at that moment doesn't count for
  it, but does for the line that a correction or a restore adds.
- A line that an earlier release saved as authorized stays so, whatever its grant's `revoked_at`.
- A waybill is never corrected. A new weight is the transport charge's alone, so the parcel's duty and
  handling lines show the declared one.
- A correction with the wrong figure for its charge gets 400 even if the charge is void, and `void` comes
  before `unchanged`. A figure that's null counts as left out.
- A parcel can't be recorded before it's shipped, or twice under one tracking number. Tracking
  numbers and customs entries are 1 to 40 capital letters and digits.
- A parcel has at most one transport charge, one charge for each handling service, and one duty
  charge for each customs entry. Void ones count.
- An account that's both the sender and the receiver counts as the sender.
- A refusal at the very moment of the deadline is in time. A second refusal of a line gets 409,
  whatever the first one's verdict. Its code is `withdrawn` if the line has been. Refusing one of a
  parcel's charges doesn't affect its others.
- A holder isn't told who else was billed for a charge, or at what price.
- An invoice takes the account's oldest 10,000 pending lines, and the rest wait for the next. An
  account with no pending lines gets no invoice.
- Amounts are in one currency, and one with more than two places is refused and not rounded. A rate
  is at most 100,000, duty 100,000,000, a weight 5,000 kg, a name 200 characters, a reason 2,000,
  and the time to refuse 3,650 days. An account can grant 10,000 authorizations a day, of which 10
  may have the same kind and sender.
- A new account's or user's name can't be all white space (Unicode's White_Space, which leaves out the
  zero-width characters), or have a character in U+0000 to U+001F or U+007F to U+009F. Any other is
  saved exactly as sent. Names that are already saved still list.
- A token is shown once. If it's lost, staff revoke it and add the user again. The admin's can only
  be changed in its setting.
- A revoked token is refused, even for a request that was still arriving. A write that the database had
  already begun may still be saved, but a clerk adds no user once its revocation has been answered.
- Revoking a clerk shuts out only that clerk. The users that it added keep working.
- A staff token can't act in a customer's name, but a clerk who adds a holder is shown its token.
- Ids count up across all accounts, so a holder can infer how busy the carrier is.
- No other program writes to the database, so Postgres takes some values on trust.
