# Notes

## Rules that must always hold
1. **A charge stands billed exactly once, or not at all while it's void.** However refusals, corrections,
   voids, restores and invoices interleave, it's live on only one invoice at a time, and no line is credited
   twice. What's pending for it, or invoiced and not credited, is its present payer's price at the latest
   figure. The sender pays when nobody else does.
2. **A charge never returns to a party whose refusal of it was upheld,** even if it's voided and restored.
3. **Each payer gets its own price.** Duty is exactly the amount paid, as last corrected, whoever ends up with
   the bill. Anything else is at the payer's own contract's rates, and never at those of whoever refused before.
4. **A fair refusal is credited in full, once.** That's one made in time, of a line that the account never
   authorized, on a parcel that it didn't send. If staff had withdrawn the line, that was its credit. No other
   refusal moves any money. One that reaches the service by its deadline is never `too_late`, however busy the
   service is.
5. **Putting a charge right leaves the rest of its history alone.** A correction never changes who pays, and
   neither it nor a void touches an earlier payer's line or credit. A restore never changes an invoice that
   has been issued, or takes back a credit.
6. **A revocation frees the parcels that are shipped afterward, and no others.** No like grant that the account
   had made by then covers them, and no line is saved as authorized by a grant whose `revoked_at` is at or before
   its parcel's `shipped_at`. It never touches another account's authorizations.
7. **Customers are kept apart.** None sees another's invoices or rates, or a correction to another's line, and
   none refuses or authorizes anything in another's name.
8. **Staff can see who added each new user,** and `revoked` is true exactly for those who've been shut out.
9. **A field that's sent when invoicing, or a filter on a list, is never silently ignored.**

## Other rules

### Parcels and charges
- A parcel can't be recorded before it's shipped, or twice under one tracking number. Tracking numbers and
  customs entries are 1 to 40 capital letters and digits.
- An account that's both the sender and the receiver counts as the sender.
- A parcel has at most one transport charge, one charge for each handling service, and one duty charge for
  each customs entry. Void ones count.
- A charge is still looking for a payer if it's on no invoice, or has been rebilled to someone who could still
  refuse it. A void one never is. Withdrawing a line doesn't release its account, or make the charge `rebilled`.
  One that was `rebilled` before it was voided still is once it's restored.
- A new weight is the transport charge's alone, so the parcel's duty and handling lines show the declared one.
- A correction with the wrong figure for its charge gets 400 even if the charge is void, and `void` comes
  before `unchanged`. A figure that's null counts as left out.

### Contracts and authorizations
- Those that count are the ones in force when the parcel was shipped, however much later it's billed, rebilled,
  corrected or restored. One that's still being saved as a line is priced doesn't count for that line, but does
  for a line that a correction or a restore adds.
- A contract can't be backdated. Of two that start at the same moment, the one added later counts. An account's
  opening contract also covers parcels that were shipped before it was opened.
- Like grants all end at one moment, whichever of the account's holders made them. One for any sender isn't
  like one for a named sender. Revoking one that has already ended gets 204, and leaves a like one standing.

### Invoices and refusals
- An invoice takes the account's oldest 10,000 pending lines, and the rest wait for the next. An account with
  no pending lines gets no invoice.
- The deadline for refusing is 30 days after the invoice is issued, unless the account was opened with another
  number. Its very moment is in time. A rebilled, corrected or restored line gets the deadline of its new
  invoice, even if the old one was missed.
- Every refusal gets its verdict at once and goes in the trail, even a sender's. Staff can't overrule it.
- A second refusal of a line gets 409, whatever the first one's verdict. Refusing one of a parcel's charges
  doesn't affect its others.
- A holder isn't told who else was billed for a charge, or at what price. But ids count up across all accounts,
  so it can infer how busy the carrier is.

### Users
- A token is shown once. If it's lost, staff revoke it and add the user again. The admin's can only be changed
  in its setting, and revoking it gets 404, as does revoking any token twice.
- A revoked token is refused, even for a request that was still arriving. A write that the database had already
  begun may still be saved, but a clerk adds no user once its revocation has been answered.
- The users that a clerk added keep working once it's shut out.
- A staff token can't act in a customer's name, but a clerk who adds a holder is shown its token.

### Limits on input
- Amounts are in one currency, and one with more than two places is refused and not rounded. A rate is at most
  100,000, duty 100,000,000, a weight 5,000 kg, a name 200 characters, a reason 2,000, and the time to refuse
  3,650 days.
- An account can grant 10,000 authorizations a day, of which 10 may have the same kind and sender.
- A new account's or user's name can't be all white space (Unicode's White_Space, which leaves out the
  zero-width characters), or have a character in U+0000 to U+001F or U+007F to U+009F. Any other is saved
  exactly as sent.
