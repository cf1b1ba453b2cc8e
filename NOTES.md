# Notes

## Open questions
SPEC.md leaves these open. Each has the answer that the program gives today.

- **Who is "the next responsible party"?** First comes the account that the waybill names for that
  kind of charge, then the receiver, then the sender. The receiver is passed over unless the charge
  is duty, which falls on the importer, or its standing authorization covers the charge. A third
  party is never billed for a charge that the waybill doesn't name it for.
- **Can the sender refuse?** It can say so, and that goes in the trail, but it's never upheld.
  Otherwise a charge would either have no payer or return to one whose refusal was upheld.
- **Who upholds a refusal?** The service does, at once. Staff can't overrule it.
- **When is the deadline?** 30 days after the invoice is issued, unless the account was opened with
  another number. A rebilled line gets the deadline of its new invoice.
- **Which contract and which authorizations count?** Those in force when the parcel was shipped,
  however much later it's billed or rebilled.
- **What is "still looking for a payer"?** A charge that's on no invoice, or that has been rebilled
  to someone who could still refuse it.
- **How is a mistyped waybill or charge corrected?** It can't be yet. SPEC.md has no voids, payments
  or closed accounts.

## Rules that must always hold
1. Nobody is charged twice: a charge is live on only one invoice at a time.
2. A charge never returns to a party whose refusal of it was upheld.
3. No charge is left without a payer: the sender pays when nobody else does.
4. Duty is billed at exactly the amount paid, whoever ends up with the bill.
5. I pay at my own contract's rates, and never at those of whoever refused before me.
6. If I refuse in time a line that I never authorized, on a parcel that I didn't send, my invoice is
   credited with all of it, once. No other refusal moves any money.
7. No other customer sees my invoices or rates, or refuses or authorizes anything in my name.

## Other rules
