# Notes

## Open questions
1. **When is a notice "delivered"?** Mail gives no receipt. Here a notice is delivered once the relay has accepted it, for as long as nobody reports a bounce. A bounce that's reported after the bank has the collection is recorded, but can't recall it.
2. **Does a move to a later date need a new notice?** The spec's first line says "earlier", and its second paragraph says "when a date moves". Here every move needs one, with the full notice period. So a small move at the last moment defers the collection by a whole period.
3. **Does a lower amount count as drift?** Here it does: the tolerance applies in both directions.
4. **Whose business days?** Here they're Monday to Friday in UTC, less the holidays that the operator lists.
5. **What's a cent in a currency that has none, such as JPY?** Here any three capital letters are a currency, and an amount is always in hundredths. So 10000 is mailed as "JPY 100.00", and the bank has to read it that way too.

## Rules that must always hold
1. Nobody is charged unless a delivered notice for that collection was sent at least the notice period earlier.
2. Nobody is charged an amount that differs from their latest notice by more than the tolerance, which is a percentage of the noticed amount, rounded down to whole cents.
3. Nobody is charged on any day but the one that their latest notice names.
4. A deferred collection falls on the earliest business day that its new notice allows.
5. A cancelled collection is never submitted, even if it was already due.
6. Nobody is charged twice for one collection.

## Other rules
- The notice period is counted in dates, from the day that the notice is sent, and not in hours. A notice that's sent on a weekend or a holiday counts as sent on the next business day.
- A collection that's requested for a weekend or a holiday falls on the next business day. A date that has passed is refused.
- A first notice is mailed two business days before it has to be, or at once if that day has passed. A notice that corrects another, or follows one that bounced, is mailed at once.
- A notice that the relay doesn't take is tried until it does, and the collection is deferred as the days pass. After a crash, a payer may get a notice twice.
- A collection is submitted just after midnight UTC on its date, and tried all that day. From the first try it can't be cancelled or revised, since the bank may have it.
- If a collection's day passes without the bank getting it, it gets a new notice and is deferred. It isn't charged late.
- A change to the holidays is applied to every waiting collection soon after the server starts. If its notice is then too short, or names a holiday, it gets a new one at once.
- Taking a holiday off the list doesn't undo a notice, unless its collection has been moved since.
- Only a collection's latest notice counts, and drift is measured from that. Moving a collection to the date that this notice already names needs no other.
- A bounce, or the relay's refusal of an address, holds the collection until the mandate's address is set again, even to the same one. A held collection's `date` is out of date until then.
- A new address doesn't undo a notice that was delivered to the old one. To have that sent again, report it as bounced.
- A mandate's notice period, tolerance and currency never change. Other terms need a new mandate.
- Cancelling a mandate cancels its open collections. One that's `submitting` isn't tried again, and ends the next day as `submitted` if the bank has it, or else as `cancelled`. A bounce stops its tries too.
