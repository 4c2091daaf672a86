# Notes

## Open questions
None.

## Rules that must always hold
1. Nobody is charged unless a delivered notice for that collection was sent at least the notice period earlier.
2. Nobody is charged an amount that differs from their latest notice by more than the tolerance, which is a percentage of the noticed amount, rounded down to whole cents.
3. Nobody is charged on any day but the one that their latest notice names.
4. A deferred collection falls on the earliest business day that its new notice allows.
5. Once a cancellation has been accepted, with 200 or 202, no new attempt to charge that collection ever begins, even if it was already due.
6. A collection shows `cancelled` only if the bank doesn't have its debit.
7. Nobody is charged twice for one collection.
8. A failed try to mail never counts as a delivered notice.
9. `mail_error` never holds the relay's login.
10. Each payment of a schedule gets exactly one collection, through crashes, restarts and several running copies, unless an end, the mandate's cancellation or its limit comes first. One that has been moved or cancelled is never made again, whatever its schedule's day becomes.
11. Once an end has been accepted, no new attempt begins to charge a payment that's dated after it, apart from a collection that an earlier release stored that way.
12. Nobody is charged under a schedule without the notice that any other collection needs.
13. A collection's `schedule_id` and `scheduled_date` never change.
14. A mandate never has more than 2,000 collections, whether they were entered or scheduled.
15. A change of day never touches another schedule, or a collection that the business entered or has moved elsewhere.
16. A change of day never changes an existing collection's amount.
17. A change of day never adds or removes a payment. One that an end has removed never comes back, and a `next_date` of null stays null.
18. A day that has passed as a holiday never counts as a day of notice.

## Other rules
- Business days are Monday to Friday in UTC, less the holidays.
- A date that has already passed when it's first listed is a holiday for good too. A start counts as a run once it has saved its holidays, even if it then can't listen.
- A notice is delivered once the relay has accepted it, for as long as nobody reports a bounce. A bounce that's reported after the bank has the collection is recorded, but can't recall it.
- The notice period is counted in dates, from the day that the notice is sent, with no cut-off time. So with a period of one day, a notice at 23:59 allows a debit a minute later. A notice that's sent on a weekend or a holiday counts as sent on the next business day.
- A collection that's requested for a weekend or a holiday falls on the next business day. A date that has passed is refused.
- A first notice is mailed two business days before it has to be, or at once if that day has passed. A notice that corrects another, or follows one that bounced, is mailed at once.
- A notice that the relay doesn't take is tried until it does, and the collection is deferred as the days pass. That never counts as a bounce. Tries are up to ten minutes apart, and a correction or a new address waits for the next one. After a crash, a payer may get a notice twice.
- A run of failures to mail ends when the collection's latest notice is delivered or bounces. A new day, a revision, a new address or a restart doesn't end it. A refusal that holds the collection is part of the run, which then ends with the hold, even if a bounce is reported too. A refusal isn't shown if a reported bounce had already held the collection, or if its address has been replaced meanwhile.
- A try that the relay never confirms counts as failed. One that a crash cuts short isn't shown, and nor is one that fails while the database is down. `mail_error` leaves out the relay's own words, since they may repeat the login.
- A collection is submitted just after midnight UTC on its date, and tried all that day. From the first try it can't be revised, and a cancellation has to wait for the bank's answer, since the bank may have it.
- If a collection's day passes without the bank getting it, it gets a new notice and is deferred, unless it has been cancelled meanwhile. It isn't charged late.
- A change to the holidays is applied to every waiting collection soon after the server starts. If its notice is then too short, or names a holiday, it gets a new one at once.
- Taking a holiday off the list leaves an announced day as it was, unless its collection has been moved since.
- A move to a later date needs a new notice too, with the full notice period. So a small move at the last moment defers the collection by a whole period.
- The tolerance applies in both directions, so a lower amount is drift too.
- Only a collection's latest notice counts, and drift is measured from that. Moving a collection to the date that this notice already names needs no other.
- A bounce, or the relay's final refusal of an address or a mail, holds the collection until the mandate's address is set again, even to the same one. A held collection's `date` is out of date until then. One that bounces while it's `submitting` is only held once the bank has said that it lacks it, and setting the same address before then doesn't release it.
- A new address doesn't undo a notice that was delivered to the old one. To have that sent again, report it as bounced.
- A control character, U+2028 or U+2029 is mailed as a space, in a payer's name that was stored before those were refused, and in `CREDITOR_NAME`.
- A mandate that was stored in a currency that's now refused still works, in hundredths. So 5000 is mailed as "JPY 50.00".
- A mandate's notice period, tolerance and currency never change. Other terms need a new mandate.
- A mandate's limit of 2,000 collections counts the cancelled ones, and its limit of 20 schedules counts those that have ended. If its schedules want more collections than it has room for, the room goes to whichever is worked on first.
- A payer isn't told of a cancellation.
- Cancelling a mandate cancels its open collections. One that's `submitting` isn't tried again, and ends the next day as `submitted` if the bank has it, or else as `cancelled`. That doesn't set `cancel_requested`. A bounce stops its tries too.
- A payment's collection appears just after midnight UTC, 30 calendar days before its first notice is due by the holidays that are listed then.
- A collection that a change of day leaves where it is keeps its payment's date too, so ends and prices go by the old day for it.
- A `last_date` that a schedule was added with is an end, so ending that schedule at a later date gives 409. A schedule can't be lengthened, and the later payments need a new one.
- A price change doesn't reach a `submitting` collection, even if the bank then turns out to lack it. That collection gets its new notice for the amount that it kept, unless it's revised.
- A revision only shields a collection from price changes if it changes the amount that the collection has then. It's then shielded for good, even if it's revised back.
- `amounts` lists every price change that hasn't been replaced, even one that repeats the amount before it or begins after `last_date`.
- A schedule can be ended after its mandate has been cancelled. Adding a schedule or changing its price or its day there gives 409, even with a date that has passed or the day that it already has.
- An end in the year 0 gives 400, since the database has no such year.
- A collection that the business has moved follows changes of day again once it's moved back to the date that its schedule last gave it.
