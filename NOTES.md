# Notes

## Open questions
None.

## Rules that must always hold
1. Nobody is charged, under a schedule or otherwise, unless that collection's latest notice was delivered, was sent at least the notice period earlier, and names that very day. A failed try to mail never counts as a delivery, and a day that has passed as a holiday never counts as a day of notice.
2. Nobody is charged an amount that differs from their latest notice by more than the tolerance, which is a percentage of the noticed amount, rounded down to whole cents.
3. A deferred collection falls on the earliest business day that its new notice allows.
4. Nobody is charged twice for one collection.
5. Once a cancellation has been accepted, with 200 or 202, no new attempt to charge that collection ever begins, even if it was already due. An end does the same for each payment that's dated after it, apart from a collection that an earlier release stored that way.
6. A collection shows `cancelled` only if the bank doesn't have its debit.
7. Each payment of a schedule gets exactly one collection, through crashes, restarts and several running copies, unless an end, the mandate's cancellation or its limit comes first. That collection's `schedule_id` and `scheduled_date` never change. One that has been moved or cancelled is never made again, whatever its schedule's day becomes.
8. A change of day never adds or removes a payment, changes an existing collection's amount, or touches another schedule or a collection that the business entered or has moved elsewhere. A payment that an end has removed never comes back, and a `next_date` of null stays null.
9. A mandate never has more than 2,000 collections, whether they were entered or scheduled.
10. `mail_error` never holds the relay's login.

## Other rules

### Days
- Business days are Monday to Friday in UTC, less the holidays. A collection that's requested for any other day falls on the next business day, and a notice that's sent on one counts as sent then.
- The notice period is counted from the day that the notice is sent, with no cut-off time. So with a period of one day, a notice at 23:59 allows a debit a minute later.
- A date that has already passed when it's first listed is a holiday for good. A start counts as a run once it has saved its holidays, even if it then can't listen.
- A change to the holidays is applied soon after the server starts. A collection whose notice is then too short, or names a holiday, gets a new one at once. Taking a holiday off the list leaves an announced day as it was, unless its collection has been moved since.

### Notices
- A first notice is mailed two business days before it has to be, or at once if that day has passed. A notice that corrects another, or follows one that bounced, is mailed at once.
- A notice is delivered once the relay has accepted it, for as long as nobody reports a bounce. A new address doesn't undo one that was delivered to the old address. To have that sent again, report it as bounced.
- Drift is measured from the latest notice, and in both directions, so a lower amount is drift too.
- A move to a later date needs a new notice too, with the full notice period. So a small move at the last moment defers the collection by a whole period. A move to the date that the latest notice already names needs no other.
- A payer isn't told of a cancellation.
- A control character, U+2028 or U+2029 in `CREDITOR_NAME` is mailed as a space.

### Failures to mail
- A notice that the relay doesn't take, or never confirms, is tried until it does, and the collection is deferred as the days pass. That counts as a failure, and never as a bounce. Tries are up to ten minutes apart, and a correction or a new address waits for the next one. After a crash, a payer may get a notice twice.
- A run of failures ends when the collection's latest notice is delivered or bounces. A new day, a revision, a new address or a restart doesn't end it. A refusal that holds the collection is part of the run, which then ends with the hold, even if a bounce is reported too.
- A failure isn't shown if a crash cuts its try short, or if the database is down. A refusal isn't shown if a reported bounce had already held the collection, or if its address has been replaced meanwhile. `mail_error` leaves out the relay's own words, since they may repeat the login.
- A held collection's `date` is out of date until it's released. Collections that are released together after their dates have passed each get a new notice, and are all charged on the same day.

### The bank
- A collection is submitted just after midnight UTC on its date, and tried all that day. From the first try it can't be revised.
- If a collection's day passes without the bank getting it, it gets a new notice and is deferred, unless it has been cancelled meanwhile. It isn't charged late. It keeps its amount, even if its schedule's price changed while it was `submitting`.
- Cancelling the mandate or reporting a bounce stops the tries of a `submitting` collection, and doesn't set `cancel_requested`. Neither recalls a debit, so it ends the next day as `submitted` if the bank has it. Otherwise it's then `cancelled` or `held`, and setting the same address before then doesn't release it. A bounce that's reported after the bank has the collection is still recorded.

### Mandates and schedules
- Another notice period, tolerance or currency needs a new mandate.
- A mandate's limits count its cancelled collections and its ended schedules. If its schedules want more collections than it has room for, the room goes to whichever is worked on first.
- A payment's collection appears just after midnight UTC. Its 30 days are calendar days, and go by the holidays that are listed then.
- A collection that a change of day leaves where it is keeps its payment's date, so ends and prices go by the old day for it. One that the business has moved follows changes of day again once it's moved back to that date.
- A revision only shields a collection from price changes if it changes the amount that the collection has then. It's then shielded for good, even if it's revised back.
- `amounts` lists every price change that hasn't been replaced, even one that repeats the amount before it or begins after `last_date`.
- A `last_date` that a schedule was added with is an end. A schedule can't be lengthened, so later payments need a new one.
- A schedule can be ended after its mandate has been cancelled. Adding a schedule or changing its price or its day there gives 409, even with the day that it already has.
- An end in the year 0 gives 400, since the database has no such year.
