# Reviews

## 2027-01-07, after changes of day

**No bug found.**

### What was tried
- The built program, on Postgres and a TLS relay: odd names, addresses, numbers, dates and ids, misspelt fields, and an idempotency key that's repeated or reused.
- Good mail among recipients that the relay defers, refuses, drops or hangs on. It all went out within a minute, except while the relay asked for a login, which pauses the queue.
- Eight callers racing changes of day, prices, revisions, bounces and addresses on two copies, one of them killed three times. There was no 5xx or deadlock, no month had two collections, and each of the 531 `noticed` collections matched its last mail.
- Cancelling while 200 and then 2,000 collections of one mandate were being mailed and submitted. Each ended as cancelled with no debit, or as charged once.
- Scenes on a simulated clock, for a change of day that meets an end or a price, a change of holidays, a long hold and a notice just before midnight.

### For the owner to decide
Each of these was seen, and could hurt someone. All but 7 and 10 follow from rules in NOTES.md. The dates are in 2027, with the tickets' mandate and holidays, and each schedule is for 10000 and is added on March 1.

1. **A later day drops the last payment, with no warning.** A `month` schedule runs from March 15 to June 15. Set its day to 16. The reply is 200, and the payer is charged three times, not four. The ticket says that payments stay "in the same months as before". This is open question 1, and it hits any schedule whose `last_date` is its last payment's date, unless that payment already has its collection.
2. **After a later day, a payer is charged after the end.** A `month` schedule runs from March 15. On March 20, set 28. On April 16, end it that day. The reply shows `last_date` April 16, and the payer is still charged on April 28.
3. **After an earlier day, an end cancels a payment that's due before it.** A `month` schedule runs from March 25. On March 26, set 5, so that April's is requested for April 5. End it at April 10. April 5's is cancelled, and never collected.
4. **After a change of day, a new price misses the payment on its own date.** A `month` schedule runs from March 15. On March 20, set 28, and then 5000 from April 28. `amounts` shows that, but April 28's debit is 10000. Like 2 and 3, this goes by `scheduled_date`, which a new day doesn't change.
5. **Dropping past holidays can shorten a payer's real notice.** A notice goes out on March 25 for April 1. On March 30, restart with `HOLIDAYS=2027-03-31` alone. The payer is charged on April 1 with no new notice, after two real business days and not three, since March 26 and 29 now count.
6. **A one-day notice can be five seconds.** With `notice_days` 1, a notice at 23:59:55 was followed by its debit at 00:00:00.
7. **Releasing a long hold charges every missed payment on one day.** A `week` schedule from March 5 has its notices refused until the address is set on May 3. Nine debits are taken on May 6, each after its own notice.
8. **Correcting an address doesn't tell the new one.** A collection that was announced to a mistyped address, which took the mail, is charged with no mail to the corrected one, unless its notice is reported as bounced.
9. **A payer isn't told of a cancellation,** so their last mail still says that the money will be collected.
10. **Not every 550 holds a collection,** though NOTES.md gives 550 as its example of a final refusal. `550 5.1.1` does. After `550 5.7.1` or `554 5.7.1` it stays `awaiting_notice`, to be tried again, and `mail_error` shows the code.

A backlog on one mandate is slow. 200 collections that fell due together were mailed in 5 s and submitted in 5 s, but 2,000 took 229 s and 282 s. One payer is unlikely to have so many at once, so it isn't counted as a bug.

## 2027-01-07, a second look

**No bug found.** This went where the review above didn't.

### What was tried
- A separate model of the rules in README.md and NOTES.md, beside the server on a simulated clock. It ran 24 random histories of 13 months, through a year's end and a leap day. Each had over 20 schedules on four mandates with 1 to 45 days' notice, and mixed changes of day, prices, ends, moves, revisions, bounces and outages. All 3,196 collections had the expected amount and status, and the expected days for their notices and debit.
- Database connections that were cut at random, down for 28 s and hung for 30 s, during additions, mailing, submission and cancellations. 900 additions, each sent twice at once under its key, made 900 collections and 900 mails. Each ended as cancelled with no debit, or as charged once.
- Data that was written by two earlier builds and then upgraded, a dump and restore, and a database with another time zone, date style, client encoding or isolation level.
- 50,000 mandates with 1.25 million collections. Each list and change that was timed took under 10 ms, and 20,000 notices were tried in a minute while the relay refused one in 20.
- Mail read back by another parser, with names that look like headers or encoded words. Also a dozen kinds of relay reply, a relay that never confirms, odd settings, and schedules in the year 9999.

### For the owner to decide
Each of these was seen, and none breaks a written rule. The dates in 13 to 16 are in 2027, with the tickets' mandate, and each schedule is for 10000 and is added on March 1.

11. **A fault in the relay's setup can hold every collection, with no reason shown.** The relay answered each recipient with `550 relay not permitted`, which is about the sender. All 50 collections became `held`, none was listed by `?mail_failing=true`, and the log didn't give the refusal. They stayed held after the relay was mended and the service restarted, since each mandate's address has to be set again. `550 Sender verify failed` holds a collection too.
12. **`/healthz` says `ok` while the database is down.** It still gave 200 after 28 s, while `GET /mandates` gave 503. No notice or debit can go out then, and a monitor that watches it wouldn't know.
13. **After an earlier day, a payer pays a new price before its date.** A `month` schedule runs from March 25. On March 26, set 20000 from April 20, and then the day to 5. The debit on April 5 is 20000. This is the reverse of 4, and follows the ticket's rule that no existing amount changes.
14. **An earlier day can put two months' debits on one day.** A `month` schedule runs from July 31, a Saturday. Set its day to 1. The payer is charged twice on August 2, for July and for August.
15. **Undoing a mistyped revision leaves the collection out of later prices.** A `month` schedule runs from March 15. Revise that collection to 1000 and back to 10000, and then set 5000 from March 1. The debit is 10000, and no field of the collection shows that it's shielded.
16. **A price cut misses a debit that the bank never got.** The bank is down on March 4, a payment's day, when the price is set to 5000 from March 4. The payer gets a new notice the next day, and is charged 10000 on March 10.

Thousands of refusals in a row hold up good mail. Behind 4,000 notices that each got `550 5.4.1`, a good one waited 348 s, since the queue slows to about eight tries a second. Once they had all been tried, 2,000 good ones went out in 12 s. The slowing is meant to spare the relay, so it isn't counted as a bug.
