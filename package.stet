stet 55 sha384:26ddffcae810c9e652173bd82c143449b901fbec22662ef3d37be99e9c436ea6b13803723d2f2c6d0cbd96cded67af8a

// All that this program may access. If its code needs more, stet check says what to add.
limits src/main.stet
  may listen on ($HOST or 127.0.0.1):($PORT or 8080)
  may connect to $DATABASE_URL
  may connect to $SMTP

  only src/mailing may use src/mailroom.Mailroom.send, src/store.record_delivery
  only src/submitting may use src/bank.Bank.submit, src/store.end_submission
  only src/store may use server/tables
  only src/store may use db.unchecked
  only src/listing may use owned.Wanted.page
