// The tables, as the rest of the program reaches them.
import sql
import server/db { Tx }
import server/row
import server/row_ids
import server/tables
import ./mandate { Mandate }

pub type Mandates {}
Mandates is tables.Shared { name = "mandate" }

pub Mandates is row_ids.Table {
  Key = Int
  fn column() -> row_ids.Column { Mandates.whole().ids_in("id") }
}

pub fn mandates() -> sql.Rows<Mandates> { Mandates.rows().read_only() }

// Returns the new mandate's id.
pub fn add_mandate(edit tx: Tx, new: Mandate) -> Int {
  row.required(tx.execute_one<Int>("""
    insert into {Mandates.rows()} (payer_name, email, currency, notice_days, tolerance_percent, is_cancelled)
    values ({new.payer_name}, {new.email}, {new.currency}, {new.notice_days}, {new.tolerance_percent}, false)
    returning id
    """))
}
