// A chain as a caller sees it: everyone's progress, and the details of the sales that they may
// read.
import format
import json { Json }
import sql { Row }
import time { Date }
import server/db { Tx }
import ./access { Sales }
import ./calendar
import ./outlook { Link, Reason, Status }
import ./records

// The private side of a sale. The village is the seller if there's no `seller_id`.
pub data Details { property: Text, price_cents: Int?, seller_id: Int?, buyer_id: Int? }
Details is Json { writes_null = true }

data SaleRow { id: Int, details: Details }
SaleRow is Row
Details is Row

pub data SaleView { link: format.Flat<Link>, details: Details? }
SaleView is Json { writes_null = true }

pub data HoldUpView { sale_id: Int, reason: Reason, property: Text? }
HoldUpView is Json { writes_null = true }

pub data ChainView {
  status: Status,
  move_in_on: Date?,
  shared_date: Date?,
  hold_up: HoldUpView?,
  sales: List<SaleView>,
}

pub ChainView is Json { writes_null = true }

// Only the sales in `readable` get their details.
pub fn of_chain(edit tx: Tx, chain_id: Int, readable: sql.Rows<Sales>) -> ChainView {
  seen = outlook.of(records.load(edit tx, chain_id), calendar.today())
  rows = tx.all<SaleRow>("select * from {readable} where chain_id = {chain_id}")
  details = Map.of(rows, row => (row.id, row.details))
  ChainView {
    status: seen.status,
    move_in_on: seen.move_in_on,
    shared_date: seen.shared_date,
    hold_up: seen.hold_up.map(it => HoldUpView {
      sale_id: it.sale_id,
      reason: it.reason,
      property: details.get(it.sale_id)?.property,
    }),
    sales: seen.links.map(link => SaleView {
      link: format.Flat(link),
      details: details.get(link.id),
    }),
  }
}
