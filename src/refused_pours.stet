// A pour that would exceed its lot's weight doesn't count. But it may well have happened, and then
// its bin's batches are wrongly clear. So it's kept for the lot's summary.
import json { Json }
import sql { Row }
import server/db { Tx }
import server/row
import ./access { Operator }
import ./movement { Pour }
import ./terms { Code, Grams }

pub data RefusedPour is Json, Row { at: Moment, bin: Code, grams: Grams, recorded_by: Int }

pub data OverItsLot { at: Moment, pour: Pour }

// The database would refuse such a pour too, but only as it commits. One that has no moment of its
// own is left to be refused for that, since its time has to change.
pub fn check_weight(operator: Operator, edit tx: Tx, at: Moment, pour: Pour) {
  movements = access.movements(operator)
  is_over = row.required(tx.one<Bool>("""
    select grams < {pour.grams} + (
        select coalesce(sum(grams), 0) from {movements} where lot = {pour.lot})
      and not exists (select 1 from {movements} where at = {at} and {pour.bin} in (from_bin, to_bin))
    from {access.lots(operator)} where code = {pour.lot}
    """))
  if is_over { fail OverItsLot { at, pour } }
}

pub fn add(operator: Operator, edit tx: Tx, refused: OverItsLot) {
  OverItsLot { at, pour } = refused
  tx.execute("""
    insert into {access.refused_pours(operator)} (lot, at, bin, grams, recorded_by)
    values ({pour.lot}, {at}, {pour.bin}, {pour.grams}, {access.account_id(operator)})
    on conflict (lot, at, bin, grams) do nothing
    """)
}

// The lot's refused pours that have no pour in their place.
pub fn still_missing(operator: Operator, edit tx: Tx, lot: Code) -> List<RefusedPour> {
  tx.all<RefusedPour>("""
    select * from {access.refused_pours(operator)} refused
    where lot = {lot} and not exists (
      select 1 from {access.movements(operator)}
      where lot = refused.lot and to_bin = refused.bin and at = refused.at)
    order by at, bin collate "C", grams
    """)
}
