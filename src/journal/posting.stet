// `POST /movements`, and the pours that it refuses for exceeding their lot's weight.
//
// Such a pour doesn't count. But it may well have happened, and then its bin's batches are wrongly
// clear. So it's kept, and the lot's summary lists it until it's recorded. That takes two
// transactions:
// 1. The first tries to add the movement, under the request's idempotency key. A refusal rolls it
//    back and frees the key, so the same request can work once the lot's weight is corrected.
// 2. The second has no key. It keeps the refused pour, and answers 409.
//
// The library's `router.change` runs only one, which would either lose the pour or use up the key.
// So this route is put together from the library's smaller steps.
part of journal

data Inputs { new: NewMovement }
type Answer = Attempt<Created<Added>>

const post_movements =
  http.plan<http.Writes, Text, Operator>("POST /movements", [], http.taken_by<Inputs>)

fn answer_new_movement(call: http.Call<Operator>) -> http.Response {
  change_once(call, repeats.key_sent(call), (operator, tx) => {
    :passed(Created(add_movement(operator, edit tx, call.inputs<Inputs>().new)))
  }) catch OverItsLot(refused) {
    change_once(call, none, (operator, tx) => {
      keep_refused_pour(operator, edit tx, refused)
      :refused(over_its_lot())
    })
  }
}

// Runs one transaction, and makes the response. It commits a `:refused` answer too.
fn change_once<E>(
  call: http.Call<Operator>,
  key: repeats.Key?,
  run: marks.ChangeBy<Operator, Tx, Answer, E>,
) -> http.Response {
  verbs.change_once<http.Router<Text>, Operator, Inputs, Answer, E>(call, key, :optional, run)
}

// ## The first transaction

data OverItsLot { at: Moment, pour: Pour }

fn add_movement(operator: Operator, edit tx: Tx, new: NewMovement) -> Added {
  check_fields(operator, edit tx, new)
  if new.movement.value is :pour(pour) and is_over_its_lot(operator, edit tx, new.at, pour) {
    fail OverItsLot { at: new.at, pour }
  }

  record(operator, edit tx, new, replaces: none)
}

// The database would refuse such a pour too, but only as it commits. One that has no moment of its
// own is left to be refused for that, since its time has to change.
fn is_over_its_lot(operator: Operator, edit tx: Tx, at: Moment, pour: Pour) -> Bool {
  movements = access.movements(operator)
  row.required(tx.one<Bool>("""
    select grams < {pour.grams} + (
        select coalesce(sum(grams), 0) from {movements} where lot = {pour.lot})
      and not exists (select 1 from {movements} where at = {at} and {pour.bin} in (from_bin, to_bin))
    from {access.lots(operator)} where code = {pour.lot}
    """))
}

// ## The second transaction

fn keep_refused_pour(operator: Operator, edit tx: Tx, refused: OverItsLot) {
  OverItsLot { at, pour } = refused
  tx.execute("""
    insert into {access.refused_pours(operator)} (lot, at, bin, grams, recorded_by)
    values ({pour.lot}, {at}, {pour.bin}, {pour.grams}, {access.account_id(operator)})
    on conflict (lot, at, bin, grams) do nothing
    """)
}

fn over_its_lot() -> error.Error {
  error.conflict(
    "The lot's pours would add up to more than it weighs. A manager can correct the lot's weight."
  )
}

// ## For the summary

pub data RefusedPour is Json, Row { at: Moment, bin: Code, grams: Grams, recorded_by: Int }

// The lot's refused pours that have no pour in their place.
pub fn refused_pours(operator: Operator, edit tx: Tx, lot: Code) -> List<RefusedPour> {
  tx.all<RefusedPour>("""
    select * from {access.refused_pours(operator)} refused
    where lot = {lot} and not exists (
      select 1 from {access.movements(operator)}
      where lot = refused.lot and to_bin = refused.bin and at = refused.at)
    order by at, bin collate "C", grams
    """)
}
