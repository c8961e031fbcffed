// The steps of `POST /movements`, which are those of `router.change` but for one thing. That either
// saves nothing of a refused request, or gives its repeats the same refusal. A refused pour has to
// be kept, and yet has to work under the same idempotency key once its lot's weight is corrected.
part of journal

data Inputs { new: NewMovement }
type Answer = Attempt<Created<Added>>

const post_movements =
  http.plan<http.Writes, Text, Operator>("POST /movements", [], http.taken_by<Inputs>)

// A refused pour's change is rolled back, which frees its key. A second one, with no key, keeps it.
fn answer_new_movement(call: http.Call<Operator>) -> http.Response {
  change_once(call, repeats.key_sent(call), (operator, tx) => {
    :passed(Created(add_movement(operator, edit tx, call.inputs<Inputs>().new)))
  }) catch OverItsLot(refused) {
    change_once(call, none, (operator, tx) => {
      refused_pours.add(operator, edit tx, refused)
      :refused(over_its_lot())
    })
  }
}

fn over_its_lot() -> error.Error {
  error.conflict(
    "The lot's pours would add up to more than it weighs. A manager can correct the lot's weight."
  )
}

fn change_once<E>(
  call: http.Call<Operator>,
  key: repeats.Key?,
  run: marks.ChangeBy<Operator, Tx, Answer, E>,
) -> http.Response {
  verbs.change_once<http.Router<Text>, Operator, Inputs, Answer, E>(call, key, :optional, run)
}
