import ./fixtures { cleanout, draw, pour, transfer }

type Bin = a | b | c
type Few = Int where 1 <= it <= 6
type Action = add(is_suspect: Bool, Bin, Few) | fill(Bin, Few) | move(Bin, Bin, Few) | clean(Bin)

fn Bin.code(self) -> Code { @name.upper_ascii() }

// Each draw has a batch of its own.
fn history_of(actions: [Action]) -> List<Movement> {
  var history = List<Movement>()
  for index, action in actions {
    match action {
      :add(is_suspect, bin, grams) =>
        history.push(pour(if is_suspect { "L" } else { "M" }, bin.code(), grams))
      :fill(bin, grams) => history.push(draw(bin.code(), "X{index}", grams))
      :move(from, to, grams) => if from != to {
        history.push(transfer(from.code(), to.code(), grams))
      }
      :clean(bin) => history.push(cleanout(bin.code()))
    }
  }

  history
}

test "an extra cleanout never widens the recall, wherever it goes" (
  actions: List<Action>,
  bin: Bin,
) {
  history = history_of(actions)
  batches = List.filled_by(actions.size, index => Batch { code: "X{index}", product: "Rub" })
  for position in 0..=history.size {
    compared = compare("L", history, batches, [], ExtraCleanout { bin: bin.code(), position })
    expect compared.with_cleanout.clear.grams >= compared.as_recorded.clear.grams
    for change in compared.batches {
      expect change.with_cleanout.at_most_grams <= change.as_recorded.at_most_grams
      expect change.with_cleanout.grams == change.as_recorded.grams
    }
  }
}
