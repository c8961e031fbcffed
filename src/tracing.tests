import sim
import ./fixtures { cleanout, draw, pour, transfer }

// What's known of lot L in batch X.
fn batch_x(history: [Movement]) -> (Status, Int, Int) {
  batch = follow("L", history).batch("X")
  (batch.status(), batch.at_least, batch.at_most)
}

test "a draw from a bin that has only the lot is certainly affected" {
  expect batch_x([pour("L", "A", 100), draw("A", "X", 40)]) == (:certainly_affected, 40, 40)
}

test "a draw is certain only if the rest of the bin couldn't have filled it" {
  topped_up: List<Movement> = [pour("M", "A", 30), pour("L", "A", 100)]
  expect batch_x(topped_up + [draw("A", "X", 30)]) == (:possibly_affected, 0, 30)
  expect batch_x(topped_up + [draw("A", "X", 31)]) == (:certainly_affected, 1, 31)
}

test "a draw before the pour is clear" {
  expect batch_x([pour("M", "A", 50), draw("A", "X", 20), pour("L", "A", 100)]) == (:clear, 0, 0)
}

test "a bin stays suspect at a balance of zero, until it's cleaned out" {
  emptied: List<Movement> = [pour("L", "A", 100), draw("A", "Y", 100)]
  refilled = [pour("M", "A", 500), draw("A", "X", 200)]
  expect batch_x(emptied + refilled) == (:possibly_affected, 0, 100)
  expect batch_x(emptied + [cleanout("B")] + refilled) == (:possibly_affected, 0, 100)
  expect batch_x(emptied + [cleanout("A")] + refilled) == (:clear, 0, 0)
}

test "a transfer carries the lot one way, and only after the lot has come" {
  (poured, drawn) = (pour("L", "A", 100), draw("B", "X", 50))
  expect batch_x([poured, transfer("A", "B", 10), cleanout("A"), drawn])
    == (:certainly_affected, 10, 10)
  expect batch_x([transfer("A", "B", 10), poured, drawn]) == (:clear, 0, 0)
  expect batch_x([poured, transfer("B", "A", 10), drawn]) == (:clear, 0, 0)
}

test "going round in circles doesn't multiply the lot" {
  lap: List<Movement> = [transfer("A", "B", 500), transfer("B", "A", 500)]
  history = [pour("L", "A", 10), pour("M", "A", 990)] + lap + lap + lap
  expect batch_x(history + [draw("A", "X", 400), draw("B", "X", 400)])
    == (:possibly_affected, 0, 10)
}

// ## Against a plant where every gram is known

type Bin = a | b | c
type Few = Int where 1 <= it <= 6

type Action =
  | add(is_suspect: Bool, Bin, Few)
  | fill_batch(Bin, is_x: Bool, Few)
  | move(Bin, Bin, Few)
  | clean(Bin)

// Each item is a gram, and is true if that's from lot L.
type Grains = List<Bool>

// Takes any grams at all. If the bin runs out, the rest come from a pour that nobody recorded.
fn scoop(edit bin: Grains, grams: Int) -> Grains {
  List.filled_by(grams, _ => not bin.is_empty() and bin.swap_remove(Sim.below(bin.size)))
}

fn Bin.code(self) -> Code { @name.upper_ascii() }

test "what a batch really has is within its limits" (actions: List<Action>) {
  var bins = List.filled(3, Grains()), (x, y) = (Grains(), Grains()), history = List<Movement>()
  for action in actions {
    match action {
      :add(is_suspect, bin, grams) => {
        bins[Int(bin)].grow_by(grams, is_suspect)
        history.push(pour(if is_suspect { "L" } else { "M" }, bin.code(), grams))
      }
      :fill_batch(bin, is_x, grams) => {
        edit batch = if is_x { x } else { y }
        batch.append(scoop(edit bins[Int(bin)], grams))
        history.push(draw(bin.code(), if is_x { "X" } else { "Y" }, grams))
      }
      :move(from, to, grams) => if from != to {
        moved = scoop(edit bins[Int(from)], grams)
        bins[Int(to)].append(moved)
        history.push(transfer(from.code(), to.code(), grams))
      }
      :clean(bin) => {
        bins[Int(bin)].clear()
        history.push(cleanout(bin.code()))
      }
    }

    batch = follow("L", history).batch("X")
    expect batch.at_least <= x.count(grain => grain) <= batch.at_most <= batch.grams
    expect batch.grams == x.size
  }
}
