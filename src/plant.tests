// A small plant where every gram is known, for tests that draw its history.
import sim
import ./fixtures { cleanout, draw, pour, shipment, transfer }
import ./movement { Movement }
import ./report { Shipment }
import ./terms { Code }

pub type Bin = a | b | c
pub type Made = x | y | z
pub type Buyer = deli | mart
pub type Few = Int where 1 <= it <= 6

pub fn Bin.code(self) -> Code { @name.upper_ascii() }

pub fn Made.code(self) -> Code { @name.upper_ascii() }

pub fn Buyer.code(self) -> Code { @name.upper_ascii() }

pub type Action =
  | add(is_suspect: Bool, Bin, Few)
  | fill(Bin, Made, Few)
  | move(Bin, Bin, Few)
  | clean(Bin)
  | ship(Made, Buyer, Few)

// A drawn list is mostly too short for the lot to get as far as a customer.
pub type BusyDay = [Action; 30]

// Each item is a gram, and is true if that's from lot L.
type Grains = List<Bool>

pub type Plant {
  pub readonly history: List<Movement> = [],
  pub readonly shipments: List<Shipment> = [],
  bins: List<Grains> = [[], [], []],
  batches: List<Grains> = [[], [], []],
  unshipped: List<Grains> = [[], [], []],
  shipped: List<Grains> = [],  // A shipment's id is its place here.
}

pub fn Plant.new() -> Plant { Plant {} }

pub fn Plant.apply(edit self, action: Action) {
  match action {
    :add(is_suspect, bin, grams) => {
      @bins[Int(bin)].grow_by(grams, is_suspect)
      @history.push(pour(if is_suspect { "L" } else { "M" }, bin.code(), grams))
    }
    :fill(bin, made, grams) => {
      drawn = scoop(edit @bins[Int(bin)], grams)
      @batches[Int(made)].extend(drawn)
      @unshipped[Int(made)].extend(drawn)
      @history.push(draw(bin.code(), made.code(), grams))
    }
    :move(from, to, grams) => if from != to {
      moved = scoop(edit @bins[Int(from)], grams)
      @bins[Int(to)].append(moved)
      @history.push(transfer(from.code(), to.code(), grams))
    }
    :clean(bin) => {
      @bins[Int(bin)].clear()
      @history.push(cleanout(bin.code()))
    }
    :ship(made, buyer, wanted) => {
      grams = min(wanted, @unshipped[Int(made)].size)
      if grams == 0 { return }
      @shipments.push(shipment(buyer.code(), made.code(), grams, id: @shipped.size))
      @shipped.push(scoop(edit @unshipped[Int(made)], grams))
    }
  }
}

// Takes any grams at all. If they run out, the rest come from a pour that nobody recorded.
fn scoop(edit grains: Grains, grams: Int) -> Grains {
  List.filled_by(grams, _ => not grains.is_empty() and grains.swap_remove(Sim.below(grains.size)))
}

pub fn Plant.weight_of(self, made: Made) -> Int { @batches[Int(made)].size }

pub fn Plant.lot_in_bin(self, bin: Bin) -> Int { @bins[Int(bin)].count(grain => grain) }

pub fn Plant.lot_in_batch(self, made: Made) -> Int { @batches[Int(made)].count(grain => grain) }

pub fn Plant.lot_in_shipment(self, id: Int) -> Int { @shipped[id].count(grain => grain) }
