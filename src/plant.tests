// A small plant where every gram is known, for tests that draw its history.
import sim
import ./fixtures { cleanout, draw, pour, rework, shipment, transfer }
import ./movement { Movement }
import ./report { Shipment }
import ./terms { Code }

pub type Bin = a | b | c
pub type Made = x | y | z
pub type Buyer = deli | mart
pub type Few = Int where 1 <= it <= 6

pub fn Bin.code(self) -> Code { @name.upper_ascii() }

pub fn Made.code(self) -> Code { @name.upper_ascii() }

pub fn Buyer.code(self) -> Code { @name.upper_ascii() }

pub type Action =
  | add(is_suspect: Bool, Bin, Few)
  | fill(Bin, Made, Few)
  | move(Bin, Bin, Few)
  | clean(Bin)
  | ship(Made, Buyer, Few)
  | tip(Pick, Bin, Few)

// Picks one of the batches so far.
pub type Pick = u8

// A drawn list is mostly too short for the lot to get as far as a customer.
pub type BusyDay = [Action; 36]

// Each item is a gram, and is true if that's from lot L.
type Grains = List<Bool>

data Packed { code: Code, drawn: Grains = [], on_hand: Grains = [], is_reworked: Bool = false }

pub type Plant {
  pub readonly history: List<Movement> = [],
  pub readonly shipments: List<Shipment> = [],
  bins: List<Grains> = [[], [], []],
  batches: List<Packed> = Made.all.map(made => Packed { code: made.code() }),
  latest: [Size; 3] = [0, 1, 2],  // Packing that goes on after a rework starts a new batch.
  shipped: List<Grains> = [],     // A shipment's id is its place here.
}

pub fn Plant.new() -> Plant { Plant {} }

pub fn Plant.apply(edit self, action: Action) {
  match action {
    :add(is_suspect, bin, grams) => {
      @bins[Int(bin)].grow_by(grams, is_suspect)
      @history.push(pour(if is_suspect { "L" } else { "M" }, bin.code(), grams))
    }
    :fill(bin, made, grams) => {
      if @batches[@latest[Int(made)]].is_reworked {
        @latest[Int(made)] = @batches.size
        @batches.push(Packed { code: "{made.code()}{@batches.size}" })
      }

      drawn = scoop(edit @bins[Int(bin)], grams)
      edit batch = @batches[@latest[Int(made)]]
      batch.drawn.extend(drawn)
      batch.on_hand.extend(drawn)
      @history.push(draw(bin.code(), batch.code, grams))
    }
    :move(from, to, grams) => if from != to {
      moved = scoop(edit @bins[Int(from)], grams)
      @bins[Int(to)].append(moved)
      @history.push(transfer(from.code(), to.code(), grams))
    }
    :clean(bin) => {
      @bins[Int(bin)].clear()
      @history.push(cleanout(bin.code()))
    }
    :ship(made, buyer, wanted) => {
      edit batch = @batches[@latest[Int(made)]]
      grams = min(wanted, batch.on_hand.size)
      if grams == 0 { return }
      @shipments.push(shipment(buyer.code(), batch.code, grams, id: @shipped.size))
      @shipped.push(scoop(edit batch.on_hand, grams))
    }
    :tip(pick, bin, wanted) => {
      edit batch = @batches[Int(pick) % @batches.size]
      grams = min(wanted, batch.on_hand.size)
      if grams == 0 { return }
      batch.is_reworked = true
      @bins[Int(bin)].append(scoop(edit batch.on_hand, grams))
      @history.push(rework(batch.code, bin.code(), grams))
    }
  }
}

// Takes any grams at all. If they run out, the rest come from a pour that nobody recorded.
fn scoop(edit grains: Grains, grams: Int) -> Grains {
  List.filled_by(grams, _ => not grains.is_empty() and grains.swap_remove(Sim.below(grains.size)))
}

pub fn Plant.batch_codes(self) -> List<Code> { @batches.map(batch => batch.code) }

fn Plant.batch(self, code: Code) -> read Packed {
  @batches.first_where(batch => batch.code == code) else panic("it's one of batch_codes")
}

pub fn Plant.weight_of(self, code: Code) -> Int { @batch(code).drawn.size }

pub fn Plant.lot_in_bin(self, bin: Bin) -> Int { @bins[Int(bin)].count(grain => grain) }

pub fn Plant.lot_in_batch(self, code: Code) -> Int { @batch(code).drawn.count(grain => grain) }

pub fn Plant.lot_in_shipment(self, id: Int) -> Int { @shipped[id].count(grain => grain) }
