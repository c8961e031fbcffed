// A plain model of the service, which keeps its records in lists. It's written from the words of
// SPEC.md, NOTES.md and README.md, and shares no code with the server.
import ./fixtures { cleanout, draw, pour, rework, transfer }
import ./mixings
import ./movement { Movement }
import ./plant { Bin, Buyer, Few, Made }

pub type Lot = l | m

pub fn Lot.code(self) -> Text { @name.upper_ascii() }

pub type Deed =
  | add(Lot, Bin, Few)
  | fill(Bin, Made, Few)
  | move(Bin, Bin, Few)
  | clean(Bin)
  | tip(Made, Bin, Few)

pub type Minute = Int where 0 <= it <= 19
pub data Done { at: Minute, deed: Deed }

pub type Note = first | second | third
pub data Sale { note: Note, buyer: Buyer, made: Made, grams: Few }

// A transfer within one bin can't be written as a Movement. A plain test has it refused.
pub fn Deed.is_nonsense(self) -> Bool { self is :move(from, to, _) and from == to }

pub fn Deed.movement(self) -> Movement {
  match self {
    :add(lot, bin, grams) => pour(lot.code(), bin.code(), grams)
    :fill(bin, made, grams) => draw(bin.code(), made.code(), grams)
    :move(from, to, grams) => transfer(from.code(), to.code(), grams)
    :clean(bin) => cleanout(bin.code())
    :tip(made, bin, grams) => rework(made.code(), bin.code(), grams)
  }
}

fn Deed.bins(self) -> List<Bin> {
  match self {
    :add(_, bin, _) | :fill(bin, _, _) | :clean(bin) | :tip(_, bin, _) => [bin]
    :move(from, to, _) => [from, to]
  }
}

fn Deed.source(self) -> Bin? {
  match self {
    :fill(from, _, _) | :move(from, _, _) => from
    :add(_, _, _) | :clean(_) | :tip(_, _, _) => none
  }
}

// ## What's accepted

// A record that the server accepted, under the id that it gave. `is_slip` is whether the operator
// recorded it in the last 15 minutes.
pub data Kept<T> { id: Int, record: T, is_void: Bool = false, is_slip: Bool = false }

pub data Books {
  weights: [Int; 2],
  movements: List<Kept<Done>> = [],
  sales: List<Kept<Sale>> = [],
  withdrawn: List<Lot> = [],
  refused: List<(Done, Int)> = [],  // Pours that exceeded their lot, and who sent each.
}

fn counted<T: Copy>(all: [Kept<T>]) -> List<T> {
  all.filter(kept => not kept.is_void).map(kept => kept.record)
}

pub fn Books.are_valid(self) -> Bool {
  (done, sales) = (counted(@movements), counted(@sales))
  Lot.all.all(lot => @poured(lot) <= @weights[Int(lot)])
    and done.all(one => one.deed.bins().all(bin => {
      done.count(other => other.at == one.at and other.deed.bins().has(bin)) == 1
    }))
    and sales.all(
      one => sales.count(other => (other.note, other.made) == (one.note, one.made)) == 1
    )
    and Made.all.all(made => @shipped(made) + @reworked(made) <= @drawn(made))
    and done.all(one => {
      :tip(made, _, _) = one.deed else return true
      not done.any(other => other.deed is :fill(_, into, _) and into == made and other.at >= one.at)
    })
}

// Whether it's a pour that's refused for its weight. One with no moment of its own is refused for
// that instead.
pub fn Books.is_over_its_lot(self, new: Done) -> Bool {
  :add(lot, bin, grams) = new.deed else return false
  @poured(lot) + grams > @weights[Int(lot)]
    and not counted(@movements).any(done => done.at == new.at and done.deed.bins().has(bin))
}

// The minute, bin, weight and first sender of each of the lot's refused pours that's still missing.
pub fn Books.refused_pours(self, wanted: Lot) -> List<(Minute, Bin, Few, Int)> {
  var listed = List<(Minute, Bin, Few, Int)>()
  for (done, sender) in @refused {
    :add(lot, bin, grams) = done.deed else continue
    is_repeat = listed.any(entry => (entry.0, entry.1, entry.2) == (done.at, bin, grams))
    is_recorded = counted(@movements).any(other => {
      other.at == done.at and other.deed is :add(same, into, _) and (same, into) == (lot, bin)
    })

    if lot == wanted and not is_repeat and not is_recorded {
      listed.push((done.at, bin, grams, sender))
    }
  }

  listed.sorted_by(entry => (entry.0, Int(entry.1), entry.2))
}

// Whether it's a cleanout of a bin that's suspect for a withdrawn lot, and that something leaves
// before its next cleanout.
pub fn Books.needs_manager(self, new: Done) -> Bool {
  :clean(bin) = new.deed else return false
  recall = Recall { books: self }
  @withdrawn.any(lot => recall.has_path(bin, new.at + 1, lot)) and counted(@movements).any(done => {
    done.at > new.at and done.deed.source() == bin and not recall.is_wiped(bin, new.at, done.at)
  })
}

// Whether it's a pour of a withdrawn lot, a draw or a transfer from a bin that's then suspect for
// one, or a rework of a batch that isn't clear of one.
pub fn Books.could_carry_a_withdrawn_lot(self, done: Done) -> Bool {
  recall = Recall { books: self }
  @withdrawn.any(lot => match done.deed {
    :add(poured, _, _) => poured == lot
    :fill(bin, _, _) | :move(bin, _, _) => recall.has_path(bin, done.at, lot)
    :tip(made, _, _) => recall.is_reached(made, lot)
    :clean(_) => false
  })
}

// Without a `before`, it counts every pour.
pub fn Books.poured(self, lot: Lot, before: Int = 60) -> Int {
  counted(@movements).sum(done => {
    if done.deed is :add(from, _, grams) and from == lot and done.at < before { grams } else { 0 }
  })
}

fn Books.drawn(self, made: Made) -> Int {
  counted(@movements)
    .sum(done => if done.deed is :fill(_, into, grams) and into == made { grams } else { 0 })
}

fn Books.shipped(self, made: Made) -> Int {
  counted(@sales).filter(sale => sale.made == made).sum(sale => sale.grams)
}

fn Books.reworked(self, made: Made) -> Int {
  counted(@movements)
    .sum(done => if done.deed is :tip(from, _, grams) and from == made { grams } else { 0 })
}

// The grams of these batches that are shipped, reworked and on hand.
pub fn Books.stock(self, batches: [Made]) -> [Int; 3] {
  (shipped, reworked) = (batches.sum(made => @shipped(made)), batches.sum(made => @reworked(made)))
  [shipped, reworked, batches.sum(made => @drawn(made)) - shipped - reworked]
}

// ## What's reported of lot L

pub data Mix { grams: Int = 0, most: Int = 0 }

// The books, and perhaps an extra cleanout just after some minute.
pub data Recall { books: Books, extra: (Bin, Minute)? = none }

fn Recall.is_wiped(self, bin: Bin, after: Int, before: Int) -> Bool {
  (@extra is some((cleaned, at)) and cleaned == bin and after <= at < before)
    or counted(@books.movements).any(done => done.deed == :clean(bin) and after < done.at < before)
}

// Searches back from a bin at some minute, for a way to a pour of the lot.
pub fn Recall.has_path(self, bin: Bin, at: Int, sought: Lot = :l) -> Bool {
  counted(@books.movements).any(done => {
    done.at < at and not @is_wiped(bin, done.at, at) and match done.deed {
      :add(lot, into, _) => lot == sought and into == bin
      :move(from, into, _) => into == bin and @has_path(from, done.at, sought)
      :tip(made, into, _) => into == bin and @is_reached(made, sought)
      else => false
    }
  })
}

fn Recall.is_reached(self, made: Made, sought: Lot = :l) -> Bool {
  counted(@books.movements).any(done => {
    done.deed is :fill(bin, into, _) and into == made and @has_path(bin, done.at, sought)
  })
}

// What a bin held just before some minute, worked back from its last movement.
pub fn Recall.held(self, bin: Bin, at: Int) -> Mix {
  last = counted(@books.movements)
      .filter(done => done.at < at and done.deed.bins().has(bin))
      .max_by(done => done.at)
    else return Mix {}
  if @is_wiped(bin, last.at, at) { return Mix {} }

  had = @held(bin, last.at)
  match last.deed {
    :clean(_) => Mix {}
    :add(:l, _, grams) => Mix { grams: had.grams + grams, most: had.most + grams }
    :add(:m, _, grams) => Mix { ..had, grams: had.grams + grams }
    :move(from, to, grams) if to == bin => @with_some(had, @held(from, last.at), grams, last.at)
    :tip(made, _, grams) => @with_some(had, @batch(made), grams, last.at)
    :move(_, _, grams) | :fill(_, _, grams) => Mix {
      grams: max(had.grams - grams, 0),
      most: had.most,
    }
  }
}

// Adds `grams` from a bin or a batch, which may bring all of the lot that it may have.
fn Recall.with_some(self, had: Mix, source: Mix, grams: Int, at: Int) -> Mix {
  Mix {
    grams: had.grams + grams,
    most: min(had.most + min(source.most, grams), @books.poured(:l, before: at)),
  }
}

pub fn Recall.batch(self, made: Made) -> Mix {
  var mix = Mix {}
  for done in counted(@books.movements).sorted_by(done => done.at) {
    if done.deed is :fill(bin, into, grams) and into == made {
      mix = @with_some(mix, @held(bin, done.at), grams, done.at)
    }
  }

  mix
}

fn Recall.least(self, made: Made) -> Int {
  var done = counted(@books.movements)
  if @extra is some((bin, at)) { done.push(Done { at, deed: :clean(bin) }) }
  mixings.least_in(made.code(), done.sorted_by(one => one.at).map(one => one.deed.movement()))
}

pub fn Recall.status(self, made: Made) -> Str {
  if not @is_reached(made) { return "clear" }
  if @least(made) > 0 { "certainly_affected" } else { "possibly_affected" }
}

pub fn Recall.finding(self, made: Made) -> Text {
  mix = @batch(made)
  "{@status(made)} {@least(made)}..{mix.most} of {mix.grams}"
}

pub fn Recall.to_return(self, buyer: Buyer) -> List<Kept<Sale>> {
  @books.sales.filter(kept => {
    not kept.is_void and kept.record.buyer == buyer and @status(kept.record.made) != "clear"
  })
}

// The grams that are certainly affected, those that are possibly affected, and the upper limit.
pub fn Recall.quantities(self, buyer: Buyer) -> (Int, Int, Int) {
  sales = counted(@to_return(buyer))
  most = Made.all.sum(made => {
    min(@batch(made).most, sales.filter(sale => sale.made == made).sum(sale => sale.grams))
  })

  (
    sales.filter(sale => @status(sale.made) == "certainly_affected").sum(sale => sale.grams),
    sales.filter(sale => @status(sale.made) == "possibly_affected").sum(sale => sale.grams),
    min(most, @books.poured(:l)),
  )
}

// The id, minute, bin, batch and excess of each draw or transfer that took more than its bin held.
pub fn Recall.shortfalls(self) -> List<(Int, Minute, Bin, Made?, Int)> {
  in_order = @books.movements.sorted_by(kept => (kept.record.at, kept.id))
  in_order.filter(kept => not kept.is_void).filter_map(kept => {
    (bin, made, grams): (Bin, Made?, Few) = match kept.record.deed {
      :fill(from, into, grams) => (from, some(into), grams)
      :move(from, _, grams) => (from, none, grams)
      else => return none
    }

    excess = grams - @held(bin, kept.record.at).grams
    if excess > 0 { (kept.id, kept.record.at, bin, made, excess) } else { none }
  })
}

// The id, minute, batch, bin, weight and upper limit of each rework of a batch that isn't clear.
pub fn Recall.reworks(self) -> List<(Int, Minute, Made, Bin, Few, Int)> {
  @books.movements.sorted_by(kept => (kept.record.at, kept.id)).filter_map(kept => {
    :tip(made, bin, grams) = kept.record.deed else return none
    if kept.is_void or @status(made) == "clear" { return none }
    (kept.id, kept.record.at, made, bin, grams, min(Int(grams), @batch(made).most))
  })
}
