// Finds the cut that gives a batch its highest lower limit, by steering as much other material into
// the batch as can get there. That's a maximum flow, and the steps that run dry are a minimum cut.
part of tracing

// How many steps the search may look at. Most draws need a few, but one may need all since the lot
// was poured, and so a long run can be quadratic. Each draw brings some effort of its own, and the
// rest is its group's. That goes by the group's own size, so that no group can spoil another's
// limits, and a report on any number of them is still quick.
//
// A group's size is its steps. A transfer or a rework is two, and so is a draw of a reworked batch.
// These were measured, counting a group's movements and affected batches since it was last clean:
// - No search was cut short in a group of 200 movements or fewer.
// - Nor was one in runs of up to 12,000 batches or a million movements, where batches are packed in
//   turn from one bin that only pours fill, or from a hopper that a silo tops up by the same weight
//   for each draw, or where each is reworked into the next.
// - Others can be from about 100 batches, or sooner if batches × movements is over 10 million.
// - If transfers are far smaller than draws, one can be from just over 200 movements.
data Effort {
  per_draw: Int = 100,
  per_group: Int = 250_000,
  per_step: Int = 100,
  most_per_group: Int = 20_000_000,
}

// One batch's flow is where the next one's starts, so material that's brought from far back stays
// near at hand. For each batch, call `begin`, then `find_dry` once or more, and then `finish`.
type Search {
  effort: Effort,
  effort_left: Int = 0,
  groups: List<Size>,    // by step
  efforts: List<Int>,    // what's left, by group
  visits: List<Visit>,   // by step
  flows: List<Int>,      // by parcel
  taken_by: List<Size>,  // by parcel
  brought: Int = 0,      // to this batch's draws
  round: Int = 0,
  queue: List<Size> = [],
}

data Visit {
  spare: Int,  // Other material that has got this far, and isn't going anywhere yet.
  seen_in: Int = 0,
  is_dry: Bool = false,
  is_in_a_cut: Bool = false,
  by_parcel: Size = nothing,  // The way from here toward the draw, in the last round that saw it.
}

// One search stops once the batch has `enough`, and doesn't go through steps that are closed.
data Goal { enough: Int, closed_before: Size? = none }

fn Search.new(network: Network, batches: Map<Code, Drawn>, effort: Effort) -> Search {
  var taken_by = List<Size>.filled(network.parcels.size, 0)
  for index, step in network.steps {
    taken_by[step.held] = index
    taken_by[step.added] = index
  }

  groups = groups_of(network, batches)
  var efforts = List.filled(groups.size, effort.per_group)
  for group in groups {
    efforts[group] = min(efforts[group] + effort.per_step, effort.most_per_group)
  }

  Search {
    effort,
    groups,
    efforts,
    visits: network.steps.map(step => Visit { spare: step.fresh }),
    flows: List.filled(network.parcels.size, 0),
    taken_by,
  }
}

// Numbers the steps, so that those which are linked by a parcel or by a batch have one number.
fn groups_of(network: Network, batches: Map<Code, Drawn>) -> List<Size> {
  var linked = UnionFind()
  for index, step in network.steps {
    for parcel in [step.held, step.added] {
      if parcel != nothing { _ = linked.union(index, maker_of(parcel)) }
    }
  }

  for _, drawn in batches {
    for parcel in drawn.parcels {
      _ = linked.union(maker_of(drawn.parcels[0]), maker_of(parcel))
    }
  }

  linked.labels(network.steps.size)
}

// A reworked batch has to be searched before any that's drawn after its reworks. Until `finish`,
// the flow ends at its draws, so this returns the steps that would take it further.
fn Search.begin(edit self, drawn: [Size]) -> List<Size> {
  @effort_left = max(@efforts[@group_of(drawn)], 0) + @effort.per_draw * drawn.size
  @brought = 0
  drawn.map(parcel => replace(edit @taken_by[parcel], 0))
}

fn Search.finish(edit self, drawn: [Size], takers: [Size]) {
  @efforts[@group_of(drawn)] = @effort_left
  for index, parcel in drawn {
    @taken_by[parcel] = takers[index]
    @visits[maker_of(parcel)].spare += replace(edit @flows[parcel], 0)
  }
}

fn Search.group_of(self, drawn: [Size]) -> Size { @groups[maker_of(drawn[0])] }

// ## What a cut needs

// How much other material has reached this batch's draws.
fn Search.grams_brought(self) -> Int { @brought }

fn Search.mark_in_a_cut(edit self, steps: [Size]) {
  for step in steps { @visits[step].is_in_a_cut = true }
}

// It may be in another cut than the one that's being extended, and then that won't be tight.
fn Search.is_closed(self, step: Size, closed_before: Size?) -> Bool {
  closed_before is some(first_open) and step < first_open and @visits[step].is_in_a_cut
}

// The step that takes the parcel in, or if none does, the one that made it.
fn Search.last_step_of(self, parcel: Size) -> Size { max(maker_of(parcel), @taken_by[parcel]) }

// Brings other material to the draws until they have enough, and returns the steps that ran dry, in
// time order. If the effort runs out there are none, so each draw counts alone.
fn Search.find_dry(edit self, network: Network, drawn: [Size], goal: Goal) -> List<Size> {
  var dry = List<Size>()
  for parcel in drawn { @fill(network, parcel, goal, edit dry) }
  for step in dry { @visits[step].is_dry = false }
  if @effort_left < 0 { return [] }
  dry.sort_by_int(step => step)
  dry
}

// ## Steering the flow

// Brings other material to one draw, until it's full or no more can reach it.
fn Search.fill(edit self, network: Network, parcel: Size, goal: Goal, edit dry: List<Size>) {
  draw = maker_of(parcel)
  while @brought < goal.enough
      and @room_in(network, parcel) > 0
      and not @visits[draw].is_dry
      and @effort_left >= 0 {
    if not @finds_spare(network, draw, goal.closed_before) {
      for step in @queue { @visits[step].is_dry = true }
      dry.extend(@queue)
      return
    }

    for index in reverse 1..@queue.size { @pass_on(network, @queue[index]) }
    left_behind = @queue.filter(step => @visits[step].spare > 0).sorted()
    for step in left_behind { @keep_in_bin(network, step, draw) }

    grams = min(@visits[draw].spare, @room_in(network, parcel))
    @visits[draw].spare -= grams
    @flows[parcel] += grams
    @brought += grams
  }
}

// Looks outward from the draw, back along parcels that have room, and forward along those whose
// flow could be taken back. It leaves the steps that it saw in the queue. Once it finds spare
// material it looks as far again, so that the next draws needn't each come back for their own.
fn Search.finds_spare(edit self, network: Network, draw: Size, closed_before: Size?) -> Bool {
  @round += 1
  @queue.clear()
  @see(draw, nothing)
  var next = 0, nearest: Int? = none
  while next < @queue.size and @effort_left >= 0 {
    at = @queue[next]
    if nearest is none and @visits[at].spare > 0 { nearest = next }
    if nearest is some(found) and next >= 2 * found { break }
    next += 1
    @effort_left -= 1
    if @is_closed(at, closed_before) { continue }
    for parcel in [network.steps[at].held, network.steps[at].added] {
      if @room_in(network, parcel) > 0 { @see(maker_of(parcel), parcel) }
    }

    for parcel in [kept_by(at), moved_by(at)] {
      if @flows[parcel] > 0 { @see(@taken_by[parcel], parcel) }
    }
  }

  nearest is not none
}

// For the batch's own draws, `taken_by` leads to the first step, which is a dead end.
fn Search.see(edit self, step: Size, by_parcel: Size) {
  edit visit = @visits[step]
  if step == maker_of(nothing) or visit.is_dry or visit.seen_in == @round { return }
  visit.seen_in = @round
  visit.by_parcel = by_parcel
  @queue.push(step)
}

// Moves what it can of a step's spare material one step nearer the draw.
fn Search.pass_on(edit self, network: Network, from: Size) {
  Visit { spare, by_parcel: parcel, .. } = @visits[from]
  if maker_of(parcel) == from {
    @send(parcel, min(spare, @room_in(network, parcel)))
  } else {
    @send(parcel, -min(spare, @flows[parcel]))
  }
}

// The shortest way to the draw may be by a small transfer. What didn't fit stays in its bin for as
// long as it can, which brings it near for the next draws.
fn Search.keep_in_bin(edit self, network: Network, from: Size, draw: Size) {
  var at = from
  loop {
    kept = kept_by(at)
    next = @taken_by[kept]
    grams = min(@visits[at].spare, @room_in(network, kept))
    if grams == 0 or not (at < next <= draw) or @visits[next].seen_in != @round { return }
    @send(kept, grams)
    at = next
  }
}

fn Search.room_in(self, network: Network, parcel: Size) -> Int {
  network.parcels[parcel].most_other - @flows[parcel]
}

// Moves spare material along a parcel, or back if `grams` is negative.
fn Search.send(edit self, parcel: Size, grams: Int) {
  @flows[parcel] += grams
  @visits[maker_of(parcel)].spare -= grams
  @visits[@taken_by[parcel]].spare += grams
}
