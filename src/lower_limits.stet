// The lower limits. By the books, a batch has at least as much of the lot as other material
// couldn't have made up, across all of its draws. So the question is how much other material,
// meaning any that isn't the lot, could have reached those. The parts in lower_limits/ answer it:
//
// 1. A `Network` has the routes that other material could take. Each movement is a step or two, and
//    parcels are what passes from step to step. `Dilution` builds it from the history.
// 2. The `Search` steers as much other material to one batch's draws as it can. Where no more can
//    get through, some steps have run dry.
// 3. A `Cut` takes those steps, and adds up the most that could have entered them, or gone round
//    them. The batch has no more other material than that, which gives its limit.
//
// The network and the cut are proved, and the search isn't. It only proposes steps, and a cut is
// safe for any, so a mistake in the search can make a limit too low but never too high. If it
// brought as much as the cut allows, no other cut could allow less, and the limit is the highest.
// Otherwise it ran out of `Effort`, and the limit is marked as cut short.
//
// Two things are kept from batch to batch, so that a long run isn't searched from its start each
// time. The search keeps its flow, and each set of bins keeps its last cut.
part of tracing

// If `is_cut_short`, the books may allow a higher limit.
data LowerLimit { grams: Int, is_cut_short: Bool }

// A limit for each batch that the trace doesn't call clear.
fn lower_limits(trace: Trace, history: [Movement], effort: Effort) -> Map<Code, LowerLimit> {
  claim every real: Reality {
    if real.explains(trace.lot, history) and real.fits_the_books() {
      every batch, least in result { least.grams <= real.in_batch(history.size, batch) }
    }
  }

  dilution = Dilution.of(trace.lot, history)
  var search = Search(dilution.network, dilution.batches, effort), limits = Map<Code, LowerLimit>()
  var cuts = Map<List<Code>, Cut>()  // by the bins that a batch was drawn from

  for (batch, _) in in_search_order(trace, dilution, search) {
    invariant every real: Reality {
      if real.explains(trace.lot, history) and real.fits_the_books() {
        (every _, cut in cuts { cut.holds(dilution.network, real) })
          and every code, least in limits { least.grams <= real.in_batch(history.size, code) }
      }
    }

    drawn = dilution.batches[batch]
    takers = search.begin(drawn.parcels)
    edit cut = cuts.get_or_insert(Set.of(drawn.bins).keys().sorted(), Cut {})
    most = cut.update(edit search, dilution.network, drawn.parcels)
    is_cut_short = search.grams_brought() < most
    search.finish(drawn.parcels, takers)
    limits[batch] = LowerLimit { grams: drawn.grams - most, is_cut_short }
  }

  limits
}

// The batches that aren't clear, each with its last draw's parcel. The search has to finish with a
// batch before it brings anything through that batch's reworks, so they go in order of those draws.
// Taking one group at a time keeps it in the CPU's cache.
fn in_search_order(trace: Trace, dilution: Dilution, search: Search) -> List<(Code, Size)> {
  var affected = dilution.batches.filter_map((batch, drawn) => {
    if trace.batch(batch).status() == :clear { none } else { (batch, try drawn.parcels.last()) }
  })

  // Sorts are stable, so the second keeps each group's batches in the order of the first.
  affected.sort_by_int(entry => entry.1)
  affected.sort_by_int(entry => search.group_of([entry.1]))
  affected
}
