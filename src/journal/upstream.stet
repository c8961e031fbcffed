// Reads just the part of the history that could have brought a lot to one bin. The checks on an
// operator have to be quick on a plant of any age, since one that takes over 2 s loses to every
// other write, however often it's tried.
//
// The query has four stages. It's one statement, since nesting them took longer to plan.
// 1. A `stretch` is the time between two cleanouts of a bin, up to `at` at the latest. It finds the
//    bin's own, and goes back to each that may have fed one that it has found.
// 2. `first_pour` is when one of the lots was first poured into a stretch. Nothing before that
//    matters. Usually none was, and then no more is read.
// 3. `inflow` has the transfers, the reworks and the lots' pours into each stretch from then on.
// 4. To those it adds the draws of the batches that were reworked, and `opening_cleanouts`.
part of journal

const traced_columns: Sql = "at, kind, lot, from_bin, to_bin, batch, grams"

// Several stretches may be of one bin, and without the cleanouts between them, the lot would seem
// to stay on from one to the next. A stretch already has the bin and the time of the cleanout that
// began it, which is all that there is to one, so its row is made up here and not read again.
const opening_cleanouts: Sql = """
  select since, 'cleanout', null, bin, null, null, null from stretch, first_pour
  where first_pour.at < since
  """

// The movements that decide whether any of the lots is in the bin at `at`, in time order.
//
// Sorting by `at` is enough, since the checks only ask where a lot could have reached. Movements of
// one moment share no bin, and a rework is later than its batch's draws, so none of them can bring
// the lot to another. A report needs `time_order` because it also works out limits, and those
// depend on how much of the lot has been poured anywhere so far.
fn ways_into(
  operator: Operator,
  edit tx: Tx,
  lots: [Code],
  bin: Code,
  at: Moment,
) -> List<Movement> {
  if lots.is_empty() { return [] }

  // Postgres takes a recursive query to be huge, and would spend most of the time compiling it.
  tx.execute("set local jit = off")
  movements = access.movements(operator)
  cleanouts = movements.where("kind = 'cleanout' and at <= {at}")
  rows = tx.all<Columns>("""
    -- 1. The bin's own stretch, and then those that fed each.
    with recursive stretch (bin, since, until) as (
      select {bin}::text, coalesce(max(at), '-infinity'), {at}::timestamptz
      from {cleanouts} where from_bin = {bin}
      union
      select source.bin, start.at,
        (select coalesce(min(at), {at}) from {cleanouts}
          where from_bin = source.bin and at > start.at)
      from stretch,
        -- Each bin that was transferred from, and each batch that was reworked. Taking all of a
        -- feeder's movements together keeps a long stretch quick.
        lateral (
          select from_bin, batch, min(at) as first, max(at) as last from {movements}
          where kind <> 'pour' and to_bin = stretch.bin
            and at between stretch.since and stretch.until
          group by from_bin, batch) feeder,
        -- The feeder itself if it's a bin, and otherwise each bin that it was drawn from.
        lateral (
          select feeder.from_bin as bin, feeder.first, feeder.last where feeder.batch is null
          union all
          select from_bin, min(at), max(at) from {movements}
          where kind = 'draw' and batch = feeder.batch group by from_bin) source,
        -- The start of each of that bin's stretches over that time.
        lateral (
          select coalesce(max(at), '-infinity') as at from {cleanouts}
          where from_bin = source.bin and at < source.first
          union all
          select at from {cleanouts}
          where from_bin = source.bin and at between source.first and source.last) start
    ),
    -- 2. When the lots first came into any of them.
    first_pour as materialized (
      select min(pours.at) as at from stretch, lateral (
        select min(at) as at from {movements}
        where kind = 'pour' and lot = any({lots}) and to_bin = stretch.bin
          and at between stretch.since and stretch.until) pours
    ),
    -- 3. What went into them since.
    inflow as (
      select found.* from first_pour, stretch, lateral (
        select {traced_columns} from {movements}
        where (kind <> 'pour' or lot = any({lots})) and to_bin = stretch.bin
          and at between greatest(stretch.since, first_pour.at) and stretch.until
        order by at) found
      where first_pour.at <= stretch.until
    )
    -- 4. The answer.
    select {traced_columns} from inflow
    union all
    select {traced_columns} from {movements}
    where kind = 'draw' and batch = any(array(select batch from inflow where kind = 'rework'))
    union all {opening_cleanouts}
    order by at
    """)
  rows.map(columns => columns.stored_movement())
}
