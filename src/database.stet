// The tables, and the rules that the database keeps whichever route or program writes to it.
import server/db
import server/db_rules
import server/idempotency_sql

pub type Migrations {}

// At startup the server runs any of these that it hasn't run before. To change a table, add a step
// at the end, and never edit one that has run.
pub Migrations is db.Schema {
  steps = [
    // Another app has another id, so neither starts on the other's database. Only change it if you
    // copy this project to begin a new app.
    db.app_id("f317e72ac32ca96d"),
    idempotency_sql.create_table,
    db.step(
      "create_account",
      """
        create table account (
          id bigserial primary key,
          name text not null,
          role text not null,
          token_hash bytea unique);
        insert into account (name, role) values ('admin', 'manager')
        """,
    ),
    db.step("create_bin", "create table bin (code text primary key, name text not null)"),
    db.step(
      "create_lot",
      """
        create table lot (
          code text primary key,
          ingredient text not null,
          supplier text not null,
          grams bigint not null check (grams between 1 and 1000000000))
        """,
    ),
    db.step("create_batch", "create table batch (code text primary key, product text not null)"),
    db.step(
      "create_movement",
      """
        create table movement (
          id bigserial primary key,
          at timestamptz not null,
          kind text not null check (kind in ('pour', 'draw', 'transfer', 'cleanout')),
          lot text references lot check ((lot is not null) = (kind = 'pour')),
          from_bin text references bin check ((from_bin is null) = (kind = 'pour')),
          to_bin text references bin check ((to_bin is not null) = (kind in ('pour', 'transfer'))),
          batch text references batch check ((batch is not null) = (kind = 'draw')),
          grams bigint check ((grams is null) = (kind = 'cleanout')),
          recorded_by bigint not null references account,
          recorded_at timestamptz not null default now(),
          replaces bigint unique references movement,
          voided_by bigint references account,
          voided_at timestamptz,
          void_reason text,
          check (num_nulls(voided_by, voided_at, void_reason) in (0, 3)),
          check (grams between 1 and 1000000000),
          check (from_bin <> to_bin));
        create index on movement (at, id);
        create index on movement (from_bin, at, id);
        create index on movement (to_bin, at, id);
        create index on movement (lot);
        create index on movement (batch)
        """,
    ),

    // With this, each bin's movements have one order, whatever order they were entered in.
    db_rules.on_insert(
      "one_movement_at_a_time",
      "movement",
      """
        not exists (
          select 1 from movement other
          where other.at = new.at and other.id <> new.id and other.voided_at is null
            and (other.from_bin in (new.from_bin, new.to_bin)
              or other.to_bin in (new.from_bin, new.to_bin)))
        """,
      message: "That bin already has a movement at that time. If this is another, give it its own.",
    ),
    db_rules.always(
      "pours_fit_their_lot",
      "lot",
      """
        grams >= (
          select coalesce(sum(grams), 0) from movement
          where movement.lot = lot.code and movement.voided_at is null)
        """,
      message: "The lot's pours would add up to more than it weighs.",
    ),
    db.step(
      "create_recall",
      """
        create table recall (
          lot text primary key references lot,
          reason text not null,
          recorded_by bigint not null references account,
          recorded_at timestamptz not null default now())
        """,
    ),
    db.step("create_customer", "create table customer (code text primary key, name text not null)"),
    db.step(
      "create_shipment",
      """
        create table shipment (
          id bigserial primary key,
          note text not null,
          customer text not null references customer,
          batch text not null references batch,
          grams bigint not null check (grams between 1 and 1000000000),
          shipped_on date not null,
          recorded_by bigint not null references account,
          recorded_at timestamptz not null default now(),
          voided_by bigint references account,
          voided_at timestamptz,
          void_reason text,
          check (num_nulls(voided_by, voided_at, void_reason) in (0, 3)));
        create unique index shipped_once on shipment (note, batch) where voided_at is null;
        create index on shipment (customer, id);
        create index on shipment (batch, id)
        """,
    ),

    // Product with no draw behind it would be called clear, wherever it had come from.
    db_rules.always(
      "shipments_fit_their_batch",
      "batch",
      """
        (select coalesce(sum(grams), 0) from shipment
          where shipment.batch = batch.code and shipment.voided_at is null)
        <= (select coalesce(sum(grams), 0) from movement
          where movement.batch = batch.code and movement.voided_at is null)
        """,
      message: "The batch's shipments would add up to more than its draws.",
    ),
    db_rules.on_delete("movement_is_kept", "movement", "false"),
    db_rules.on_update(
      "movement_is_only_voided",
      "movement",
      """
        old.voided_at is null
          and (new.id, new.at, new.kind, new.lot, new.from_bin, new.to_bin, new.batch, new.grams,
            new.recorded_by, new.recorded_at, new.replaces)
          is not distinct from
          (old.id, old.at, old.kind, old.lot, old.from_bin, old.to_bin, old.batch, old.grams,
            old.recorded_by, old.recorded_at, old.replaces)
        """,
    ),
    db_rules.on_delete("shipment_is_kept", "shipment", "false"),
    db_rules.on_update(
      "shipment_is_only_voided",
      "shipment",
      """
        old.voided_at is null
          and (new.id, new.note, new.customer, new.batch, new.grams, new.shipped_on,
            new.recorded_by, new.recorded_at)
          = (old.id, old.note, old.customer, old.batch, old.grams, old.shipped_on,
            old.recorded_by, old.recorded_at)
        """,
    ),

    // A stored token for the admin would work beside ADMIN_TOKEN, and outlast a change to it.
    db.step("end_stored_admin_token", "update account set token_hash = null where id = 1"),
    db_rules.always(
      "admin_token_is_not_stored",
      "account",
      "id <> 1 or token_hash is null",
      message: "The admin's token is the ADMIN_TOKEN setting. To end it, change that and restart.",
    ),

    // An older build can't read a rework, and would check a late cleanout without it. The checks
    // that are dropped have the names that Postgres gave them.
    db.step(
      "allow_rework",
      """
        alter table movement
          drop constraint movement_kind_check,
          add constraint movement_kind_check
            check (kind in ('pour', 'draw', 'transfer', 'cleanout', 'rework')) not valid,
          drop constraint movement_check1,
          add constraint movement_check1
            check ((from_bin is null) = (kind in ('pour', 'rework'))) not valid,
          drop constraint movement_check2,
          add constraint movement_check2
            check ((to_bin is not null) = (kind in ('pour', 'transfer', 'rework'))) not valid,
          drop constraint movement_check3,
          add constraint movement_check3
            check ((batch is not null) = (kind in ('draw', 'rework'))) not valid
        """,
    ).block_rollback(),
    db.step(
      "validate_allow_rework",
      """
        alter table movement
          validate constraint movement_kind_check,
          validate constraint movement_check1,
          validate constraint movement_check2,
          validate constraint movement_check3
        """,
    ),

    // `shipments_fit_their_batch` takes a rework for a draw, so it's only enough for a batch that
    // has none. This is the rule for the others.
    db_rules.always(
      "reworks_fit_their_batch",
      "batch",
      """
        (select sum(grams) filter (where kind = 'rework') is null
          or sum(case kind when 'draw' then grams else -grams end) >= (
            select coalesce(sum(grams), 0) from shipment
            where shipment.batch = batch.code and shipment.voided_at is null)
        from movement where movement.batch = batch.code and movement.voided_at is null)
        """,
      message: "The batch's shipments and reworks would add up to more than its draws.",
    ),

    // Otherwise the same grams could be drawn for one batch twice, and exceed its limit.
    db_rules.always(
      "reworks_follow_their_draws",
      "batch",
      """
        (select
          (min(at) filter (where kind = 'rework') > max(at) filter (where kind = 'draw')) is not false
        from movement where movement.batch = batch.code and movement.voided_at is null)
        """,
      message: "A batch's reworks have to be later than all of its draws. Packing that goes on after a rework takes a new batch code.",
    ),

    // The route checks this first, so that it can say why with a 403.
    db_rules.on_update(
      "operator_voids_only_a_slip",
      "movement",
      """
        new.voided_by is null
          or exists (select 1 from account where account.id = new.voided_by and role = 'manager')
          or (new.voided_by = old.recorded_by and now() <= old.recorded_at + interval '15 minutes')
        """,
    ),

    // These find a bin's cleanouts and pours without going through its draws and transfers.
    db.step(
      "index_cleanouts",
      """
        create index concurrently if not exists cleanout_by_bin on movement (from_bin, at)
        where kind = 'cleanout'
        """,
    ),
    db.step(
      "index_pours",
      """
        create index concurrently if not exists pour_by_bin on movement (to_bin, at)
        where kind = 'pour'
        """,
    ),
    db.step(
      "create_refused_pour",
      """
        create table refused_pour (
          lot text not null references lot,
          at timestamptz not null,
          bin text not null references bin,
          grams bigint not null check (grams between 1 and 1000000000),
          recorded_by bigint not null references account,
          primary key (lot, at, bin, grams))
        """,
    ),
  ]
}
