// The tables, and the rules that the database keeps whichever route or program writes to them.
import server/db
import server/db_rules
import server/idempotency_sql

pub type Migrations {}

// At startup the server runs any of these that it hasn't run before. To change a table, add a step
// at the end of `latest`, and never edit one that has run.
pub Migrations is db.Schema { steps = latest }

// ## The steps
// Each list before `latest` is all that an older build ran, and an upgrade test starts from it.
// Every rule here still stands, unless it's marked as retired.

pub const first_build: List<db.Step> = [
  db.app_id("c639c1e592754cef"),
  idempotency_sql.create_table,
  // Owner 1 is the foundry, and the others are its customers.
  db.step(
    "create_owner",
    """
      create table owner (id bigserial primary key, name text not null unique);
      insert into owner (name) values ('Foundry')
      """,
  ),
  db.step(
    "create_account",
    """
      create table account (
        id bigserial primary key,
        name text not null,
        role text not null check (role in ('customer', 'storekeeper', 'manager')),
        owner_id bigint not null references owner,
        token_hash bytea unique,
        constraint staff_belong_to_foundry check ((role = 'customer') = (owner_id <> 1)));
      insert into account (name, role, owner_id) values ('admin', 'manager', 1)
      """,
  ),
  db.step(
    "create_tool",
    """
      create table tool (
        id bigserial primary key,
        owner_id bigint not null references owner,
        kind text not null check (kind in ('pattern', 'plate', 'core_box', 'other')),
        tag text not null,
        name text not null,
        positions bigint check (positions >= 1),
        is_loose boolean not null,
        status text not null default 'stored'
          check (status in ('stored', 'returned', 'transferred', 'scrapped')),
        constraint only_plates_have_positions check ((kind = 'plate') = (positions is not null)),
        constraint only_patterns_are_loose check (kind = 'pattern' or not is_loose));
      create unique index tag_is_unique_in_store on tool (tag) where status = 'stored';
      create index tool_by_owner on tool (owner_id, id)
      """,
  ),
  db.step(
    "create_mount",
    """
      create table mount (
        pattern_id bigint primary key references tool,
        plate_id bigint not null references tool,
        position bigint not null check (position >= 1),
        constraint one_pattern_in_a_position unique (plate_id, position))
      """,
  ),
  db_rules.always(
    "mount_fits",
    "mount",
    """
      exists (
        select 1 from tool pattern
        where pattern.id = mount.pattern_id and pattern.kind = 'pattern'
          and pattern.status = 'stored')
      and exists (
        select 1 from tool plate
        where plate.id = mount.plate_id and plate.positions >= mount.position
          and plate.status = 'stored')
      """,
  ),
  db.step(
    "create_product",
    """
      create table product (
        id bigserial primary key,
        customer_id bigint not null references owner,
        name text not null,
        unique (customer_id, name));
      create index product_by_customer on product (customer_id, id)
      """,
  ),
  db.step(
    "create_tooling_set",
    """
      create table tooling_set (
        id bigserial primary key,
        product_id bigint not null references product);
      create index set_by_product on tooling_set (product_id);
      create table set_tool (
        set_id bigint not null references tooling_set on delete cascade,
        tool_id bigint not null references tool,
        primary key (set_id, tool_id));
      create index set_by_tool on set_tool (tool_id)
      """,
  ),
  // An empty set would count as complete.
  db_rules.always(
    "set_has_tools",
    "tooling_set",
    "exists (select 1 from set_tool where set_tool.set_id = tooling_set.id)",
  ),
  db.step(
    "create_casting_order",
    """
      create table casting_order (
        id bigserial primary key,
        product_id bigint not null references product,
        reference text not null,
        status text not null default 'open' check (status in ('open', 'closed')));
      create index order_by_product on casting_order (product_id, status)
      """,
  ),
  // This says what `tooling.stays_complete` does, and covers every write, not only a release.
  db_rules.always(
    "open_order_has_tooling",
    "product",
    """
      not exists (
        select 1 from casting_order
        where casting_order.product_id = product.id and casting_order.status = 'open')
      or exists (
        select 1 from tooling_set
        where tooling_set.product_id = product.id and not exists (
          select 1 from set_tool join tool on tool.id = set_tool.tool_id
          where set_tool.set_id = tooling_set.id and (
            tool.status <> 'stored'
            or tool.kind = 'pattern' and not tool.is_loose
              and not exists (select 1 from mount where mount.pattern_id = tool.id))))
      """,
    message: "That would leave an open order without a complete set of tooling.",
  ),
  db.step(
    "create_release",
    """
      create table release (
        id bigserial primary key,
        owner_id bigint not null references owner,
        action text not null check (action in ('return', 'transfer', 'scrap')),
        recipient text,
        status text not null default 'requested'
          check (status in ('requested', 'approved', 'completed', 'canceled')),
        requested_by bigint not null references account,
        requested_at timestamptz not null default now(),
        approved_by bigint references account,
        approved_at timestamptz,
        closed_by bigint references account,
        closed_at timestamptz,
        unique (owner_id, id));
      create index release_by_requester on release (requested_by, requested_at);

      alter table tool add unique (owner_id, id);
      drop index tool_by_owner;
      create table release_tool (
        release_id bigint not null,
        tool_id bigint not null,
        owner_id bigint not null,
        primary key (release_id, tool_id),
        constraint owns_the_release foreign key (owner_id, release_id)
          references release (owner_id, id),
        constraint owns_the_tool foreign key (owner_id, tool_id) references tool (owner_id, id));
      create index release_by_tool on release_tool (tool_id)
      """,
  ),
  db_rules.always(
    "approved_by_owner",
    "release",
    """
      status in ('requested', 'canceled') or exists (
        select 1 from account
        where account.id = release.approved_by and account.owner_id = release.owner_id
          and account.role <> 'storekeeper')
      """,
  ),
  retired_release_moves_forward,
  db_rules.on_insert(
    "tools_come_before_approval",
    "release_tool",
    "exists (select 1 from release where release.id = new.release_id and status = 'requested')",
  ),
  db_rules.on_update("listed_tools_are_fixed", "release_tool", "false"),
  // Retired by `create_lot`: the column `release.plan`, which is no longer read or written, and its
  // constraint `completed_has_plan`, which is dropped. What this adds to `tool` still stands.
  db.step(
    "complete_releases",
    """
      alter table release add plan jsonb,
        add constraint completed_has_plan check ((status = 'completed') = (plan is not null));
      alter table tool add release_id bigint,
        add constraint listed_in_release foreign key (release_id, id) references release_tool;
      create index tool_by_release on tool (release_id)
      """,
  ),
  retired_left_by_release,
  db_rules.on_update("stays_gone", "tool", "old.status = 'stored'"),
  db.step(
    "add_buyer",
    """
      alter table release add buyer_id bigint references owner check (buyer_id <> owner_id),
        add constraint transfer_has_destination
          check (num_nonnulls(recipient, buyer_id) = (action = 'transfer')::int)
      """,
  ),
  db_rules.on_update("buyer_is_fixed", "release", "new.buyer_id is not distinct from old.buyer_id"),
]

pub const before_lots = first_build + [
  db_rules.on_delete("listed_tools_stay_listed", "release_tool", "false"),
  db_rules.always(
    "completed_tools_have_left",
    "release_tool",
    """
      not exists (
        select 1 from release, tool
        where release.id = release_tool.release_id and tool.id = release_tool.tool_id
          and release.status = 'completed' and (
            tool.release_id is distinct from release.id
            or (release.action, tool.status) not in (
              ('return', 'returned'), ('transfer', 'transferred'), ('scrap', 'scrapped'))))
      """,
  ),
  db_rules.always(
    "one_pending_release",
    "tool",
    """
      1 >= (
        select count(*) from release_tool join release on release.id = release_tool.release_id
        where release_tool.tool_id = tool.id and release.status in ('requested', 'approved'))
      """,
  ),
  // Account 1's token is the setting ADMIN_TOKEN.
  db.step(
    "admin_has_one_token",
    """
      alter table account add constraint admin_has_one_token
        check (id <> 1 or token_hash is null) not valid;
      update account set token_hash = null where id = 1
      """,
  ),
  // A set can only swap a tool that was sold for one that its product's customer owns.
  db_rules.on_update(
    "bought_tool_is_for_buyer",
    "set_tool",
    """
      not exists (select 1 from tool where tool.id = old.tool_id and tool.status = 'transferred')
      or exists (
        select 1 from tooling_set
        join product on product.id = tooling_set.product_id
        join tool on tool.owner_id = product.customer_id
        where tooling_set.id = new.set_id and tool.id = new.tool_id)
      """,
  ),
]

pub const before_lapsed_tools = before_lots + [
  // A plan is now kept with its lot, and release.plan is no longer read. `plan_is_in_lots` stops
  // an older build that's still serving from completing a release without one.
  db.step(
    "create_lot",
    """
      alter table release drop constraint completed_has_plan,
        add constraint plan_is_in_lots check (plan is null) not valid;
      create table lot (
        release_id bigint not null references release,
        number bigint not null check (number >= 1),
        reference text,
        sent_by bigint not null references account,
        sent_at timestamptz default now(),
        plan jsonb not null,
        primary key (release_id, number));
      create table lot_tool (
        tool_id bigint constraint leaves_in_one_lot primary key,
        release_id bigint not null,
        number bigint not null,
        foreign key (release_id, number) references lot,
        constraint lot_is_from_release foreign key (release_id, tool_id) references release_tool);
      create index tool_by_lot on lot_tool (release_id, number);

      insert into lot (release_id, number, sent_by, sent_at, plan)
        select id, 1, closed_by, closed_at, plan from release where status = 'completed';
      insert into lot_tool (tool_id, release_id, number)
        select id, release_id, 1 from tool where release_id is not null
      """,
  ).block_rollback(),
  // A tool has left just if it's in a lot, and then in the way that was approved.
  db_rules.always(
    "left_in_lot",
    "tool",
    """
      status = 'stored' and release_id is null
        and not exists (select 1 from lot_tool where lot_tool.tool_id = tool.id)
      or exists (
        select 1 from lot_tool join release on release.id = lot_tool.release_id
        where lot_tool.tool_id = tool.id and lot_tool.release_id = tool.release_id
          and (release.action, tool.status) in (
            ('return', 'returned'), ('transfer', 'transferred'), ('scrap', 'scrapped')))
      """,
  ),
  // The last lot completes its release in the same transaction.
  db_rules.on_insert(
    "sent_while_approved",
    "lot_tool",
    """
      exists (
        select 1 from release
        where release.id = new.release_id and release.status in ('approved', 'completed'))
      """,
  ),
  db_rules.always(
    "sent_by_storekeeper",
    "lot",
    "exists (select 1 from account where account.id = lot.sent_by and role = 'storekeeper')",
  ),
  db_rules.always(
    "completed_by_storekeeper",
    "release",
    """
      status <> 'completed' or exists (
        select 1 from account where account.id = release.closed_by and role = 'storekeeper')
      """,
  ),
  // Counting is enough, since its lots have only its own tools, and each at most once.
  db_rules.always(
    "completed_when_all_have_left",
    "release",
    """
      (status = 'completed') = (
        (select count(*) from lot_tool where lot_tool.release_id = release.id)
          = (select count(*) from release_tool where release_tool.release_id = release.id))
      """,
  ),
  db_rules.on_update("lot_is_fixed", "lot", "false"),
  db_rules.on_update("sent_tools_are_fixed", "lot_tool", "false"),
  db_rules.on_delete("sent_tools_stay_sent", "lot_tool", "false"),
  db_rules.drop("left_by_release"),
  // The approvals that ended when tools were added to their releases.
  db.step(
    "create_lapsed_approval",
    """
      create table lapsed_approval (
        id bigserial primary key,
        release_id bigint not null,
        owner_id bigint not null,
        approved_by bigint not null references account,
        approved_at timestamptz,
        lapsed_at timestamptz not null default now(),
        foreign key (owner_id, release_id) references release (owner_id, id));
      create index lapsed_by_release on lapsed_approval (release_id)
      """,
  ),
  // A release only moves forward, except that an approval can lapse if it's kept on record.
  db_rules.on_update(
    "release_moves_in_order",
    "release",
    """
      new.action = old.action and new.recipient is not distinct from old.recipient and (
        (old.status, new.status) in (
          ('requested', 'approved'), ('approved', 'completed'),
          ('requested', 'canceled'), ('approved', 'canceled'))
        or (old.status, new.status) = ('approved', 'requested') and new.approved_by is null
          and exists (
            select 1 from lapsed_approval lapsed
            where lapsed.release_id = old.id and lapsed.approved_by = old.approved_by
              and lapsed.approved_at is not distinct from old.approved_at))
      """,
  ),
  db_rules.drop("release_moves_forward"),
]

const latest = before_lapsed_tools + [
  // The tools that a release's lapsed approvals were for. Nothing says which those were for an
  // approval that lapsed before this step, so it has none.
  db.step(
    "create_lapsed_tool",
    """
      create table lapsed_tool (
        release_id bigint not null,
        tool_id bigint not null,
        owner_id bigint not null,
        primary key (release_id, tool_id),
        foreign key (release_id, tool_id) references release_tool,
        foreign key (owner_id, release_id) references release (owner_id, id))
      """,
  ),
  // `router.change` gives an idempotency key one day, and has no setting for that. A later retry
  // would be done again, so this has the library's table keep each key until the year 9999.
  db.step(
    "keep_idempotency_keys",
    """
      create function keep_idempotency_key() returns trigger language plpgsql
        as 'begin new.until_ms := 253402300799000; return new; end';
      create trigger keep_idempotency_key before insert or update on acted_once
        for each row execute function keep_idempotency_key();
      update acted_once set until_ms = 253402300799000
      """,
  ),
]

// ## Retired rules
// A later step drops each of these. They keep their places above because they have run.

// `release_moves_in_order` replaced this, so that an approval can lapse.
const retired_release_moves_forward = db_rules.on_update(
  "release_moves_forward",
  "release",
  """
    (old.status, new.status) in (
      ('requested', 'approved'), ('approved', 'completed'),
      ('requested', 'canceled'), ('approved', 'canceled'))
    and new.action = old.action and new.recipient is not distinct from old.recipient
    """,
)

// This only let a tool leave by a completed release. `left_in_lot`, `sent_while_approved` and
// `sent_by_storekeeper` replaced it.
const retired_left_by_release = db_rules.always(
  "left_by_release",
  "tool",
  """
    status = 'stored' and release_id is null or status <> 'stored' and exists (
      select 1 from release join account on account.id = release.closed_by
      where release.id = tool.release_id and release.status = 'completed'
        and account.role = 'storekeeper')
    """,
)
