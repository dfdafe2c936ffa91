// The tables.
import server/db
import server/db_rules
import server/idempotency_sql

pub type Migrations {}

const stay_is_agreed: Literal = """
  new.check_out - new.check_in <= (select max_nights from household where id = new.household_id)
  """

// At startup the server runs any of these that it hasn't run before. To change a table, add a step
// at the end, and never edit one that has run.
pub Migrations is db.Schema {
  steps = [
    db.app_id("666bd622ec0473e9"),
    idempotency_sql.create_table,
    db.step(
      "create_account",
      """
        create table account (
          id bigserial primary key,
          name text not null,
          role text not null,
          token_hash bytea unique);
        insert into account (name, role) values ('admin', 'staff')
        """,
    ),
    db.step(
      "create_chain",
      """
        create table chain (id bigserial primary key, unit_ready_on date not null);

        create table household (
          id bigserial primary key,
          chain_id bigint not null references chain,
          name text not null,
          is_ready boolean not null default false,
          available_dates date[] not null default array[]::date[],
          max_nights bigint not null default 0,
          own_nights bigint not null default 0,
          constraint nights_in_range check (
            0 <= own_nights and own_nights <= max_nights and max_nights <= 365),
          unique (chain_id, id));

        create table sale (
          id bigserial primary key,
          chain_id bigint not null references chain,
          property text not null,
          price_cents bigint,
          seller_id bigint unique,
          buyer_id bigint unique,
          closed_on date,
          constraint closed_with_buyer check (closed_on is null or buyer_id is not null),
          foreign key (chain_id, seller_id) references household (chain_id, id),
          foreign key (chain_id, buyer_id) references household (chain_id, id));
        create index sale_by_chain on sale (chain_id, id)
        """,
    ),
    db.step(
      "create_speaker",
      """
        create table speaker (
          household_id bigint not null references household on delete cascade,
          account_id bigint not null references account,
          primary key (account_id, household_id));
        create index speaker_by_household on speaker (household_id)
        """,
    ),
    db_rules.always(
      "purchase_follows_sale",
      "sale",
      """
        closed_on is null or not exists (
          select 1 from sale paying
          where paying.seller_id = sale.buyer_id
            and (paying.closed_on is null or paying.closed_on > sale.closed_on))
        """,
    ),
    db.step(
      "create_guest_stay",
      """
        create table guest_stay (
          household_id bigint primary key references household on delete cascade,
          check_in date not null unique,
          check_out date not null,
          constraint at_least_one_night check (check_in < check_out),
          constraint one_household_at_a_time
            exclude using gist (daterange(check_in, check_out) with &&))
        """,
    ),
    // A chain is loaded newest first. So its oldest sale has to be the move in, and each of the
    // others has to pay for the one that was recorded just before it.
    db_rules.always(
      "sales_form_a_line",
      "sale",
      """
        case when seller_id is null then
          buyer_id is not null and not exists (
            select 1 from sale older where older.chain_id = sale.chain_id and older.id < sale.id)
        else
          seller_id = (
            select older.buyer_id from sale older
            where older.chain_id = sale.chain_id and older.id < sale.id
            order by older.id desc limit 1)
        end
        """,
    ),
    // These aren't `always`, since a stay that staff book mustn't stop a household from agreeing to
    // fewer nights.
    db_rules.on_insert("new_stay_is_agreed", "guest_stay", stay_is_agreed),
    db_rules.on_update("moved_stay_is_agreed", "guest_stay", stay_is_agreed),
    db.step(
      "create_spent_night",
      """
        create table spent_night (
          household_id bigint not null references household on delete cascade,
          night date not null,
          primary key (household_id, night))
        """,
    ),
    db.step(
      "create_agreement",
      """
        create table agreement (
          id bigserial primary key,
          chain_id bigint not null unique references chain on delete cascade);

        create table agreed_sale (
          chain_id bigint not null references agreement (chain_id) on delete cascade,
          sale_id bigint primary key references sale on delete cascade,
          buyer_id bigint not null,
          closes_on date not null,
          is_accepted boolean not null,
          unique (chain_id, buyer_id),
          foreign key (chain_id, buyer_id) references household (chain_id, id) on delete cascade)
        """,
    ),
  ]
}
