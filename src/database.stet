// The tables.
import server/db
import server/db_rules
import server/idempotency_sql
import server/members_sql
import server/owned
import server/session_sql

pub type Migrations {}

// At startup the server runs any of these that it hasn't run before. To change a table, add a step
// at the end, and never edit one that has run.
pub Migrations is db.Schema {
  steps = [
    db.app_id("eefda8b35db7e5d0"),
    idempotency_sql.create_table,
    members_sql.create_table,
    session_sql.create_table,
    // The widths and marks are kept, and not worked out again, so that a layout still matches the
    // wood that was cut from it if a later version rounds differently.
    db.step(
      "create_layout",
      """
        create table layout (
          id bigserial primary key,
          member_id text not null references st_member on delete cascade,
          project text not null,
          name text not null,
          saved_at timestamptz not null default now(),
          width integer not null,
          tail_count integer not null,
          ratio numeric(7, 3) not null,
          min_pin integer not null,
          fit text not null,
          half_pins integer[] not null,
          tails integer[] not null,
          pins integer[] not null,
          marks integer[] not null);
        create index layout_by_member on layout (member_id, id);
        create index layout_by_project on layout (member_id, project, id)
        """,
    ),
    owned.create_memberships_table,
    db.step(
      "create_club",
      "create table club (id text primary key, name text not null, code_hash bytea unique)",
    ),
    // The database checks the rules of SPEC.md at each commit, whoever wrote the row. Some would
    // fit a check constraint, but breaking that gets 400, as if it were the member's mistake.
    db_rules.always(
      "layout_has_every_piece",
      "layout",
      """
        cardinality(half_pins) = 2 and cardinality(tails) = tail_count
          and cardinality(pins) = tail_count - 1 and 1 <= all(half_pins || tails || pins)
        """,
    ),
    db_rules.always(
      "layout_adds_up",
      "layout",
      "width = (select sum(piece) from unnest(half_pins || tails || pins) piece)",
    ),
    db_rules.always("layout_half_pins_match", "layout", "half_pins[1] = all(half_pins)"),
    db_rules.always(
      "layout_is_even",
      "layout",
      """
        (select max(tail) - 1 from unnest(tails) tail) <= all(tails)
          and (select max(pin) - 1 from unnest(pins) pin) <= all(pins)
        """,
    ),
    db_rules.always("layout_pins_can_be_chopped", "layout", "min_pin <= all(pins)"),
    // This doesn't index the long arrays, since Postgres would unpack a stored one for each item.
    db_rules.always(
      "layout_marks_divide_pieces",
      "layout",
      """
        marks = array(
          select unnest(array[tail.right_side - tail.width, tail.right_side])
          from (
            select pair.tail as width,
              (sum(pair.pin + pair.tail) over (order by pair.place))::integer as right_side
            from unnest(layout.half_pins[1] || layout.pins, layout.tails)
              with ordinality pair (pin, tail, place)
            order by pair.place) tail)
        """,
    ),
    db_rules.on_update("layout_never_changes", "layout", "false"),
    // These came later, so they're only for new rows. Older layouts keep the widths that they have.
    db_rules.on_insert(
      "new_layout_can_be_chopped",
      "layout",
      "new.min_pin <= all(new.tails) and new.min_pin <= 2 * new.half_pins[1]",
    ),
    db_rules.on_insert(
      "new_layout_is_symmetrical",
      "layout",
      """
        new.tails = array(
            select tail.width from unnest(new.tails) with ordinality tail (width, place)
            order by tail.place desc)
          and new.pins = array(
            select pin.width from unnest(new.pins) with ordinality pin (width, place)
            order by pin.place desc)
        """,
    ),
    // A square layout has null in each of a sloped one's columns.
    db.step(
      "add_layout_slope",
      "alter table layout add column thickness integer, add column slope numeric(5, 3)",
    ),
    db.step(
      "add_layout_baseline",
      "alter table layout add column run integer, add column baseline jsonb",
    ),
    db_rules.on_insert(
      "new_layout_is_sloped_or_square",
      "layout",
      "num_nulls(new.thickness, new.slope, new.run, new.baseline) in (0, 4)",
    ),
    db_rules.on_insert(
      "new_baseline_can_be_chopped",
      "layout",
      "new.run is null or (new.run >= 1 and new.min_pin + 2 * new.run <= all(new.tails))",
    ),
    // With the rules about the end, this makes the baseline add up and read the same from either
    // edge.
    db_rules.on_insert(
      "new_baseline_follows_the_end",
      "layout",
      """
        new.run is null or new.baseline = jsonb_build_object(
          'half_pins', array[new.half_pins[1] + new.run, new.half_pins[2] + new.run],
          'tails', array(
            select tail.width - 2 * new.run
            from unnest(new.tails) with ordinality tail (width, place) order by tail.place),
          'pins', array(
            select pin.width + 2 * new.run
            from unnest(new.pins) with ordinality pin (width, place) order by pin.place),
          'marks', array(
            select mark.x + case when mark.place % 2 = 1 then new.run else -new.run end
            from unnest(new.marks) with ordinality mark (x, place) order by mark.place))
        """,
    ),
    // This is null unless the member chose the half-pins' width.
    db.step("add_layout_half_pin", "alter table layout add column half_pin integer"),
    db_rules.on_insert(
      "new_half_pins_are_as_chosen",
      "layout",
      "new.half_pin is null or new.half_pin = all(new.half_pins)",
    ),
    // A backup has codes that have ended since. This runs at the first start after each restore, as
    // README.md describes, when the library ends the backup's sessions too.
    db.clear_in_copies("update club set code_hash = null"),
  ]
}
