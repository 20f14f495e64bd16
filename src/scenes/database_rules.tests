// What the database refuses, even when another program writes to it.
import keys { FakeKeys }
import sql
import server/scenarios
import server/test_db
import ../printout
import ./tools { run_sql, save, sign_up, with_server }

with scenarios
with Keys, KeyChecks = FakeKeys.with_keys(tools.secrets)

// Sends a statement that the database has to refuse, and returns its reason.
fn refusal_of(statement: sql.Statement) -> Text {
  run_sql(statement) catch e { return "{e}" }
  panic("the database accepted it")
}

// A row for a board of 40/64 in, with three tails and a minimum pin of 4. As it stands, it's a
// right square layout. A list has spaces between its items, and "?" for a null.
data LayoutRow {
  half_pins: Text = "2 2",
  tails: Text = "9 10 9",
  pins: Text = "4 4",
  marks: Text = "2 11 15 25 29 38",
  thickness: Int? = none,
  slope: Int? = none,
  run: Int? = none,
  baseline: Text? = none,
  half_pin: Int? = none,
}

// Adds it for each member.
fn LayoutRow.insert(self) -> sql.Statement {
  """
    insert into layout
      (member_id, project, name, width, tail_count, ratio, min_pin, fit, half_pins, tails, pins, marks,
        thickness, slope, run, baseline, half_pin)
    select id, 'Desk', 'Drawer', 40, 3, 2, 4, 'as_asked',
      string_to_array({@half_pins}, ' ', '?')::int[], string_to_array({@tails}, ' ', '?')::int[],
      string_to_array({@pins}, ' ', '?')::int[], string_to_array({@marks}, ' ', '?')::int[],
      {@thickness}::int, {@slope}::int, {@run}::int, {@baseline}::text::jsonb, {@half_pin}::int
    from st_member
    """
}

const baseline_for_run_of_2: Text =
  `{"half_pins":[4,4],"tails":[5,6,5],"pins":[8,8],"marks":[4,9,17,23,31,36]}`

const sloped_row = LayoutRow { thickness: 16, slope: 8, run: 2, baseline: baseline_for_run_of_2 }

test "the database refuses a layout that breaks any one rule" {
  with_server(() => {
    _ = sign_up("ann")
    for (half_pins, tails, pins, marks, rule) in [
      ("2 2", "13 13", "10", "2 15 25 38", "layout_has_every_piece"),
      ("0 0", "10 10 10", "5 5", "0 10 15 25 30 40", "layout_has_every_piece"),
      ("2 2", "0 0 0", "18 18", "2 2 20 20 38 38", "layout_has_every_piece"),
      ("2 2", "14 ? 14", "4 4", "2 16 20 20 24 38", "layout_has_every_piece"),
      ("2 2", "9 9 9", "4 4", "2 11 15 24 28 37", "layout_adds_up"),
      ("2 2", "9 9 9", "5 5", "2 11 16 25 30 39", "layout_adds_up"),
      ("2 3", "9 9 9", "4 4", "2 11 15 24 28 37", "layout_half_pins_match"),
      ("2 2", "10 8 10", "4 4", "2 12 16 24 28 38", "layout_is_even"),
      ("3 3", "8 8 8", "4 6", "3 11 15 23 29 37", "layout_is_even"),
      ("3 3", "9 9 9", "4 3", "3 12 16 25 28 37", "layout_pins_can_be_chopped"),
      ("2 2", "9 9 9", "4 5", "3 12 16 25 30 39", "layout_marks_divide_pieces"),
      ("2 2", "9 9 9", "4 5", "2 11 16 25 29 38", "layout_marks_divide_pieces"),
      ("2 2", "9 9 9", "4 5", "2 11 15 24 29 39", "layout_marks_divide_pieces"),
      ("2 2", "9 9 9", "4 5", "2 11 15 24 29 ?", "layout_marks_divide_pieces"),
      ("2 2", "9 9 9", "4 5", "2 11 15 24 29 38 40", "layout_marks_divide_pieces"),
      ("5 5", "3 4 3", "10 10", "5 8 18 22 32 35", "new_layout_can_be_chopped"),
      ("1 1", "10 10 10", "4 4", "1 11 15 25 29 39", "new_layout_can_be_chopped"),
      ("2 2", "9 9 9", "4 5", "2 11 15 24 29 38", "new_layout_is_symmetrical"),
      ("2 2", "10 9 9", "4 4", "2 12 16 25 29 38", "new_layout_is_symmetrical"),
    ] {
      expect refusal_of(LayoutRow { half_pins, tails, pins, marks }.insert()).contains(rule)
    }

    run_sql(LayoutRow {}.insert())
    expect test_db.rows("select id from layout").size == 1
  })
}

test "the database refuses a sloped layout that breaks any one rule" {
  with_server(() => {
    _ = sign_up("ann")
    too_thin = `{"half_pins":[5,5],"tails":[3,4,3],"pins":[10,10],"marks":[5,8,18,22,32,35]}`
    square = `{"half_pins":[2,2],"tails":[9,10,9],"pins":[4,4],"marks":[2,11,15,25,29,38]}`
    for (row, rule) in [
      (LayoutRow { ..sloped_row, thickness: none }, "new_layout_is_sloped_or_square"),
      (LayoutRow { ..sloped_row, run: none }, "new_layout_is_sloped_or_square"),
      (LayoutRow { slope: 8 }, "new_layout_is_sloped_or_square"),
      (
        LayoutRow { ..sloped_row, thickness: 24, run: 3, baseline: too_thin },
        "new_baseline_can_be_chopped",
      ),
      (
        LayoutRow { ..sloped_row, thickness: 1, run: 0, baseline: square },
        "new_baseline_can_be_chopped",
      ),
      (LayoutRow { ..sloped_row, thickness: 8, run: 1 }, "new_baseline_follows_the_end"),
    ] {
      expect refusal_of(row.insert()).contains(rule)
    }

    for (from, to) in [("4,4", "4,5"), ("5,6,5", "6,5,5"), ("8,8", "8"), ("23", "24"), ("ma", "")] {
      row = LayoutRow { ..sloped_row, baseline: baseline_for_run_of_2.replace(from, to) }
      expect refusal_of(row.insert()).contains("new_baseline_follows_the_end")
    }

    _ = refusal_of(LayoutRow { ..sloped_row, baseline: none }.insert())  // This breaks two rules.
    run_sql(sloped_row.insert())
    expect test_db.rows("select id from layout").size == 1
  })
}

test "the database refuses half-pins that aren't the width that was chosen" {
  with_server(() => {
    _ = sign_up("ann")
    for half_pin in [1, 3] {
      expect refusal_of(LayoutRow { half_pin }.insert()).contains("new_half_pins_are_as_chosen")
    }

    run_sql(LayoutRow { half_pin: 2 }.insert())
    expect test_db.rows("select id from layout").size == 1
  })
}

test "a saved run and baseline are never worked out again" {
  with_server(() => {
    ann = sign_up("ann")

    // Today this thickness would have a run of 6, and the board would be refused.
    run_sql(LayoutRow { ..sloped_row, thickness: 48 }.insert())
    reopened = ann.get("/layouts/1")
    expect reopened.int_at("layout.run") == 2
    expect reopened.json_at("layout.baseline") == baseline_for_run_of_2

    page = ann.get("/layouts/1/sheet").body
    expect page.contains("a run of 1/32 in")
    expect printout.drawings_of(page)[1].lines("mark").map(((top, foot)) => (foot.x - top.x) * 64.0)
      == [2.0, -2.0, 2.0, -2.0, 2.0, -2.0]
  })
}

test "the database refuses to change a saved layout, even to another that meets the rules" {
  with_server(() => {
    (ann, _) = (sign_up("ann"), sign_up("bo"))
    saved = save(ann, "Tool chest", "Sides")
    for refusal in [
      refusal_of("update layout set name = 'Ends'"),
      refusal_of("update layout set thickness = 48, slope = 8"),
      refusal_of("update layout set member_id = (select id from st_member where name = 'bo')"),
      refusal_of("""
        update layout set half_pins = array[16, 16], tails = array[70, 70, 70, 70],
          marks = array[16, 86, 110, 180, 204, 274, 298, 368]
        """),
    ] {
      expect refusal.contains("layout_never_changes")
    }

    expect ann.get("/layouts/{saved.int_at("id")}").body == saved.body
  })
}
