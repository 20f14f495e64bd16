// What earlier releases saved still works. Each test's rows come just before it.
import json
import keys { FakeKeys }
import sql
import server/db { Schema }
import server/scenarios { Reply, TestClient }
import server/test_db
import ../database
import ../layout
import ../main
import ../printout
import ../sheet
import ./tools {
  calculate, column, drawer, join, log_in, run_sql, sign_up, sloped_drawer, start_club,
}

with scenarios
with Keys, KeyChecks = FakeKeys.with_keys(tools.secrets)

// An earlier release, and how many of the migrations it had. New ones only go at the end.
table Release                 | migrations: Size {
  first                       | 7
  before_symmetry             | 14
  before_slopes               | 16
  before_half_pin             | 21
  before_restores_ended_codes | 23
}

// Starts today's server on a database that `release` left with these rows.
fn upgrade_from(release: Release, rows: [Sql], scene: fn()) {
  test_db.run(main.main, database.Migrations.steps[..release.migrations], inserts: rows, scene)
}

// This gives a member whose row was inserted the same password as Bo.
fn log_in_as_inserted(name: Str) -> TestClient {
  _ = sign_up("bo")
  run_sql("update st_member set stamp = (select max(stamp) from st_member)")
  log_in(name)
}

// The last column of a sheet's table.
fn printed_widths(sheet: Reply) -> Text {
  rows = sheet.body.split_text("</td></tr>").list()
  rows[..rows.size - 1].map(row => copy (row.cut_last('>').1 else "")).join(" ")
}

// The first release made these two layouts, and this one rounds both boards differently.
const first_release_rows: [Sql] = [
  "insert into st_member (id, name, login_name, stamp) values ('old', 'old', 'old', '')",
  """
    insert into layout
      (member_id, project, name, width, tail_count, ratio, min_pin, fit, half_pins, tails, pins, marks)
    values
      ('old', 'Box', 'Sides', 9, 2, 0.001, 4, 'tails_widened', array[1, 1], array[2, 1], array[4],
        array[1, 3, 7, 8]),
      ('old', 'Box', 'Ends', 7, 2, 0.001, 1, 'tails_widened', array[2, 2], array[1, 1], array[1],
        array[2, 3, 4, 5])
    """,
]

test "layouts that the first release saved are kept, and never worked out again" {
  upgrade_from(:first, first_release_rows, () => {
    ann = sign_up("ann")
    club = start_club(ann, "Guild")
    run_sql("insert into st_seat (tenant, who, role) select id, 'old', 'member' from club")

    expect ann.get("{club}/layouts/1").json_at("layout.tails") == "[2,1]"
    expect ann.get("{club}/layouts/2").json_at("layout.half_pins") == "[2,2]"
    expect ann.get("{club}/layouts/2/sheet").body
      .contains("<td>Half-pin</td><td>0</td><td>1/32</td>")
  })
}

// Ann saved these before tails had a minimum, and before joints had to be symmetrical.
const thin_and_lopsided_rows: [Sql] = [
  "insert into st_member (id, name, login_name, stamp) values ('ann', 'ann', 'ann', '')",
  """
    insert into layout
      (member_id, project, name, width, tail_count, ratio, min_pin, fit, half_pins, tails, pins, marks)
    values
      ('ann', 'Box', 'Thin', 128, 8, 3, 16, 'pins_widened', array[4, 4], array_fill(1, array[8]),
        array_fill(16, array[7]), array[4, 5, 21, 22, 38, 39, 55, 56, 72, 73, 89, 90, 106, 107, 123, 124]),
      ('ann', 'Box', 'Lopsided', 382, 5, 2.5, 8, 'as_asked', array[11, 11], array[55, 54, 55, 54, 55],
        array[22, 22, 21, 22], array[11, 66, 88, 142, 164, 219, 240, 294, 316, 371])
    """,
]

test "layouts that would now be refused or laid out differently reopen, list and print as they were" {
  upgrade_from(:before_symmetry, thin_and_lopsided_rows, () => {
    ann = log_in_as_inserted("ann")
    expect column(ann.get("/layouts"), "name") == ["Lopsided", "Thin"]

    thin = ann.get("/layouts/1")
    expect thin.json_at("layout.half_pins") == "[4,4]"
    expect thin.json_at("layout.tails") == "[1,1,1,1,1,1,1,1]"
    expect thin.json_at("layout.pins") == "[16,16,16,16,16,16,16]"
    expect printed_widths(ann.get("/layouts/1/sheet")) == "4 1 16 1 16 1 16 1 16 1 16 1 16 1 16 1 4"

    expect ann.get("/layouts/2").json_at("layout.pins") == "[22,22,21,22]"
    expect printed_widths(ann.get("/layouts/2/sheet")) == "11 55 22 54 22 55 21 54 22 55 11"
    expect ann.delete("/layouts/2").status() == 204
  })
}

const square_rows: [Sql] = [
  "insert into st_member (id, name, login_name, stamp) values ('ann', 'ann', 'ann', '')",
  """
    insert into layout
      (member_id, project, name, width, tail_count, ratio, min_pin, fit, half_pins, tails, pins, marks)
    values ('ann', 'Desk', 'Drawer', 384, 4, 3, 8, 'as_asked', array[12, 12], array_fill(72, array[4]),
      array_fill(24, array[3]), array[12, 84, 108, 180, 204, 276, 300, 372])
    """,
]

test "a layout from before there were slopes lists, reopens and prints as it did" {
  upgrade_from(:before_slopes, square_rows, () => {
    ann = log_in_as_inserted("ann")
    for prefix in ["", start_club(ann, "Guild")[..]] {
      expect ann.get("{prefix}/layouts").json_at("items.0.board")
        == `{"width":384,"tail_count":4,"ratio":3.000,"min_pin":8}`
      expect ann.get("{prefix}/layouts/1").json_at("layout") == calculate(ann, drawer).body

      page = ann.get("{prefix}/layouts/1/sheet")
      expect printed_widths(page) == "12 72 24 72 24 72 24 72 12"
      expect printout.drawings_of(page.body)[1].uprights("mark").size == 8
      expect ["thickness", "slope", "Baseline"].all(word => not page.body.contains(word))
    }
  })
}

const square_and_sloped_rows: [Sql] = [
  "insert into st_member (id, name, login_name, stamp) values ('ann', 'ann', 'ann', '')",
  """
    insert into layout
      (member_id, project, name, width, tail_count, ratio, min_pin, fit, half_pins, tails, pins, marks,
        thickness, slope, run, baseline)
    select 'ann', 'Desk', 'Drawer', 384, 4, 3, 8, 'as_asked', array[12, 12], array_fill(72, array[4]),
      array_fill(24, array[3]), array[12, 84, 108, 180, 204, 276, 300, 372], sloping.*
    from (values
      (null, null, null, null),
      (48, 8, 6, jsonb_build_object(
        'half_pins', array[18, 18], 'tails', array_fill(60, array[4]), 'pins', array_fill(36, array[3]),
        'marks', array[18, 78, 114, 174, 210, 270, 306, 366]))) sloping
    """,
]

test "layouts from before half-pins could be chosen list, reopen and print as they did" {
  upgrade_from(:before_half_pin, square_and_sloped_rows, () => {
    ann = log_in_as_inserted("ann")
    for prefix in ["", start_club(ann, "Guild")[..]] {
      listed = ann.get("{prefix}/layouts")
      for at, board in [drawer, sloped_drawer] {
        joint = layout.lay_out(board)
        expect listed.json_at("items.{1 - at}.board") == json.encode(joint.board)

        path = "{prefix}/layouts/{at + 1}"
        reopened = ann.get(path)
        expect reopened.json_at("layout") == json.encode(joint)
        expect ann.get("{path}/sheet").body == sheet.page("Desk", "Drawer", joint).into_text()
        expect not listed.body.contains(`"half_pin"`) and not reopened.body.contains(`"half_pin"`)
      }
    }
  })
}

const club_with_code: [Sql] = [
  "insert into club (id, name, code_hash) values ('tenant:old', 'Guild', sha256('old code'))",
]

test "a code from before restores ended them outlasts the upgrade" {
  upgrade_from(:before_restores_ended_codes, club_with_code, () => {
    expect join(sign_up("ann"), "old code").text_at("name") == "Guild"
  })
}
