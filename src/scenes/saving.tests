// Saving a layout, reopening it and deleting it.
import json
import keys { FakeKeys }
import tasks
import server/scenarios { TestClient, kill, start }
import server/test_db
import ../layout { Board }
import ./tools { calculate, crowded, run_sql, save, sign_up, with_server }

with scenarios
with Keys, KeyChecks = FakeKeys.with_keys(tools.secrets)

// A database that refused everything would keep the rules too.
fn check_saves_as_calculated(member: TestClient, board: Board) {
  saved = save(member, "Desk", "Drawer", board)
  joint = layout.lay_out(board) catch _ {
    expect saved.status() == 422
    return
  }

  expect saved.status() == 201
  expect member.get("/layouts/{saved.int_at("id")}").json_at("layout") == json.encode(joint)
}

type Boards = List<Board> where it.size <= 20

test "a saved layout reopens as it was calculated, even after a crash" {
  with_server(() => {
    ann = sign_up("ann")
    boards = [
      Board { width: 373, tail_count: 5, ratio: 1.618, min_pin: 8 },
      Board { width: 384, tail_count: 4, ratio: 1000, min_pin: 16 },
      Board { width: 76_800, tail_count: 1, ratio: 0.001, min_pin: 38_400 },
      Board { width: 76_800, tail_count: 3, ratio: 2, min_pin: 8, thickness: 384, slope: 19.999 },
    ]

    replies = boards.map(board => save(ann, "Tool chest", "Sides", board))
    kill()
    start([])
    for at, saved in replies {
      reopened = ann.get("/layouts/{saved.int_at("id")}")
      expect saved.status() == 201 and reopened.body == saved.body
      expect reopened.text_at("project") == "Tool chest" and reopened.text_at("name") == "Sides"
      expect reopened.json_at("layout") == calculate(ann, boards[at]).body
    }
  })
}

test "nothing is saved for a board that's refused, or without a project and a name" {
  with_server(() => {
    ann = sign_up("ann")
    for board in [crowded, Board { ..crowded, width: 255 }] {
      refusal = save(ann, "Tool chest", "Sides", board)
      expect refusal.status() == 422 and refusal.text_at("code") == "too_narrow"
      expect refusal.text_at("error").contains("at least 256/64 in")
    }

    expect save(ann, " ", "Sides").status() == 400
    expect save(ann, "Tool chest", "").status() == 400
    expect save(ann, "Tool chest", "x".repeat(201)).status() == 400
    expect save(ann, "Tool\u{0}chest", "Sides").status() == 400
    expect test_db.rows("select id from layout").is_empty()
  })
}

test "only its owner can reopen or delete a layout" {
  with_server(() => {
    (ann, bo) = (sign_up("ann"), sign_up("bo"))
    path = "/layouts/{save(ann, "Tool chest", "Sides").int_at("id")}"
    expect bo.get(path).status() == 404 and bo.delete(path).status() == 404
    expect ann.delete(path).status() == 204
    expect ann.get(path).status() == 404
  })
}

test "a retry doesn't save twice, even if a reply is lost" {
  with_server(() => {
    ann = sign_up("ann").with_header("idempotency-key", "k")
    _ = simulate(only: [:lost_reply], () => save(ann, "Tool chest", "Sides"))
    expect save(ann, "Tool chest", "Sides").status() == 201
    expect test_db.rows("select id from layout").size == 1
  })
}

test "when two saves race for a member's last place, only one gets it" {
  with_server(() => {
    ann = sign_up("ann")
    _ = save(ann, "Tool chest", "Sides")
    run_sql("""
      insert into layout
        (member_id, project, name, width, tail_count, ratio, min_pin, fit, half_pins, tails, pins, marks)
      select member_id, project, name, width, tail_count, ratio, min_pin, fit, half_pins, tails, pins, marks
      from layout, generate_series(1, 9998)
      """)

    statuses = tasks.map_index(2, _ => save(ann, "Tool chest", "Till").status())
    expect statuses.sorted() == [201, 409]
    expect save(sign_up("bo"), "Stool", "Top").status() == 201
  })
}

test "any board that has a layout is saved, and reopens as it was calculated" (boards: Boards) {
  with_server(() => {
    ann = sign_up("ann")
    for board in boards { check_saves_as_calculated(ann, board) }
  })
}

test "the most crowded boards are saved, and reopen as they were calculated" {
  with_server(() => {
    ann = sign_up("ann")
    for tail_count in 1..=3 {
      for width in 8 * tail_count - 1..=8 * tail_count + 13 {
        for ratio in [layout.Ratio(0.001), 1, 1000] {
          check_saves_as_calculated(ann, Board { width, tail_count, ratio, min_pin: 4 })
        }
      }
    }
  })
}

test "the most crowded sloped boards are saved, and reopen as they were calculated" {
  with_server(() => {
    ann = sign_up("ann")
    for tail_count in 1..=3 {
      for width in 14 * tail_count - 1..=14 * tail_count + 7 {
        for ratio in [layout.Ratio(0.001), 2.5, 1000] {
          board = Board { width, tail_count, ratio, min_pin: 4, thickness: 24, slope: 8 }
          check_saves_as_calculated(ann, board)
        }
      }
    }
  })
}

test "the most crowded boards with a half_pin are saved, and reopen as they were calculated" {
  with_server(() => {
    ann = sign_up("ann")
    for tail_count in 1..=3 {
      for half_pin in [1, 2, 30] {
        needed = 2 * half_pin + 14 * tail_count - 4
        for width in needed - 1..=needed + 2 {
          for ratio in [layout.Ratio(0.001), 2.5, 1000] {
            square = Board { width, tail_count, ratio, min_pin: 4, half_pin }
            check_saves_as_calculated(ann, Board { ..square, width: width - 6 * tail_count })
            check_saves_as_calculated(ann, Board { ..square, thickness: 24, slope: 8 })
          }
        }
      }
    }
  })
}
