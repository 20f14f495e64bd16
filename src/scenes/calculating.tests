// What a board gets from /calculate, and the refusals that saving it gets too.
import json { Json }
import keys { FakeKeys }
import server/scenarios { Reply, TestClient, anonymous }
import server/test_db
import ../layout { Board }
import ./tools {
  calculate, crowded, drawer, save, saving_body, sign_up, sloped_drawer, with_server,
}

with scenarios
with Keys, KeyChecks = FakeKeys.with_keys(tools.secrets)

// A board with some of its fields written in by hand, for values that a Board can't hold.
fn with_fields(board: Board, fields: [(Str, Str)]) -> json.Tree {
  var sent = json.parse(json.encode(board)).tree()
  for (name, value) in fields { _ = sent.put(name, json.parse(value).tree()) }
  sent
}

// Sends a board to both routes that take one.
fn calculate_and_save<Sent: Json>(member: TestClient, board: Sent) -> List<Reply> {
  [calculate(member, board), member.post("/layouts", saving_body("Desk", "Drawer", board))]
}

// A reason's last sentence.
fn advice_in(refusal: Reply) -> Text {
  expect refusal.status() == 422 and refusal.text_at("code") == "too_narrow"
  refusal.text_at("error").split_text(". ").last() else panic("it has a sentence")
}

// These three write out their requests as well as their replies, to pin down the JSON both ways.
test "a member gets every width and mark, and a stranger gets none" {
  with_server(() => {
    sent = `{"width":384,"tail_count":4,"ratio":3,"min_pin":8}`
    reply = sign_up("ann").post("/calculate", sent)
    expect reply.status() == 200 and reply.text_at("fit") == "as_asked"
    expect reply.json_at("half_pins") == "[12,12]"
    expect reply.json_at("tails") == "[72,72,72,72]"
    expect reply.json_at("pins") == "[24,24,24]"
    expect reply.json_at("marks") == "[12,84,108,180,204,276,300,372]"

    expect anonymous().post("/calculate", sent).status() == 401
  })
}

test "a sloped board gets its run and its baseline, and a square one no new fields" {
  with_server(() => {
    ann = sign_up("ann")
    expect ann.post("/calculate", `{"width":384,"tail_count":4,"ratio":3,"min_pin":8}`).body
      == `{"board":{"width":384,"tail_count":4,"ratio":3.000,"min_pin":8},"fit":"as_asked","half_pins":[12,12],"tails":[72,72,72,72],"pins":[24,24,24],"marks":[12,84,108,180,204,276,300,372]}`

    sloped = `{"width":384,"tail_count":4,"ratio":3,"min_pin":8,"thickness":48,"slope":8}`
    expect ann.post("/calculate", sloped).body
      == `{"board":{"width":384,"tail_count":4,"ratio":3.000,"min_pin":8,"thickness":48,"slope":8.000},"fit":"as_asked","half_pins":[12,12],"tails":[72,72,72,72],"pins":[24,24,24],"marks":[12,84,108,180,204,276,300,372],"run":6,"baseline":{"half_pins":[18,18],"tails":[60,60,60,60],"pins":[36,36,36],"marks":[18,78,114,174,210,270,306,366]}}`
  })
}

test "a board's half_pin is in its layout, and a board without one gets no new field" {
  with_server(() => {
    ann = sign_up("ann")
    chosen = `{"width":256,"tail_count":3,"ratio":14,"min_pin":4,"half_pin":16}`
    expect ann.post("/calculate", chosen).body
      == `{"board":{"width":256,"tail_count":3,"ratio":14.000,"min_pin":4,"half_pin":16},"fit":"as_asked","half_pins":[16,16],"tails":[71,72,71],"pins":[5,5],"marks":[16,87,92,164,169,240]}`
    expect ann.post("/calculate", `{"width":256,"tail_count":3,"ratio":14,"min_pin":4}`).body
      == `{"board":{"width":256,"tail_count":3,"ratio":14.000,"min_pin":4},"fit":"as_asked","half_pins":[3,3],"tails":[79,80,79],"pins":[6,6],"marks":[3,82,88,168,174,253]}`
  })
}

test "a number that's out of range, or finer than its unit, is refused and not rounded" {
  with_server(() => {
    ann = sign_up("ann")
    for (field, bad_values) in [
      ("width", ["0", "-384", "384.5", "76801"]),
      ("tail_count", ["0", "-1", "2.5", "1001"]),
      ("ratio", ["0", "-3", "2.0001", "1000.001"]),
      ("min_pin", ["0", "-8", "7.5", "9223372036854775807"]),
    ] {
      for bad in bad_values {
        reply = calculate(ann, with_fields(drawer, [(field, bad)]))
        expect reply.status() == 400 and reply.text_at("field") == field
      }
    }
  })
}

test "a thickness and a slope come together, and each has its limits" {
  with_server(() => {
    ann = sign_up("ann")
    for alone in [("thickness", "48"), ("slope", "8")] {
      for reply in calculate_and_save(ann, with_fields(drawer, [alone])) {
        expect reply.status() == 400 and reply.text_at("error").contains("both thickness and slope")
      }
    }

    for bad in ["0", "-48", "385", "47.5", "null", `"48"`] {
      reply = calculate(ann, with_fields(sloped_drawer, [("thickness", bad)]))
      expect reply.status() == 400 and reply.text_at("field") == "thickness"
    }

    for bad in ["0", "1.999", "20.001", "6.0005", "null", `"steep"`] {
      reply = calculate(ann, with_fields(sloped_drawer, [("slope", bad)]))
      expect reply.status() == 400 and reply.text_at("field") == "slope"
    }

    both_null = with_fields(drawer, [("thickness", "null"), ("slope", "null")])
    expect calculate(ann, both_null).status() == 400
    expect calculate(ann, Board { ..drawer, thickness: 1, slope: 2 }).status() == 200
    expect calculate(ann, Board { ..drawer, thickness: 384, slope: 20 }).status() == 200
  })
}

test "a half_pin is a whole number from 1 to 76,800" {
  with_server(() => {
    ann = sign_up("ann")
    board = Board { width: 400, tail_count: 4, ratio: 3, min_pin: 2 }
    for bad in ["0", "-20", "20.5", "76801", "null", `"20"`] {
      sent = with_fields(board, [("half_pin", bad)])
      expect calculate(ann, sent).text_at("field") == "half_pin"
      for reply in calculate_and_save(ann, sent) { expect reply.status() == 400 }
    }

    expect calculate(ann, Board { ..board, half_pin: 1 }).json_at("half_pins") == "[1,1]"
    expect calculate(ann, Board { ..board, half_pin: 76_800 }).text_at("code") == "too_narrow"
  })
}

test "a board that has no layout is refused with the reason" {
  with_server(() => {
    ann = sign_up("ann")
    reply = calculate(ann, crowded)
    expect reply.status() == 422 and reply.text_at("code") == "too_narrow"
    expect reply.text_at("error")
      == "Tails need the minimum of 16/64 in too, like the full pins, and each half-pin half of it. With 8 tails that takes a board of at least 256/64 in, and this one is 128/64 in. Use fewer tails or a smaller pin."

    expect calculate(ann, Board { ..crowded, width: 31, tail_count: 1 }).text_at("error")
      == "A tail needs the minimum of 16/64 in too, and each half-pin half of it. That takes a board of at least 32/64 in, and this one is 31/64 in. Use a smaller pin."
  })
}

test "a board that's too narrow for its slope is refused with the reason, and isn't saved" {
  with_server(() => {
    ann = sign_up("ann")
    square = Board { width: 191, tail_count: 4, ratio: 1, min_pin: 16 }
    for reply in calculate_and_save(ann, Board { ..square, thickness: 48, slope: 6 }) {
      expect reply.status() == 422 and reply.text_at("code") == "too_narrow"
      expect reply.text_at("error")
        == "The slope narrows the tails, which still need the minimum of 16/64 in at the baseline. That takes a board of at least 192/64 in, and this one is 191/64 in. Use fewer tails, a smaller pin, or a slope that's nearer to square."
    }

    expect test_db.rows("select id from layout").is_empty()
    expect calculate(ann, square).text_at("fit") == "as_asked"
  })
}

test "a sloped board with one tail is refused for its slope" {
  with_server(() => {
    board = Board { width: 40, tail_count: 1, ratio: 3, min_pin: 16, thickness: 48, slope: 6 }
    reply = calculate(sign_up("ann"), board)
    expect reply.status() == 422 and reply.text_at("code") == "too_narrow"
    expect reply.text_at("error")
      == "The slope narrows the tails, which still need the minimum of 16/64 in at the baseline. That takes a board of at least 48/64 in, and this one is 40/64 in. Use a smaller pin or a slope that's nearer to square."
  })
}

test "a half_pin that's too small to chop is refused with the reason, and isn't saved" {
  with_server(() => {
    ann = sign_up("ann")
    for reply in calculate_and_save(ann, Board { ..drawer, half_pin: 3 }) {
      expect reply.status() == 422 and reply.text_at("code") == "half_pin_too_small"
      expect reply.text_at("error")
        == "A half-pin needs half of the minimum of 8/64 in, so it has to be at least 4/64 in. Use wider half-pins or a smaller pin."
    }

    expect test_db.rows("select id from layout").is_empty()
    expect save(ann, "Desk", "Drawer", Board { ..drawer, half_pin: 4 }).status() == 201
  })
}

test "a board with no room between its half-pins is refused with the reason, and isn't saved" {
  with_server(() => {
    ann = sign_up("ann")
    for (board, reason) in [
      (
        Board { ..drawer, min_pin: 16, half_pin: 137 },
        "Between half-pins of 137/64 in, every piece needs the minimum of 16/64 in. That takes a board of at least 386/64 in, and this one is 384/64 in. Use fewer tails, narrower half-pins, or a smaller pin.",
      ),
      (
        Board { ..sloped_drawer, min_pin: 16, half_pin: 136 },
        "Between half-pins of 136/64 in, every piece needs the minimum of 16/64 in, even where the slope narrows the tails. That takes a board of at least 432/64 in, and this one is 384/64 in. Use fewer tails, narrower half-pins, or a smaller pin.",
      ),
      (
        Board { width: 64, tail_count: 1, ratio: 8, min_pin: 16, half_pin: 25 },
        "Between half-pins of 25/64 in, every piece needs the minimum of 16/64 in. That takes a board of at least 66/64 in, and this one is 64/64 in. Use narrower half-pins or a smaller pin.",
      ),
    ] {
      for reply in calculate_and_save(ann, board) {
        expect reply.status() == 422 and reply.text_at("code") == "too_narrow"
        expect reply.text_at("error") == reason
      }
    }

    expect test_db.rows("select id from layout").is_empty()
  })
}

test "a board that's too narrow is told just the changes that would each make it fit" {
  with_server(() => {
    ann = sign_up("ann")
    steep = Board { ..crowded, thickness: 48, slope: 6 }
    one_tail = Board { width: 64, tail_count: 1, ratio: 8, min_pin: 16 }
    for (board, needed, advice) in [
      (Board { ..crowded, half_pin: 8 }, 256, "Use fewer tails or a smaller pin."),
      (crowded, 256, "Use fewer tails or a smaller pin."),
      (Board { ..steep, min_pin: 8 }, 256, "Use fewer tails."),
      (Board { ..steep, min_pin: 4 }, 192, "Use fewer tails or a slope that's nearer to square."),
      (
        Board { ..sloped_drawer, width: 420, min_pin: 16, half_pin: 136 },
        432,
        "Use fewer tails, narrower half-pins, a smaller pin, or a slope that's nearer to square.",
      ),
      (Board { ..one_tail, half_pin: 25 }, 66, "Use narrower half-pins or a smaller pin."),
      (Board { ..one_tail, half_pin: 40 }, 96, "Use narrower half-pins."),
      (Board { ..crowded, width: 24, tail_count: 2, half_pin: 12 }, 72, "Use a wider board."),
      (Board { width: 2, tail_count: 1, ratio: 3, min_pin: 1 }, 3, "Use a wider board."),
    ] {
      for reply in calculate_and_save(ann, board) {
        expect advice_in(reply) == advice and reply.contains("at least {needed}/64 in")
      }
    }
  })
}
