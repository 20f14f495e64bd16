// How a marking sheet is served. What it draws is tested in src/sheet.tests.
import keys { FakeKeys }
import server/scenarios
import ../layout
import ../sheet
import ./tools { drawer, save, sign_up, with_server }

with scenarios
with Keys, KeyChecks = FakeKeys.with_keys(tools.secrets)

test "a saved layout's sheet is a web page, for its owner" {
  with_server(() => {
    ann = sign_up("ann")
    path = "/layouts/{save(ann, "Tool chest", "Sides").int_at("id")}/sheet"
    reply = ann.get(path)
    expect reply.status() == 200 and reply.header("content-type").starts_with("text/html")
    expect reply.body.contains("<h1>Tool chest: Sides</h1>") and reply.body.contains("4 11/16")
    expect sign_up("bo").get(path).status() == 404
  })
}

test "the sheet that's served is the one that was measured, and a browser will apply its style" {
  with_server(() => {
    ann = sign_up("ann")
    reply = ann.get("/layouts/{save(ann, "Tool chest", "Sides").int_at("id")}/sheet")
    expect reply.body == sheet.page("Tool chest", "Sides", layout.lay_out(drawer)).into_text()
    policy = reply.header("content-security-policy")
    expect not policy.contains("style-src") and not policy.contains("default-src")

    // Nothing on the way may keep it, to show after its reader has left the club.
    expect reply.header("cache-control").contains("no-store")
  })
}
