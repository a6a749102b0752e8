import server/scenarios { anonymous }
import ./scenes { with_server }

with scenarios

test "an invitation works once, and makes a contributor" {
  with_server(() => {
    dee = scenes.log_in("dee")
    code = dee.post("/people", `{"name": "ann"}`).text_at("code")
    expect anonymous().post("/join", scenes.joining("a guess", "ann")).status() == 403
    expect anonymous().post("/join", scenes.joining(code, "ann")).status() == 204
    expect anonymous().post("/join", scenes.joining(code, "eve")).status() == 403
    expect dee.get("/people").int_at("people.size") == 2

    ann = scenes.log_in("ann")
    expect ann.post("/people", `{"name": "eve"}`).status() == 403
    expect ann.get("/people").status() == 403
  })
}

test "the designer can remove a contributor, but not themselves" {
  with_server(() => {
    dee = scenes.log_in("dee")
    ann = scenes.contributor(dee, "ann")
    people = json.decode<People>(dee.get("/people").body).people
    for it in people { expect ann.delete("/people/{it.id}").status() == 403 }
    for it in people {
      expect dee.delete("/people/{it.id}").status() == if it.is_designer { 403 } else { 204 }
    }

    expect ann.post("/logout", "").status() == 401
  })
}

test "a new password ends the old sessions" {
  with_server(() => {
    dee = scenes.log_in("dee")
    reply = dee.put("/password", `{"old_password": "dee password", "new_password": "a longer one"}`)
    expect dee.get("/people").status() == 401
    expect scenarios.as_user("dee").with_login(reply).get("/people").status() == 200
  })
}
