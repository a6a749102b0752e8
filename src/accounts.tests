import random
import tasks
import server/saved_state
import server/saved_state_disk
import server/scenarios { Reply, TestClient, anonymous }
import ./main
import ./samples { setting }
import ./scenes { with_server }

with scenarios

fn people_seen_by(designer: TestClient) -> List<Person> {
  json.decode<People>(designer.get("/people").body).people
}

test "an invitation works once, and makes a contributor" {
  with_server(() => {
    dee = scenes.log_in("dee")
    code = scenes.invite(dee, "ann")
    expect anonymous().post("/join", scenes.joining("a guess", "ann")).status() == 403
    expect anonymous().post("/join", scenes.joining(code, "ann")).status() == 204
    expect anonymous().post("/join", scenes.joining(code, "eve")).status() == 403
    expect dee.get("/people").int_at("people.size") == 2

    ann = scenes.log_in("ann")
    expect ann.post("/people", `{"name": "eve"}`).status() == 403
    expect ann.get("/people").status() == 403
  })
}

test "the designer can remove a contributor, but not themselves" {
  with_server(() => {
    dee = scenes.log_in("dee")
    ann = scenes.contributor(dee, "ann")
    people = people_seen_by(dee)
    for it in people { expect ann.delete("/people/{it.id}").status() == 403 }
    for it in people {
      expect dee.delete("/people/{it.id}").status() == if it.is_designer { 403 } else { 204 }
    }

    expect ann.post("/logout", "").status() == 401
  })
}

test "a new password ends the old sessions" {
  with_server(() => {
    dee = scenes.log_in("dee")
    reply = dee.put("/password", `{"old_password": "dee password", "new_password": "a longer one"}`)
    expect dee.get("/people").status() == 401
    expect scenarios.as_user("dee").with_login(reply).get("/people").status() == 200
  })
}

fn start_with_designer(name: Str) {
  scenarios.start(["DESIGNER_NAME={name}", "DESIGNER_PASSWORD={name} password"])
}

fn id_of(designer: TestClient, name: Str) -> Text {
  people_seen_by(designer).first_where(it => it.name == name)?.id else panic("they have an account")
}

fn expect_outranked(reply: Reply) {
  expect reply.status() == 403 and reply.text_at("error") == "outranked"
}

fn expect_shut_out(client: TestClient, name: Str) {
  expect scenes.restore(client, 1, based_on: 1).status() == 401
  expect scenes.try_log_in(name).status() == 401
}

test "a later designer shuts out an earlier one, whose drafts and releases stay" {
  scenes.with_family(dee => {
    unreleased = scenes.draft(dee, setting("base", "ink", "#111"))
    ann = scenes.contributor(dee, "ann")
    start_with_designer("eve")
    eve = scenes.log_in("eve")
    (dee_id, eve_id) = (id_of(dee, "dee"), id_of(dee, "eve"))
    for caller in [dee, eve] { expect_outranked(caller.delete("/people/{eve_id}")) }
    for id in [dee_id, eve_id] { expect ann.delete("/people/{id}").status() == 403 }

    expect eve.delete("/people/{dee_id}").status() == 204
    expect_shut_out(dee, "dee")
    expect eve.get("/releases").text_at("releases.0.author") == "dee"
    expect scenes.release(eve, unreleased, 1).status() == 201

    start_with_designer(each("eve", "dee"))
    expect_shut_out(dee, "dee")
    expect eve.get("/people").int_at("people.size") == 2
  })
}

test "a removed designer's invitation works until the invited name is removed" {
  with_server(() => {
    dee = scenes.log_in("dee")
    (ann_code, bo_code) = (scenes.invite(dee, "ann"), scenes.invite(dee, "bo"))
    start_with_designer("eve")
    eve = scenes.log_in("eve")
    for name in ["dee", "bo"] {
      expect eve.delete("/people/{id_of(eve, name)}").status() == 204
    }

    expect anonymous().post("/join", scenes.joining(ann_code, "ann")).status() == 204
    expect anonymous().post("/join", scenes.joining(bo_code, "bo")).status() == 403
    expect people_seen_by(eve).map(it => (it.name, it.is_designer)).sorted()
      == [("ann", false), ("eve", true)]
  })
}

test "a start with a contributor's name neither promotes them nor resets their password" {
  with_server(() => {
    _ = scenes.contributor(scenes.log_in("dee"), "ann")
    scenarios.start(["DESIGNER_NAME=ann", "DESIGNER_PASSWORD=another password"])
    login = `{"name": "ann", "password": "another password"}`
    expect anonymous().post("/login", login).status() == 401
    expect scenes.log_in("ann").get("/people").status() == 403
  })
}

test "a removed contributor's draft has no author, but their earlier release keeps its own" {
  with_server(() => {
    dee = scenes.log_in("dee")
    ann = scenes.contributor(dee, "ann")
    (first, second) = (scenes.draft(ann, `{}`), scenes.draft(ann, `{}`))
    expect scenes.release(dee, first, 0).status() == 201
    expect dee.delete("/people/{id_of(dee, "ann")}").status() == 204

    kept = dee.get("/drafts/{second}")
    expect kept.status() == 200 and not kept.body.contains("author")
    expect scenes.release(dee, second, 1).status() == 201
    listed = dee.get("/releases")
    expect not listed.json_at("releases.0").contains("author")
    expect listed.text_at("releases.1.author") == "ann"
  })
}

type Designer { name: Text, id: Text, client: TestClient, is_removed: Bool = false }

test "whatever the starts and removals, just a later designer removes one, and for good" (
  seed: u64,
) {
  set_time_limit(120s)
  with_server(() => {
    var rng = random.new(seed), designers = List<Designer>()  // The oldest is first.
    for round in 0..6 {
      name = if round == 0 { "dee" } else { ["al", "dee", "eve", "flo", "zed"][rng.below(5)] }
      if rng.chance(0.5) { scenarios.power_loss() }
      start_with_designer(name)
      if not designers.any(it => it.name == name) {
        client = scenes.log_in(name)
        designers.push(Designer { name, id: id_of(client, name), client })
      }

      for it in designers {
        expect it.client.get("/people").status() == if it.is_removed { 401 } else { 200 }
        if it.is_removed and it.name == name { expect_shut_out(it.client, name) }
      }

      for _ in 0..2 {
        (caller, target) = (rng.below(designers.size), rng.below(designers.size))
        reply = designers[caller].client.delete("/people/{designers[target].id}")
        if designers[caller].is_removed {
          expect reply.status() == 401
        } else if designers[target].is_removed {
          expect reply.status() == 404
        } else if target < caller {
          expect reply.status() == 204
          designers[target].is_removed = true
        } else {
          expect_outranked(reply)
        }
      }
    }
  })
}

// Earlier builds gave every designer the same role.
fn main_with_old_designers() -> u8 {
  {
    with saved_state.Store = saved_state_disk.open(database) {
      members.add_admin_from_env("FIRST_NAME", "FIRST_PASSWORD", database, 1)
      members.add_admin_from_env("SECOND_NAME", "SECOND_PASSWORD", database, 1)
    }
  } catch _ {
    panic("the accounts can be saved")
  }

  main.main()
}

test "designers from an earlier build are equally old, and older than any that's added" {
  settings = [
    "FIRST_NAME=dee",
    "FIRST_PASSWORD=dee password",
    "SECOND_NAME=di",
    "SECOND_PASSWORD=di password",
  ]
  scenarios.run(main_with_old_designers, settings: settings, () => {
    for name in ["eve", "al", "dee"] { start_with_designer(name) }

    [dee, di, eve, al] =
      ["dee", "di", "eve", "al"].map(scenes.log_in)[..] else panic("there are four")
    for (caller, name) in [(dee, "di"), (di, "dee"), (dee, "eve"), (eve, "al")] {
      expect_outranked(caller.delete("/people/{id_of(al, name)}"))
    }

    for (caller, name) in [(eve, "dee"), (al, "di"), (al, "eve")] {
      expect caller.delete("/people/{id_of(al, name)}").status() == 204
    }
  })
}

test "a restore that races with its designer's removal is never saved after it" {
  scenes.with_family(dee => {
    start_with_designer("eve")
    (eve, id) = (scenes.log_in("eve"), id_of(dee, "dee"))
    (status, latest_once_removed) = simulate(
      only: [],
      () => tasks.all(
        () => scenes.restore(dee, 1, based_on: 1).status(),
        () => {
          expect eve.delete("/people/{id}").status() == 204
          anonymous().get("/themes").int_at("release")
        },
      ),
    )

    expect (status, latest_once_removed) is (201, 2) | (401 | 403, 1)
    expect anonymous().get("/themes").int_at("release") == latest_once_removed
  })
}
