// Runs drawn histories of drafts, releases, restores and power failures on the server and on the
// model.
import json
import random { Rng }
import server/scenarios { Reply, TestClient, anonymous, power_loss, start }
import ./drawn
import ./model { Model }
import ./scenes { contributor, draft_body, log_in, with_server }

// `seen` is the revision and the release that the designer last looked at.
data OpenDraft { id: Text, is_anns: Bool, change: Text, revision: Int = 1, seen: (Int, Int) }

// `releases` starts with the empty family, so that a release's number is its index.
type History { dee: TestClient, ann: TestClient, releases: List<Model>, drafts: List<OpenDraft> }

fn History.latest(self) -> Int { @releases.size - 1 }

fn History.made_by(self, change: Str) -> Model { @releases[@latest()].changed_by(change) }

// Returns whether the model has a flaw, which the reply then has to name.
fn expect_any_flaw(reply: Reply, model: Model) -> Bool {
  if not model.has_loop() and not model.has_unknown_reference() { return false }

  expect reply.status() == 422
  if reply.text_at("error") == "circular_reference" {
    expect model.is_loop(json.decode<List<Text>>(reply.json_at("loop")))
  } else {
    expect reply.text_at("error") == "unknown_reference" and model.has_unknown_reference()
  }

  true
}

fn History.propose(edit self, change: Str) {
  is_anns = not change.contains(`"checks"`)
  author = if is_anns { @ann } else { @dee }
  reply = author.post("/drafts", draft_body(change))
  if expect_any_flaw(reply, @made_by(change)) { return }
  @drafts.push(OpenDraft { id: reply.text_at("id"), is_anns, change, seen: (1, @latest()) })
}

fn History.revise(edit self, editor: TestClient, at: Int, change: Str) {
  reply = scenes.revise(editor, @drafts[at].id, @drafts[at].revision, change)
  if expect_any_flaw(reply, @made_by(change)) { return }
  @drafts[at].revision += 1
  @drafts[at].change = change
  expect reply.int_at("revision") == @drafts[at].revision
}

// She usually sends other themes with the draft's own checks and visions.
fn History.revise_as_ann(edit self, at: Int, edit rng: Rng) {
  draft = @drafts[at]
  var change = drawn.change(edit rng)
  if rng.chance(0.6) {
    var kept = json.decode<json.Tree>(draft.change)
    _ = kept.put("themes", json.decode<json.Tree>(change).get("themes") else panic("it's drawn"))
    change = kept.json()
  }

  if draft.is_anns and model.may_contributor_send(change, draft.change) {
    return @revise(@ann, at, change)
  }

  reply = scenes.revise(@ann, draft.id, draft.revision, change)
  expect reply.status() == 403
  expect reply.text_at("error") == if draft.is_anns { "designer_only" } else { "not_yours" }
}

fn expect_names(report_json: Str, before: Model, after: Model) {
  report = json.parse(report_json)
  for (word, these, others) in [("added", after, before), ("removed", before, after)] {
    expect report.at("{word}_themes").decode<List<Text>>() == these.themes_missing_from(others)
    expect report.at("{word}_colors").decode<Map<Text, List<Text>>>()
      == these.colors_missing_from(others)
  }
}

fn History.look_at(edit self, at: Int) {
  @drafts[at].seen = (@drafts[at].revision, @latest())
  model = @made_by(@drafts[at].change)

  // No failure is described, since a search for suggestions is slow.
  report = @dee.get("/drafts/{@drafts[at].id}/report?theme=none")
  if expect_any_flaw(report, model) { return }
  expect (report.int_at("reviewed.revision"), report.int_at("reviewed.based_on"))
    == @drafts[at].seen
  expect report.int_at("failure_count") == model.failures().size
  expect_names(report.body, @releases[@latest()], model)
  expect_tables(@dee, "/drafts/{@drafts[at].id}", model)
}

fn History.release(edit self, at: Int) {
  draft = @drafts[at]
  model = @made_by(draft.change)
  reply = scenes.release(@dee, draft.id, based_on: draft.seen.1, revision: draft.seen.0)
  if draft.seen != (draft.revision, @latest()) {
    expect reply.status() == 409
  } else if @expect_verdict(reply, model) {
    @drafts.remove(at)
  }
}

fn History.restore(edit self, number: Int, based_on: Int) {
  reply = scenes.restore(@dee, number, based_on)
  if not (1 <= number <= @latest()) {
    expect reply.status() == 404
  } else if based_on != @latest() {
    expect reply.status() == 409
  } else if @expect_verdict(reply, @releases[@latest()].restored_to(@releases[number])) {
    expect @dee.get("/design").json_at("design.themes")
      == @dee.get("/releases/{number}").json_at("design.themes")
  }
}

// Returns whether the model may be released, in which case it's now the latest release.
fn History.expect_verdict(edit self, reply: Reply, model: Model) -> Bool {
  if expect_any_flaw(reply, model) { return false }
  if not model.failures().is_empty() {
    expect reply.status() == 422 and reply.int_at("report.failure_count") == model.failures().size
    expect_names(reply.json_at("report"), @releases[@latest()], model)
    return false
  }

  expect reply.status() == 201 and reply.int_at("release") == @latest() + 1

  // The next draft is built on this. Its colors may be spelled another way.
  saved = json.decode<Model>(@dee.get("/design").json_at("design"))
  expect saved.visions == model.visions and saved.checks == model.checks
  expect saved.tables() == model.tables()
  @releases.push(model)
  true
}

fn History.take_step(edit self, edit rng: Rng) {
  if rng.chance(0.3) {
    based_on = if rng.chance(0.8) { @latest() } else { rng.below(@latest() + 2) }
    @restore(rng.below(@latest() + 2), based_on)
  }

  if @drafts.is_empty() { return @propose(drawn.change(edit rng)) }

  at = rng.below(@drafts.size)
  if rng.chance(0.3) { @revise_as_ann(at, edit rng) }
  match rng.below(10) {
    0..=2 => @propose(drawn.change(edit rng))
    3 => @revise(@dee, at, drawn.change(edit rng))
    4 | 5 => @release(at)
    6..=8 => {
      @look_at(at)
      @release(at)
    }
    else => {
      power_loss()
      start([])
    }
  }
}

fn expect_tables(reader: TestClient, prefix: Str, model: Model) {
  tables = model.tables()
  for theme in drawn.theme_names {
    reply = reader.get("{prefix}/themes/{theme}")
    if tables.get(theme) is some(table) {
      expect json.decode<Map<Text, Text>>(reply.body) == table
    } else {
      expect reply.status() == 404
    }
  }
}

pub fn expect_model_history(seed: u64) {
  with_server(() => {
    dee = log_in("dee")
    var history = History { dee, ann: contributor(dee, "ann"), releases: [Model {}], drafts: [] }
    history.propose(drawn.first_change)
    history.release(0)

    var rng = random.new(seed)
    for _ in 0..20 {
      history.take_step(edit rng)
      expect anonymous().get("/themes").int_at("release") == history.latest()
      expect_tables(anonymous(), "", history.releases[history.latest()])
    }

    expect dee.get("/drafts").int_at("drafts.size") == history.drafts.size
    for number, model in history.releases + [Model {}] {
      expect_tables(anonymous(), "/releases/{number}", model)
    }
  })
}
