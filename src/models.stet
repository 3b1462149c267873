// The routes by which engineers keep each model's catalog, and everyone reads it.
import codec
import error
import format
import json { Json }
import sha256
import server/http { Request, Response, SignedIn }
import server/verbs { Verbs }
import ./access
import ./catalog { Code, Model, Remedy, Settings, Symptom, Test }
import ./paging { Page }
import ./state { database }

pub fn add_routes(edit router: http.Router<Text>) {
  router.read("GET /models", list)
  router.read("GET /models/:model", show)
  router.write("PUT /models/:model", put_model)
  router.write("PUT /models/:model/tests/:code", put_test)
  router.write("PUT /models/:model/symptoms/:code", put_symptom)
  router.write("PUT /models/:model/remedies/:code", put_remedy)
}

data ModelSummary is Json { code: Code, settings: format.Flat<Settings> }

fn list(_: SignedIn<Text>, request: Request, wanted: paging.Wanted) -> Page<ModelSummary> {
  database.read(request, state => {
    paging.reply(state.models.all().page(wanted.from, wanted.limit, (code, model) => {
      ModelSummary { code, settings: format.Flat(model.settings) }
    }))
  })
}

data ModelView is Json {
  settings: format.Flat<Settings>,
  tests: Map<Code, Test>,
  symptoms: Map<Code, Symptom>,
  remedies: Map<Code, Remedy>,
}

fn json_of(model: Model) -> Text {
  json.encode(ModelView {
    settings: format.Flat(model.settings),
    tests: model.tests,
    symptoms: model.symptoms,
    remedies: model.remedies,
  })
}

// The ETag is a hash of what a reader is shown, so no edit can forget to change it.
fn version_of(shown: Str) -> http.Version { http.Version { tag: codec.hex(sha256.sha256(shown)) } }

fn show(_: SignedIn<Text>, request: Request, model: Code) -> Response {
  shown = database.read(request, state => json_of(error.found(state.models.get(model))))
  etag = version_of(shown).etag()
  http.json(200, shown).header("etag", etag)
}

// Refuses an edit that was made from an older copy. Call this inside the change, so that no other
// edit can come between.
fn check_if_match(request: Request, stored: Frozen<Model>?) {
  if request.header_bytes("if-match") is none { return }
  if request.check_preconditions(stored.map(model => version_of(json_of(model)))) != :full {
    fail error.new(412, "If-Match isn't the model's ETag, so read it again", code: "stale_copy")
  }
}

fn put_model(caller: SignedIn<Text>, request: Request, model: Code, new: Settings) -> Response {
  database.write(request, caller, (state, tx) => {
    access.require_role(state, tx, [:engineer])
    check_if_match(request, state.models.get(model))
    var stored = state.models.get(model) else Frozen.of(Model(new))
    stored.edit_value(edited => edited.settings = new)
    state.models.put(model, stored)
    http.empty(204)
  })
}

fn put_test(
  caller: SignedIn<Text>,
  request: Request,
  model: Code,
  code: Code,
  new: Test,
) -> Response {
  edit_model(caller, request, model, edited => edited.put_test(code, new))
}

fn put_symptom(
  caller: SignedIn<Text>,
  request: Request,
  model: Code,
  code: Code,
  new: Symptom,
) -> Response {
  edit_model(caller, request, model, edited => edited.put_symptom(code, new))
}

fn put_remedy(
  caller: SignedIn<Text>,
  request: Request,
  model: Code,
  code: Code,
  new: Remedy,
) -> Response {
  edit_model(caller, request, model, edited => edited.put_remedy(code, new))
}

inline fn edit_model(
  caller: SignedIn<Text>,
  request: Request,
  code: Code,
  change: pure fn(edit Model) fails error.Error,
) -> Response {
  database.write(request, caller, (state, tx) => {
    access.require_role(state, tx, [:engineer])
    var stored = error.found(state.models.get(code))
    check_if_match(request, stored)
    stored.edit_value(model => change(edit model))
    state.models.put(code, stored)
    http.empty(204)
  })
}
