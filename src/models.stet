// The routes by which engineers keep each model's catalog, and everyone reads it.
import error
import format
import json { Json }
import server/http { Request, Response, SignedIn }
import server/verbs { Verbs }
import ./access
import ./catalog { Code, Model, Remedy, Settings, Symptom, Test }
import ./paging { Page }
import ./state { database }

pub fn add_routes(edit router: http.Router<Text>) {
  router.read("GET /models", list)
  router.read("GET /models/:model", show)
  router.write("PUT /models/:model", put_model)
  router.write("PUT /models/:model/tests/:code", put_test)
  router.write("PUT /models/:model/symptoms/:code", put_symptom)
  router.write("PUT /models/:model/remedies/:code", put_remedy)
}

data ModelSummary is Json { code: Code, settings: format.Flat<Settings> }

fn list(_: SignedIn<Text>, request: Request, wanted: paging.Wanted) -> Page<ModelSummary> {
  database.read(request, state => {
    paging.reply(state.models.all().page(wanted.from, wanted.limit, (code, model) => {
      ModelSummary { code, settings: format.Flat(model.settings) }
    }))
  })
}

data ModelView is Json {
  settings: format.Flat<Settings>,
  tests: Map<Code, Test>,
  symptoms: Map<Code, Symptom>,
  remedies: Map<Code, Remedy>,
}

fn show(_: SignedIn<Text>, request: Request, model: Code) -> ModelView {
  found = database.read(request, state => error.found(state.models.get(model)))
  ModelView {
    settings: format.Flat(found.settings),
    tests: found.tests,
    symptoms: found.symptoms,
    remedies: found.remedies,
  }
}

fn put_model(caller: SignedIn<Text>, request: Request, model: Code, new: Settings) -> Response {
  database.write(request, caller, (state, tx) => {
    access.require_role(state, tx, [:engineer])
    var stored = state.models.get(model) else Frozen.of(Model(new))
    stored.edit_value(edited => edited.settings = new)
    state.models.put(model, stored)
    http.empty(204)
  })
}

fn put_test(
  caller: SignedIn<Text>,
  request: Request,
  model: Code,
  code: Code,
  new: Test,
) -> Response {
  edit_model(caller, request, model, edited => edited.put_test(code, new))
}

fn put_symptom(
  caller: SignedIn<Text>,
  request: Request,
  model: Code,
  code: Code,
  new: Symptom,
) -> Response {
  edit_model(caller, request, model, edited => edited.put_symptom(code, new))
}

fn put_remedy(
  caller: SignedIn<Text>,
  request: Request,
  model: Code,
  code: Code,
  new: Remedy,
) -> Response {
  edit_model(caller, request, model, edited => edited.put_remedy(code, new))
}

inline fn edit_model(
  caller: SignedIn<Text>,
  request: Request,
  code: Code,
  change: pure fn(edit Model) fails error.Error,
) -> Response {
  database.write(request, caller, (state, tx) => {
    access.require_role(state, tx, [:engineer])
    var stored = error.found(state.models.get(code))
    stored.edit_value(model => change(edit model))
    state.models.put(code, stored)
    http.empty(204)
  })
}
