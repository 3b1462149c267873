// The report on which of a model's remedies work.
import error
import format
import json { Json }
import server/http { Request, SignedIn }
import server/verbs { Verbs }
import ./catalog { Code, Remedy, Yuan }
import ./state { database, State }
import ./tally { Rate, Tally }

pub fn add_routes(edit router: http.Router<Text>) { router.read("GET /models/:model/report", show) }

data SymptomLine { symptom: Code, tally: format.Flat<Tally>, success_rate: Rate? }
SymptomLine is Json { writes_null = true }

// `symptoms` has just those that the remedy treats now. The totals count every use, including those
// on a symptom that it used to treat, or that a repairer named.
data RemedyLine {
  remedy: Code,
  name: Text,
  is_retired: Bool,
  tally: format.Flat<Tally>,
  success_rate: Rate?,
  spent: Yuan,
  cost_per_fix: Yuan?,
  symptoms: List<SymptomLine>,
}

RemedyLine is Json { writes_null = true }

data Report is Json { remedies: List<RemedyLine> }

// The most successful remedy comes first, and those that haven't been judged come last.
fn show(_: SignedIn<Text>, request: Request, model: Code) -> Report {
  database.read(request, state => {
    found = error.found(state.models.get(model))
    var remedies = found.remedies.map((code, remedy) => remedy_line(state, model, code, remedy))
    remedies.sort_by(
      line => (line.success_rate is none, -(line.success_rate else 0), line.remedy[..])
    )
    Report { remedies }
  })
}

fn remedy_line(state: State, model: Code, code: Code, remedy: Remedy) -> RemedyLine {
  symptoms = remedy.treats.map(symptom => {
    record = state.tally(model, code, symptom)
    SymptomLine { symptom, tally: format.Flat(record), success_rate: record.success_rate() }
  })

  total = state.overall_tally(model, code)
  spent = state.spent_on(model, code)
  RemedyLine {
    remedy: code,
    name: remedy.name,
    is_retired: remedy.is_retired,
    tally: format.Flat(total),
    success_rate: total.success_rate(),
    spent,
    cost_per_fix: total.cost_per_fix(spent),
    symptoms,
  }
}
