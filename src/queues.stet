// The lists of units that are waiting for each kind of work.
import server/http { Request, SignedIn }
import server/verbs { Verbs }
import ./paging { Page }
import ./state { database }
import ./unit { Queue }
import ./views { UnitSummary }

pub fn add_routes(edit router: http.Router<Text>) { router.read("GET /queues/:queue", list) }

// The unit that has been in rework longest comes first. A unit's stage isn't indexed, because an
// edit of the catalog can change it.
fn list(
  _: SignedIn<Text>,
  request: Request,
  queue: Queue,
  wanted: paging.Wanted,
) -> Page<UnitSummary> {
  database.read(request, state => {
    oldest_first = state.units.all_by(it => it.in_rework_since)
    paging.reply(oldest_first.page(wanted.from, wanted.limit, (serial, unit) => {
      if unit.stage(state.model_of(unit)).queue != queue { return none }
      views.summary(state, serial, unit)
    }))
  })
}
