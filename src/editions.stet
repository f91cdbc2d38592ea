// The routes for published editions, which anyone may read.
import error
import json { Json }
import server/http { Anyone, Request, Response }
import server/verbs { Verbs }
import ./description { Description }
import ./state { Edition, database, State }
import ./tracing { Change }

pub fn add_routes(edit router: http.Router<Text>) {
  router.read("GET /reference", show_live)
  router.read("GET /editions/:number", show)
  router.read("GET /editions/:number/changes", list_changes)
}

data EditionResponse is Json {
  edition: Int,
  published_at: Moment,
  description: Frozen<Description>,
}

fn show_live(_: Anyone) -> EditionResponse {
  state = database.state()
  edition_response(state, state.live_number())
}

fn show(_: Anyone, number: Int) -> EditionResponse { edition_response(database.state(), number) }

fn edition_response(state: State, number: Int) -> EditionResponse {
  Edition { description, published_at, .. } = error.found(state.editions.get(number))
  EditionResponse { edition: number, published_at, description }
}

data Changelog is Json { changes: Frozen<List<Change>> }

// The list can be long, so it's encoded inside the read, where it holds up no other request.
fn list_changes(_: Anyone, request: Request, number: Int) -> Response {
  database.read(request, state => {
    http.json_of(200, Changelog { changes: error.found(state.editions.get(number)).changes })
  })
}
