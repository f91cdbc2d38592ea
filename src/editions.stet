// The routes for published editions, which anyone may read.
import error
import json { Json }
import server/http { Anyone }
import server/verbs { Verbs }
import ./description { Description }
import ./state { Edition, database, State }

pub fn add_routes(edit router: http.Router<Text>) { router.read("GET /reference", show_live) }

data EditionResponse is Json {
  edition: Int,
  published_at: Moment,
  description: Frozen<Description>,
}

fn show_live(_: Anyone) -> EditionResponse {
  state = database.state()
  edition_response(state, state.live_number())
}

fn edition_response(state: State, number: Int) -> EditionResponse {
  Edition { description, published_at } = error.found(state.editions.get(number))
  EditionResponse { edition: number, published_at, description }
}
