// The routes that take a draft from review to publication.
import error
import json { Json }
import server/http { Request }
import server/verbs { Verbs }
import ./access { Engineer }
import ./comparison { compare }
import ./state { database }
import ./tracing { Change, changes_in }

pub fn add_routes(edit router: http.Router<Text>) { router.read("GET /drafts/:id/changes", review) }

data Review is Json { revision: Int, live_edition: Int, changes: List<Change> }

fn review(_: Engineer, request: Request, id: Str) -> Review {
  database.read(request, state => {
    draft = error.found(state.drafts.get(id))
    comparison = compare(state.live_description(), draft.description)
    Review {
      revision: draft.revision,
      live_edition: state.live_number(),
      changes: changes_in(comparison),
    }
  })
}
