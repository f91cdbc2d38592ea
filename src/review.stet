// The routes that take a draft from review to publication.
import error
import json { Json }
import server/http { Created, Reply, Request, Response }
import server/verbs { Verbs }
import ./access { Engineer, Maintainer }
import ./comparison { compare }
import ./state { database, Edition }
import ./tracing { Change, changes_in }

// For the routes that compare descriptions. Their budgets stop them well within this time.
pub const comparing: http.Options = http.Options { cpu: 10s }

pub fn add_routes(edit router: http.Router<Text>) {
  router.with(comparing, group => {
    group.read("GET /drafts/:id/changes", review)
    group.write("POST /drafts/:id/publish", publish)
  })
}

data Review is Json { revision: Int, live_edition: Int, changes: List<Change> }

fn review(_: Engineer, request: Request, id: Str) -> Review {
  database.read(request, state => {
    draft = error.found(state.drafts.get(id))
    comparison = compare(state.live_description(), draft.description)
    Review {
      revision: draft.revision,
      live_edition: state.live_number(),
      changes: changes_in(comparison),
    }
  })
}

// Says which Review a maintainer is acting on.
data Reviewed is Json { revision: Int, live_edition: Int }

data Published is Json { edition: Int }

fn publish(maintainer: Maintainer, request: Request, id: Str, reviewed: Reviewed) -> Response {
  database.write(request, maintainer.caller, (state, tx) => {
    description = state.reviewed_draft(id, reviewed.revision, reviewed.live_edition).description
    comparison = compare(state.live_description(), description)
    if comparison.is_breaking() {
      fail error.conflict("Give notice of this draft's breaking changes.", code: "needs_notice")
    }

    number = state.live_number() + 1
    changes = Frozen.of(changes_in(comparison))
    state.editions.insert(number, Edition { description, changes, published_at: tx.now })
    state.drafts.remove(id)
    for notice_id in state.notices.all_with_key(it => it.draft, id).keys() {
      state.notices.remove(notice_id)
    }

    Created(Published { edition: number }).respond()
  })
}
