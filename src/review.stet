// The routes that take a draft from review to publication.
import error
import json { Json }
import server/http { Created, Reply, Request, Response }
import server/verbs { Verbs }
import ./access { Engineer, Maintainer }
import ./comparison { compare }
import ./state { database, Draft, Edition, State }
import ./tracing { Change, changes_in }

pub fn add_routes(edit router: http.Router<Text>) {
  // These compare descriptions, and their budgets limit how long that takes.
  router.with(http.Options { cpu: 10s }, group => {
    group.read("GET /drafts/:id/changes", review)
    group.write("POST /drafts/:id/publish", publish)
  })
}

data Review is Json { revision: Int, live_edition: Int, changes: List<Change> }

fn review(_: Engineer, request: Request, id: Str) -> Review {
  database.read(request, state => {
    draft = error.found(state.drafts.get(id))
    comparison = compare(state.live_description(), draft.description)
    Review {
      revision: draft.revision,
      live_edition: state.live_number(),
      changes: changes_in(comparison),
    }
  })
}

// Says which Review a maintainer is acting on.
data Reviewed is Json { revision: Int, live_edition: Int }

// Fails if the draft's changes may no longer be the ones that were reviewed. Otherwise an old draft
// could quietly undo a newer edition.
fn reviewed_draft(state: State, id: Str, reviewed: Reviewed) -> Draft {
  draft = state.draft_at(id, reviewed.revision)
  if reviewed.live_edition != state.live_number() {
    fail error.conflict("The live edition is now {state.live_number()}.", code: "edition_changed")
  }

  draft
}

data Published is Json { edition: Int }

fn publish(maintainer: Maintainer, request: Request, id: Str, reviewed: Reviewed) -> Response {
  database.write(request, maintainer.caller, (state, tx) => {
    description = reviewed_draft(state, id, reviewed).description
    comparison = compare(state.live_description(), description)
    if comparison.is_breaking() {
      fail error.conflict("Give notice of this draft's breaking changes.", code: "needs_notice")
    }

    number = state.live_number() + 1
    changes = Frozen.of(changes_in(comparison))
    state.editions.insert(number, Edition { description, changes, published_at: tx.now })
    state.drafts.remove(id)
    Created(Published { edition: number }).respond()
  })
}
