// The routes that take a draft from review to publication.
import error
import json { Json }
import server/http { Created, Reply, Request, Response }
import server/verbs { Verbs }
import ./access { Engineer, Maintainer }
import ./budget { comparing }
import ./comparison { compare, Comparison }
import ./editions { Published }
import ./state { Draft, database, Edition, Standing, State }
import ./tracing { Change, changes_in }

pub fn add_routes(edit router: http.Router<Text>) {
  router.with(comparing, group => {
    group.read("GET /drafts/:id/changes", review)
    group.write("POST /drafts/:id/publish", publish)
  })
}

data Review is Json {
  revision: Int,
  base_edition: Int?,
  live_edition: Int,
  status: Text,
  ready_at: Moment?,
  notice_id: Text?,
  changes: List<Change>,
}

fn review(_: Engineer, request: Request, id: Str) -> Review {
  now = Clock.now()
  database.read(request, state => {
    draft = error.found(state.drafts.get(id))
    Standing { status, comparison } = state.standing_of(id, draft, now)
    Review {
      revision: draft.revision,
      base_edition: draft.base_edition,
      live_edition: state.live_number(),
      status: "{status.code()}",
      ready_at: if status is :waiting(until) { until } else { none },
      notice_id: if status is :contradicts_notice(notice_id) { notice_id } else { none },
      changes: changes_of(state, draft, comparison),
    }
  })
}

// `compared` is the draft's comparison, if that has already been made.
fn changes_of(state: State, draft: Draft, take compared: Comparison?) -> List<Change> {
  comparison = compared else compare(state.live_description(), draft.description)
  changes_in(comparison, draft.description)
}

// Says which Review a maintainer is acting on.
data Reviewed is Json { revision: Int, live_edition: Int }

fn publish(maintainer: Maintainer, request: Request, id: Str, reviewed: Reviewed) -> Response {
  database.write(request, maintainer.caller, (state, tx) => {
    draft = state.draft_unless_review_is_stale(id, reviewed.revision, reviewed.live_edition)
    Standing { status, comparison } = state.standing_of(id, draft, tx.now)
    if status != :ready { fail status.refusal() }

    number = state.publish(Edition {
      draft_id: id,
      description: draft.description,
      changes: Frozen.of(changes_of(state, draft, comparison)),
      published_at: tx.now,
    })

    Created(Published { edition: number }).respond()
  })
}
