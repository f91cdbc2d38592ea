// The routes that take a draft from review to publication.
import error
import json { Json }
import server/http { Created, Reply, Request, Response }
import server/verbs { Verbs }
import ./access { Engineer, Maintainer }
import ./comparison { compare }
import ./state { Draft, database, Edition }
import ./tracing { Change, changes_in }

// For the routes that compare descriptions. Their budgets stop them well within this time.
pub const comparing: http.Options = http.Options { cpu: 10s }

pub fn add_routes(edit router: http.Router<Text>) {
  router.with(comparing, group => {
    group.read("GET /drafts/:id/changes", review)
    group.write("POST /drafts/:id/publish", publish)
  })
}

type Status = ready | needs_notice | waiting | contradicts_notice | behind

data Review is Json {
  revision: Int,
  base_edition: Int?,
  live_edition: Int,
  status: Status,
  ready_at: Moment?,
  notice_id: Text?,
  changes: List<Change>,
}

fn review(_: Engineer, request: Request, id: Str) -> Review {
  now = Clock.now()
  database.read(request, state => {
    draft = error.found(state.drafts.get(id))
    Draft { revision, base_edition, description, .. } = draft
    comparison = compare(state.live_description(), description)
    notice_id = if state.is_behind(draft) { none } else { state.contradicted_by(description) }
    (status, ready_at): (Status, Moment?) = if state.is_behind(draft) {
      (:behind, none)
    } else if notice_id is not none {
      (:contradicts_notice, none)
    } else {
      match state.readiness_of(id, description, comparison, now) {
        :waiting(until) => (:waiting, until)
        :needs_notice => (:needs_notice, none)
        :ready => (:ready, none)
      }
    }

    changes = changes_in(comparison, description)
    live_edition = state.live_number()
    Review { revision, base_edition, live_edition, status, ready_at, notice_id, changes }
  })
}

// Says which Review a maintainer is acting on.
data Reviewed is Json { revision: Int, live_edition: Int }

pub data Published is Json { edition: Int }

fn publish(maintainer: Maintainer, request: Request, id: Str, reviewed: Reviewed) -> Response {
  database.write(request, maintainer.caller, (state, tx) => {
    description = state.current_draft(id, reviewed.revision, reviewed.live_edition).description
    comparison = compare(state.live_description(), description)
    state.check_not_contradicted_by(description)
    match state.readiness_of(id, description, comparison, tx.now) {
      :ready => {}
      :needs_notice =>
        fail error.conflict("Give notice of this draft's breaking changes.", code: "needs_notice")
      :waiting(until) => fail error.conflict("A notice runs until {until}.", code: "waiting")
    }

    changes = Frozen.of(changes_in(comparison, description))
    number = state.publish(Edition { draft_id: id, description, changes, published_at: tx.now })
    Created(Published { edition: number }).respond()
  })
}
