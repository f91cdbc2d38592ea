// The routes for retirement notices. A notice is open until it's withdrawn or its draft is
// published, and anyone may read it meanwhile.
import error
import json { Json }
import settings
import server/http { Anyone, Created, Reply, Request, Response }
import server/verbs { Verbs }
import ./access { Maintainer }
import ./budget { comparing }
import ./comparison { compare }
import ./description { Definition, Name }
import ./retirement { Days, type_source_for, Message, Notice }
import ./state { database, State }
import ./status { Status }
import ./tracing { Change, changes_in }

pub data Policy { min_days: Days }

pub fn add_routes(edit router: http.Router<Text>) {
  router.read("GET /notices", list)
  router.write("DELETE /notices/:id", withdraw)
  router.with(comparing, group => group.write("POST /drafts/:id/notices", give))
}

data NoticeResponse is Json {
  id: Text,
  edition: Int,
  message: Text,
  given_at: Moment,
  ends_at: Moment,
  changes: List<Change>,
  types: Map<Name, Definition>?,
}

fn response_for(id: Str, notice: Notice, take changes: List<Change>) -> NoticeResponse {
  Notice { edition, message, given_at, .. } = notice
  types = notice.types_for(changes)
  NoticeResponse { id, edition, message, given_at, ends_at: notice.ends_at(), changes, types }
}

pub type PageSize = Int where 1 <= it <= 200
pub data Wanted is http.Query { from: Text = "", limit: PageSize = 50 }
data NoticePage is Json { notices: List<NoticeResponse>, next: Text? }

// Shows the changes that `select` returns for each notice, and skips a notice that has none. A page
// can be long, so it's encoded here, inside the caller's `database.read`.
pub fn page_of(state: State, wanted: Wanted, select: fn([Change]) -> List<Change>) -> Response {
  page = state.notices.all().page<NoticeResponse>(wanted.from, wanted.limit, (id, notice) => {
    changes = select(notice.changes.value)
    if changes.is_empty() { none } else { response_for(id, notice, changes) }
  })

  http.json_of(200, NoticePage { notices: page.items, next: page.next })
}

fn list(_: Anyone, request: Request, wanted: Wanted) -> Response {
  database.read(request, state => page_of(state, wanted, changes => changes))
}

// `revision` and `live_edition` come from the review that the maintainer is acting on.
data NewNotice is Json { revision: Int, live_edition: Int, message: Message, days: Days? = none }

fn give(maintainer: Maintainer, request: Request, id: Str, new: NewNotice) -> Response {
  min_days = settings.Given<Policy>.get().min_days
  days = new.days else min_days
  if days < min_days {
    fail error.bad_request("Give at least {min_days} days' notice.", code: "notice_too_short")
  }

  database.write(request, maintainer.caller, (state, tx) => {
    draft = state.draft_unless_review_is_stale(id, new.revision, new.live_edition)
    if state.is_behind(draft) { fail Status.behind(state.live_number()).refusal() }

    comparison = compare(state.live_description(), draft.description)
    if not comparison.is_breaking() {
      fail error.conflict("This draft breaks nothing, so it needs no notice.", code: "not_breaking")
    }

    changes = changes_in(comparison, draft.description).filter(change => change.breaking)
    notice = Notice {
      draft_id: id,
      edition: state.live_number(),
      message: new.message,
      given_at: tx.now,
      days,
      comparison: Frozen.of(comparison),
      changes: Frozen.of(changes),
      draft: type_source_for(draft.description, changes),
    }

    notice_id = tx.new_id()
    state.notices.insert(notice_id, notice)
    Created(response_for(notice_id, notice, changes)).respond()
  })
}

fn withdraw(maintainer: Maintainer, request: Request, id: Str) -> Response {
  database.write(request, maintainer.caller, (state, _) => {
    if not state.notices.has(id) { fail error.not_found() }
    state.notices.remove(id)
    http.empty(204)
  })
}
