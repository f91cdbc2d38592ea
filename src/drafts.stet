// The routes for drafts. A draft is a whole description, which any engineer may revise.
import error
import json { Json }
import server/http { Created, Reply, Request, Response }
import server/verbs { Verbs }
import ./access { Engineer }
import ./description { Description, max_bytes }
import ./state { database, Draft, Title }

// A reply spells out every default, which can double a description's size. This leaves room to send
// that back, and usually to indent it.
const saving: http.Options = http.Options { max_body: 4 * max_bytes, cpu: 2s }

pub fn add_routes(edit router: http.Router<Text>) {
  router.read("GET /drafts", list)
  router.read("GET /drafts/:id", show)
  router.write("DELETE /drafts/:id", discard)
  router.with(saving, group => {
    group.write("POST /drafts", create)
    group.write("PUT /drafts/:id", revise)
  })
}

data Summary is Json { id: Text, title: Text, revision: Int }
data Summaries is Json { drafts: List<Summary> }

fn summary(id: Str, draft: Draft) -> Summary {
  Summary { id, title: draft.title, revision: draft.revision }
}

fn list(_: Engineer, request: Request) -> Summaries {
  database.read(request, state => {
    Summaries { drafts: state.drafts.all().to_list().map(((id, draft)) => summary(id, draft)) }
  })
}

data DraftResponse is Json {
  id: Text,
  title: Text,
  revision: Int,
  description: Frozen<Description>,
}

fn show(_: Engineer, id: Str) -> DraftResponse {
  Draft { title, revision, description } = error.found(database.state().drafts.get(id))
  DraftResponse { id, title, revision, description }
}

data NewDraft is Json { title: Title, description: Frozen<Description> }

fn create(engineer: Engineer, request: Request, new: NewDraft) -> Response {
  check_description(new.description)
  database.write(request, engineer.caller, (state, tx) => {
    id = tx.new_id()
    draft = Draft { title: new.title, revision: 1, description: new.description }
    state.drafts.insert(id, draft)
    Created(summary(id, draft)).respond()
  })
}

// `revision` is the one that the engineer started from.
data Revised is Json { title: Title, revision: Int, description: Frozen<Description> }

fn revise(engineer: Engineer, request: Request, id: Str, new: Revised) -> Response {
  check_description(new.description)
  database.write(request, engineer.caller, (state, _) => {
    revision = state.draft_at(id, new.revision).revision + 1
    draft = Draft { title: new.title, revision, description: new.description }
    state.drafts.put(id, draft)
    http.json_of(200, summary(id, draft))
  })
}

fn discard(engineer: Engineer, request: Request, id: Str) -> Response {
  database.write(request, engineer.caller, (state, _) => {
    if not state.drafts.has(id) { fail error.not_found() }
    if not state.notices_of(id).is_empty() {
      fail error.conflict("A maintainer has to withdraw its notices first.", code: "has_notices")
    }

    state.drafts.remove(id)
    http.empty(204)
  })
}

fn check_description(description: Description) {
  if description.byte_count() > max_bytes {
    fail error.new(413, "A description may have 1 MiB.", code: "too_large")
  }

  description.check_names() catch e {
    fail error.with_field(error.bad_request(code: "{e.reason}"), "description.{e.path}")
  }
}
