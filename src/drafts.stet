// The routes for drafts. A draft is a whole description, which any engineer may revise.
import error
import json { Json }
import server/http { Created, Reply, Request, Response }
import server/verbs { Verbs }
import ./access { Engineer }
import ./description { Description, max_bytes }
import ./merging { BadChoice, by_keys, Choice, Conflict, is_merge, Unsettled }
import ./state { database, Draft, State, Title }

// A reply spells out every default, which can double a description's size. This leaves room to send
// that back, and usually to indent it.
const saving: http.Options = http.Options { max_body: 4 * max_bytes, cpu: 2s }

pub fn add_routes(edit router: http.Router<Text>) {
  router.read("GET /drafts", list)
  router.read("GET /drafts/:id", show)
  router.write("DELETE /drafts/:id", discard)
  router.with(saving, group => {
    group.write("POST /drafts", create)
    group.write("PUT /drafts/:id", revise)
    group.write("POST /drafts/:id/merge", merge)
  })
}

data Summary is Json { id: Text, title: Text, revision: Int, base_edition: Int? }
data Summaries is Json { drafts: List<Summary> }

fn summary(id: Str, draft: Draft) -> Summary {
  Summary { id, title: draft.title, revision: draft.revision, base_edition: draft.base_edition }
}

fn list(_: Engineer, request: Request) -> Summaries {
  database.read(request, state => {
    Summaries { drafts: state.drafts.all().to_list().map(((id, draft)) => summary(id, draft)) }
  })
}

data DraftResponse is Json {
  id: Text,
  title: Text,
  revision: Int,
  base_edition: Int?,
  description: Frozen<Description>,
}

fn show(_: Engineer, id: Str) -> DraftResponse {
  Draft { title, revision, base_edition, description } =
    error.found(database.state().drafts.get(id))
  DraftResponse { id, title, revision, base_edition, description }
}

data NewDraft is Json { title: Title, base_edition: Int?, description: Frozen<Description> }

fn create(engineer: Engineer, request: Request, new: NewDraft) -> Response {
  check_description(new.description)
  database.write(request, engineer.caller, (state, tx) => {
    check_base(state, new.base_edition)
    id = tx.new_id()
    base_edition = new.base_edition else state.live_number()
    draft = Draft { title: new.title, revision: 1, description: new.description, base_edition }
    state.drafts.insert(id, draft)
    Created(summary(id, draft)).respond()
  })
}

// `revision` is the one that the engineer started from.
data Revised is Json {
  title: Title,
  revision: Int,
  base_edition: Int?,
  description: Frozen<Description>,
}

fn revise(engineer: Engineer, request: Request, id: Str, new: Revised) -> Response {
  check_description(new.description)
  database.write(request, engineer.caller, (state, _) => {
    check_base(state, new.base_edition)
    saved = state.draft_unless_revised(id, new.revision)
    draft = Draft {
      title: new.title,
      revision: saved.revision + 1,
      description: new.description,
      base_edition: new.base_edition else saved.base_edition,
    }

    state.drafts.put(id, draft)
    http.json_of(200, summary(id, draft))
  })
}

data MergeRequest is Json { revision: Int, live_edition: Int, choices: List<Choice> = [] }
data ConflictsError is Json { error: Text, message: Text, conflicts: List<Conflict> }

fn merge(engineer: Engineer, request: Request, id: Str, wanted: MergeRequest) -> Response {
  database.write(request, engineer.caller, (state, _) => {
    draft = catch_up(edit state, id, wanted) catch Unsettled(e) {
      message = "Choose the live edition or the draft for each conflict."
      return http.json(409, json.encode(ConflictsError {
        error: "conflicts",
        message,
        conflicts: e.conflicts,
      }))
    }

    http.json_of(200, summary(id, draft))
  })
}

// Merges the live edition into a draft, and returns the draft as it then is.
fn catch_up(edit state: State, id: Str, wanted: MergeRequest) -> Draft {
  // A refused merge changes nothing, and no merge changes anything but its draft.
  claim if fails { identical(state, old state) }
  claim identical(state, State { ..old state, drafts: state.drafts })
  claim every other: Text {
    other == id or identical(state.drafts.row(other), (old state).drafts.row(other))
  }

  // A draft gets a new base only by taking in all that has changed since its old one.
  claim if succeeds {
    identical(state.drafts.row(id), some(result))
      and result.base_edition == state.live_number()
      and (old state).drafts.row(id) is some(was)
      and was.base_edition is some(old_base)
      and if old_base == state.live_number() {
        identical(result, was)
      } else {
        state.description_of(old_base) is some(original)
          and is_merge(
            by_keys(wanted.choices),
            original,
            state.live_description(),
            was.description,
            result.description,
          )
      }
  }

  saved = state.draft_unless_review_is_stale(id, wanted.revision, wanted.live_edition)
  number = saved.base_edition
    else fail error.conflict("Name this draft's base_edition in a PUT first.", code: "no_base")
  base =
    state.description_of(number) else panic("a base was published, and editions are never removed")
  merged = merging.merge(
    base,
    state.live_description(),
    saved.description,
    wanted.choices,
  ) catch BadChoice(e) {
    refusal =
      error.bad_request("must name a conflict that no other choice names", code: "bad_choice")
    fail error.with_field(refusal, "choices[{e.position}].at")
  }

  // This comes after the merge so that a bad choice is always refused.
  if not state.is_behind(saved) { return saved }

  check_description(merged)
  draft = Draft {
    title: saved.title,
    revision: saved.revision + 1,
    description: Frozen.of(merged),
    base_edition: state.live_number(),
  }

  state.drafts.put(id, draft)
  draft
}

fn discard(engineer: Engineer, request: Request, id: Str) -> Response {
  database.write(request, engineer.caller, (state, _) => {
    if not state.drafts.has(id) { fail error.not_found() }
    if not state.notices_of(id).is_empty() {
      fail error.conflict("A maintainer has to withdraw its notices first.", code: "has_notices")
    }

    state.drafts.remove(id)
    http.empty(204)
  })
}

fn check_base(state: State, named: Int?) {
  if named is some(number) and not (0 <= number <= state.live_number()) {
    refusal = error.bad_request("must be 0 to {state.live_number()}", code: "unknown_edition")
    fail error.with_field(refusal, "base_edition")
  }
}

fn check_description(description: Description) {
  if description.byte_count() > max_bytes {
    fail error.new(413, "A description may have 1 MiB.", code: "too_large")
  }

  description.check_names() catch e {
    fail error.with_field(error.bad_request(code: "{e.reason}"), "description.{e.path}")
  }
}
