// The routes for published editions, which anyone may read and a maintainer may restore.
import error
import json { Json }
import server/http { Anyone, Created, Reply, Request, Response }
import server/verbs { Verbs }
import ./access { Maintainer }
import ./budget { comparing }
import ./comparison { compare }
import ./description { Description }
import ./state { Edition, database, State }
import ./status { Status }
import ./tracing { Change, changes_in }

pub fn add_routes(edit router: http.Router<Text>) {
  router.read("GET /reference", show_live)
  router.read("GET /editions/:number", show)
  router.read("GET /editions/:number/changes", list_changes)
  router.with(comparing, group => group.write("POST /editions/:number/restore", restore))
}

data EditionResponse is Json {
  edition: Int,
  published_at: Moment,
  restored_from: Int?,
  description: Frozen<Description>,
}

fn show_live(_: Anyone) -> EditionResponse {
  state = database.state()
  edition_response(state, state.live_number())
}

fn show(_: Anyone, number: Int) -> EditionResponse { edition_response(database.state(), number) }

fn edition_response(state: State, number: Int) -> EditionResponse {
  Edition { description, published_at, restored_from, .. } = error.found(state.editions.get(number))
  EditionResponse { edition: number, published_at, restored_from, description }
}

data Changelog is Json { changes: Frozen<List<Change>> }

// The list can be long, so it's encoded inside the read, where it holds up no other request.
fn list_changes(_: Anyone, request: Request, number: Int) -> Response {
  database.read(request, state => {
    http.json_of(200, Changelog { changes: error.found(state.editions.get(number)).changes })
  })
}

// The reply to publishing a draft or restoring an edition.
pub data Published is Json { edition: Int }

data RestoreRequest is Json { live_edition: Int }

fn restore(
  maintainer: Maintainer,
  request: Request,
  number: Int,
  wanted: RestoreRequest,
) -> Response {
  database.write(request, maintainer.caller, (state, tx) => {
    edition = roll_back(
      edit state,
      number,
      wanted.live_edition,
      tx.now,
    ) catch error.Error { status: 422, .. } {
      // The usual message is about a draft.
      fail error.new(
        422,
        "Edition {number} is too much work to compare with the live one.",
        code: "too_complex",
      )
    }

    Created(Published { edition }).respond()
  })
}

// Publishes an earlier edition's description again, and returns the new edition's number.
fn roll_back(edit state: State, number: Int, live_edition: Int, now: Moment) -> Int {
  // A refused restore changes nothing, and no restore changes anything but the editions.
  claim if fails { identical(state, old state) }
  claim identical(state, State { ..old state, editions: state.editions })

  // The next edition has exactly the description that was asked for, and says so.
  claim if succeeds {
    live_edition == (old state).live_number()
      and result == live_edition + 1
      and (old state).editions.row(number) is some(original)
      and state.editions.row(result) is some(restored)
      and identical(restored.description, original.description)
      and restored.restored_from == number
      and restored.published_at == now
  }

  description = error.found(state.editions.get(number)).description
  state.check_live(live_edition)
  if number == live_edition {
    fail error.conflict("Edition {number} is already live.", code: "already_live")
  }

  // Callers may rely on whatever has been published since, and a restore gives them no notice.
  comparison = compare(state.live_description(), description)
  if comparison.is_breaking() {
    fail error.conflict(
      "Restoring edition {number} would break callers. Post it as a draft, and give notice.",
      code: "needs_notice",
    )
  }

  if state.contradicted_by(description) is some(id) { fail Status.contradicts_notice(id).refusal() }

  changes = Frozen.of(changes_in(comparison, description))
  state.publish(Edition {
    draft_id: none,
    description,
    changes,
    published_at: now,
    restored_from: number,
  })
}
