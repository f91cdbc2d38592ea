// The routes by which partners register the operations that they call, and read their warnings.
import error
import json { Json }
import server/http { Request, Response, SignedIn }
import server/private_rows { Private }
import server/verbs { Verbs }
import ./access
import ./notices { Wanted }
import ./state { database }
import ./tracing { narrowed_to }

pub fn add_routes(edit router: http.Router<Text>) {
  router.read("GET /registrations", list)
  router.write("PUT /registrations/:operation", register)
  router.write("DELETE /registrations/:operation", unregister)
  router.read("GET /warnings", list_warnings)
}

data Registrations is Json { operations: List<Text> }

fn list(caller: SignedIn<Text>) -> Registrations {
  registered = database.state().registered_by(access.viewer_for(caller))
  Registrations { operations: registered.keys().sorted() }
}

fn register(caller: SignedIn<Text>, request: Request, operation: Str) -> Response {
  database.write(request, caller, (state, tx) => {
    if not state.live_description().operations.has(operation) {
      fail error.not_found("The live edition has no such operation.")
    }

    var registered = state.registered_by(access.writer_for(tx))
    registered.add(operation)
    state.registrations.put(tx.user_id, Private(tx.user_id, registered))
    http.empty(204)
  })
}

fn unregister(caller: SignedIn<Text>, request: Request, operation: Str) -> Response {
  database.write(request, caller, (state, tx) => {
    var registered = state.registered_by(access.writer_for(tx))
    if not registered.swap_remove(operation) { fail error.not_found() }
    state.registrations.put(tx.user_id, Private(tx.user_id, registered))
    http.empty(204)
  })
}

// Warnings are worked out when they're read, so registering after a notice was given still shows
// it.
fn list_warnings(caller: SignedIn<Text>, request: Request, wanted: Wanted) -> Response {
  database.read(request, state => {
    registered = state.registered_by(access.viewer_for(caller))
    notices.page_of(state, wanted, changes => narrowed_to(changes, registered))
  })
}
