// Tries the built server, for what a simulation can't show: real sockets and files, and
// descriptions of nearly the largest size.
import exec
import json { Json }
import settings
import unix
import web

data Session is Json { token: Text }
data Saved is Json { id: Text }
data Published is Json { edition: Int }
data Affected { operation: Text }
data Change { affects: List<Affected> }
data Review is Json { status: Text, changes: List<Change> }

// Starts the server, and waits until it says that it's ready.
fn start(folder: Str) -> exec.Child {
  program = settings.program("PROGRAM") else panic("PROGRAM isn't set")
  options = exec.Start {
    output: :pipe,
    error: :inherit,
    env: [
      exec.Variable { name: "DATA", value: folder },
      exec.Variable { name: "ADMIN_NAME", value: "root" },
      exec.Variable { name: "ADMIN_PASSWORD", value: "a long password" },
    ],
    overrides: exec.any_environment(),
  }

  :started(server) = exec.start(program, options) else panic("the server didn't start")
  if Exec.stream(server, :output)?.next() is none { panic("the server didn't start") }
  server
}

data Field { type: Text, required: Bool? = none }
data Record { fields: Map<Text, Field> }
data Operation { method: Text = "POST", path: Text, input: Text, output: Text }
data Description { operations: Map<Text, Operation> = Map(), types: Map<Text, Record> = Map() }
data Draft is Json { title: Text = "Large", description: Description }

// The operations share 1,500 types of 21 fields, each of which leads to all of the others.
fn tangled_interface(operations: Int = 1_000, links: Int = 5) -> Description {
  var built = Description {}
  for i in 0..operations {
    built.operations["call{i}"] = Operation { path: "/{i}", input: "Type{i}", output: "Type{i}" }
  }

  for i in 0..1_500 {
    fields = List.filled_by(21, j => {
      ("field{j}", Field { type: if j < links { "Type{(i * 7 + j) % 1_500}" } else { "string" } })
    })

    built.types["Type{i}"] = Record { fields: Map.of_pairs(fields) }
  }

  built
}

// A cycle of wide records with the longest names. Two of different sizes pair up in very many ways.
fn ring_of_long_names(size: Int) -> Description {
  var built = Description {}
  built.operations["echo"] = Operation { path: "/", input: long_name(0), output: long_name(0) }
  for i in 0..size {
    fields = List.filled_by(80, j => (long_name(j), Field { type: long_name((i + 1) % size) }))
    built.types[long_name(i)] = Record { fields: Map.of_pairs(fields) }
  }

  built
}

fn long_name(number: Int) -> Text { "T{number}".pad_end(100, 'x') }

fn add_draft(api: web.Client, take description: Description) -> Text {
  api.post_json<Saved>("/drafts", json.encode(Draft { description })).id
}

// Logs in to a new server, and publishes its first edition.
fn set_up(take description: Description) -> web.Client {
  url = settings.url("URL") else panic("URL isn't set")
  var api = web.Client { site: web.site(url) }
  token = api.post_json<Session>("/login", `{"name":"root","password":"a long password"}`).token
  api.auth = web.bearer_from_secret(copy token, url)
  publish(api, description, live_edition: 0)
  api
}

fn publish(api: web.Client, take description: Description, live_edition: Int) {
  body = json.object().put("revision", 1).put("live_edition", live_edition).finish()
  _ = api.post_json<Published>("/drafts/{add_draft(api, description)}/publish", body)
}

fn stop(server: exec.Child) {
  // On Windows, :term is a kill.
  stopped = exec.stop(server, :term, 10s)
  if stopped is not :exited(0) and Process.system() is not :windows {
    panic("the server didn't stop cleanly")
  }
}

fn a_large_notice_outlasts_a_kill() {
  var server = start("tangled"), description = tangled_interface()
  api = set_up(description)
  for i in 0..20 { description.types["Type{i}"].fields.swap_remove("field20") }
  id = add_draft(api, description)
  _ = api.post_json<Saved>(
    "/drafts/{id}/notices",
    `{"revision":1,"live_edition":1,"message":"Bye"}`,
  )

  _ = exec.stop(server, :kill, 0s)
  server = start("tangled")
  review = api.get_json<Review>("/drafts/{id}/changes")
  if review.status != "waiting" { panic("the notice is lost") }
  if review.changes.map(change => change.affects.size) != List.filled(40, 1_000) {
    panic("each field should be missed as an input and as an output, by every operation")
  }

  stop(server)
}

data Notice is Json { ends_at: Text, types: Map<Text, json.RawJson> }
data Notices is Json { notices: List<Notice> }
data Wait is Json { ready_at: Text? }

fn give_notice(api: web.Client, draft_id: Str, days: Int) -> Notice {
  body =
    json.object().put("revision", 1).put("live_edition", 1).put("message", "Bye").put("days", days)
  api.post_json<Notice>("/drafts/{draft_id}/notices", body.finish())
}

fn the_largest_types_are_shown_checked_and_waited_for() {
  server = start("promised")
  var description = tangled_interface()
  api = set_up(description)
  description.types["Type1"].fields["depot"] = Field { type: "Type0", required: true }
  var last = ""
  for days in [365, 30] {
    last = add_draft(api, description)
    _ = give_notice(api, last, days)
  }

  long = api.get_json<Notices>("/notices").notices[0]
  if long.types.size != 1_500 { panic("the depot should lead to every type") }
  if api.get_json<Wait>("/drafts/{last}/changes").ready_at != long.ends_at {
    panic("the second draft should be covered, and wait for the first one's notice")
  }

  stop(server)
}

// The depot leads to every type, and the notices that show it nearly use up the work allowed.
fn an_optional_input_is_held_to_the_largest_types() {
  server = start("optional")
  var description = tangled_interface()
  api = set_up(description)
  description.types["Type1"].fields["depot"] = Field { type: "Type0", required: true }
  announced = add_draft(api, description)
  for _ in 0..6 { _ = give_notice(api, announced, 30) }

  description.types["Type1"].fields["depot"] = Field { type: "Type0" }
  var broken = description
  broken.types["Type1499"].fields["field20"] = Field { type: "integer" }
  if api.get_json<Review>("/drafts/{add_draft(api, broken)}/changes").status
      != "contradicts_notice" {
    panic("a field deep inside the depot has another type")
  }

  publish(api, description, live_edition: 1)
  stop(server)
}

fn the_largest_draft_waits_just_if_it_takes_a_holder() {
  server = start("holders")
  api = set_up(tangled_interface())
  var long = ""
  for i in 0..20 {
    long = give_notice(api, draft_without(api, "Type{i}", "field19"), 365).ends_at
  }

  // The first leads to every type, and the second is a string.
  for (label, is_holder) in [("field1", true), ("field20", false)] {
    id = draft_without(api, "Type1499", label)
    own = give_notice(api, id, 30).ends_at
    if api.get_json<Wait>("/drafts/{id}/changes").ready_at != if is_holder { long } else { own } {
      panic("only the draft that removes a link should wait for the other notices")
    }
  }

  stop(server)
}

fn draft_without(api: web.Client, type_name: Str, label: Str) -> Text {
  var description = tangled_interface()
  description.types[type_name].fields.swap_remove(label)
  add_draft(api, description)
}

data Reference is Json { description: json.RawJson }
data Copied is Json { title: Text = "Copy", description: json.RawJson }

fn the_live_edition_can_be_the_start_of_a_draft() {
  server = start("copied")
  api = set_up(tangled_interface())
  copied = Copied { description: api.get_json<Reference>("/reference").description }
  id = api.post_json<Saved>("/drafts", json.encode(copied)).id
  if not api.get_json<Review>("/drafts/{id}/changes").changes.is_empty() {
    panic("a copy should have no changes")
  }

  stop(server)
}

fn a_huge_comparison_is_refused_before_memory_runs_out() {
  server = start("rings")
  api = set_up(ring_of_long_names(53))
  id = add_draft(api, ring_of_long_names(54))
  status = api.send("/drafts/{id}/changes", web.Request {}).status()
  if status != 422 { panic("the comparison should be refused as too complex") }

  stop(server)
}

// Ten operations return a chain of 200 records, linked by names that are all escapes in JSON. The
// last record has this many fields.
fn chain_of_escapes(width: Int) -> Description {
  var built = Description {}
  for i in 0..10 {
    built.operations["call{i}"] = Operation { path: "/{i}", input: "empty", output: "Type0" }
  }

  for i in 0..200 {
    link = ("\u{1}".repeat(100), Field { type: "Type{i + 1}" })
    built.types["Type{i}"] = Record { fields: Map.of_pairs([link]) }
  }

  fields = List.filled_by(width, i => ("field{i}", Field { type: "string" }))
  built.types["Type200"] = Record { fields: Map.of_pairs(fields) }
  built
}

fn a_notice_is_given_only_if_it_can_be_read() {
  server = start("escapes")
  api = set_up(chain_of_escapes(140))
  max_body = 200_000_000
  for (removed, expected) in [(140, 422), (20, 201)] {
    id = add_draft(api, chain_of_escapes(140 - removed))
    body: web.Body = :json(`{"revision":1,"live_edition":1,"message":"Bye"}`)
    given = api.send("/drafts/{id}/notices", web.Request { method: "POST", body, max_body })
    if api.send("/notices", web.Request { max_body }).status() != 200 {
      panic("the notices can't be read")
    }

    if given.status() != u16(expected) { panic("only the smaller notice should be given") }
  }

  stop(server)
}

// Adds an optional field to this many types, and returns the status of that draft's review.
fn review_of_additions(api: web.Client, take description: Description, count: Int) -> u16? {
  for i in 0..count {
    description.types["Type{i}"].fields["extra"] = Field { type: "string" }
  }

  api.send("/drafts/{add_draft(api, description)}/changes", web.Request {}).status()
}

// These are the examples in NOTES.md.
fn tracing_stops_between(fitting: Int, refused: Int, description: Description) {
  server = start("limit{fitting}")
  api = set_up(description)
  if review_of_additions(api, description, fitting) != 200 { panic("this draft should fit") }
  if review_of_additions(api, description, refused) != 422 { panic("this draft shouldn't fit") }

  stop(server)
}

// One record with about as many fields as fit, all of type A, B or C.
fn widest_record(name: Str, field_type: Str) -> Description {
  var built = Description {}
  for used in ["A", "B", "C"] { built.types[used] = Record { fields: Map() } }

  fields = List.filled_by(54_500, i => (i.to_radix(36, 3), Field { type: field_type }))
  built.types[name] = Record { fields: Map.of_pairs(fields) }
  built
}

data Conflict { at: List<Text> }
data Conflicts is Json { conflicts: List<Conflict> }
data Choice { at: List<Text>, source: Text = "live" }
Choice is Json { source as "take" }
data Merge is Json { revision: Int = 1, live_edition: Int = 2, choices: List<Choice> = [] }

// With the longest name, the choices don't fit in a request.
fn every_field_conflicts(name: Str, status: u16) {
  server = start("conflicts{status}")
  api = set_up(widest_record(name, "A"))
  id = add_draft(api, widest_record(name, "B"))
  publish(api, widest_record(name, "C"), live_edition: 1)

  var request = web.Request {
    method: "POST",
    body: :json(json.encode(Merge {})),
    max_body: 50_000_000,
  }

  :response(refusal) = api.send("/drafts/{id}/merge", request) else panic("there was no reply")
  conflicts = json.decode<Conflicts>(refusal.body).conflicts
  if conflicts.size != 54_500 { panic("every field should conflict") }

  request.body = :json(json.encode(Merge { choices: conflicts.map(it => Choice { at: it.at }) }))
  if api.send("/drafts/{id}/merge", request).status() != status {
    panic("the choices should be taken if they fit")
  }

  stop(server)
}

// The edition removes every type, and the draft's new operation leads to them all.
fn the_most_types_are_kept() {
  server = start("kept")
  api = set_up(tangled_interface(operations: 0))
  id = add_draft(api, tangled_interface(operations: 1))
  publish(api, Description {}, live_edition: 1)
  before = api.get_json<Reference>("/drafts/{id}").description
  _ = api.post_json<Saved>("/drafts/{id}/merge", json.encode(Merge {}))
  if api.get_json<Reference>("/drafts/{id}").description.text() != before.text() {
    panic("every type should stay, in the draft's order")
  }

  stop(server)
}

fn restore(api: web.Client, number: Int, live_edition: Int) -> u16? {
  body: web.Body = :json(json.object().put("live_edition", live_edition).finish())
  api.send("/editions/{number}/restore", web.Request { method: "POST", body }).status()
}

fn the_largest_edition_is_restored_unless_that_breaks_callers() {
  var server = start("restored"), description = tangled_interface()
  api = set_up(description)
  description.types["Unused"] = Record { fields: Map() }
  publish(api, description, live_edition: 1)
  if restore(api, 1, live_edition: 2) != 201 { panic("the first edition should be restored") }

  _ = exec.stop(server, :kill, 0s)
  server = start("restored")
  first = api.get_json<Reference>("/editions/1").description
  if api.get_json<Reference>("/reference").description.text() != first.text() {
    panic("the restored description should be the first, in its order")
  }

  description.types["Type1499"].fields["extra"] = Field { type: "string" }
  publish(api, description, live_edition: 3)
  if restore(api, 1, live_edition: 4) != 409 { panic("the new field can't go without notice") }

  stop(server)
}

fn main() {
  a_large_notice_outlasts_a_kill()
  the_largest_types_are_shown_checked_and_waited_for()
  an_optional_input_is_held_to_the_largest_types()
  the_largest_draft_waits_just_if_it_takes_a_holder()
  the_live_edition_can_be_the_start_of_a_draft()
  a_huge_comparison_is_refused_before_memory_runs_out()
  a_notice_is_given_only_if_it_can_be_read()
  tracing_stops_between(100, 120, tangled_interface())
  tracing_stops_between(450, 500, tangled_interface(operations: 1, links: 21))
  every_field_conflicts("T".repeat(20), 200)
  every_field_conflicts(long_name(0), 413)
  the_most_types_are_kept()
  the_largest_edition_is_restored_unless_that_breaks_callers()
}
