// Plays drawn histories on the real server and on a plain model, from the draft to the warning. The
// proofs stop short of the routes' replies, and this reads them.
import format
import json { Json }
import server/scenarios { TestClient, anonymous, day, move_clock }
import ./description { Definition, Name }
import ./model { Call, CallNumber, Edit, Met, optional, Plan, Record, required, Sketch }
import ./samples { parse }
import ./scenes {
  add_draft, give_notice, hire, log_in, publish_draft, publish_edition, restore_edition,
  revise_draft, sign_up, with_server,
}
import ./tracing { Change }

with scenarios

type Which = Int where 0 <= it < 2
type EditionNumber = Int where 1 <= it <= 4

type Action =
  | revise(Which, Edit)
  | announce(Which, is_long: Bool)
  | withdraw_oldest
  | wait_20_days
  | publish(Which)
  | restore(EditionNumber)
  | flip_registration(Which, CallNumber)

type Actions = List<Action> where it.size <= 12

data Drafted { path: Text, revision: Int = 1, is_behind: Bool = false, sketch: Sketch }
data Given { id: Text, draft: Which, plan: Plan, told: List<Met>, heading: Heading, ends_on: Int }
data Heading { edition: Int, message: Text, given_at: Moment, ends_at: Moment }
data Partner { name: Text, client: TestClient, registered: Set<Text> = Set() }

type World {
  maintainer: TestClient,
  partners: List<Partner>,
  live: Sketch,
  earlier: List<Sketch> = [],
  drafts: List<Drafted>,
  notices: List<Given> = [],
  edition: Int = 1,
  today: Int = 0,
}

// Publishes three operations that share a recursive record and both enums, and opens two drafts.
fn World.new() -> World {
  live = Sketch {
    calls: [
      Call { input: :one(0), output: :one(1) },
      Call { input: :bare(:empty), output: :many(2, :list) },
      Call { input: :one(2), output: :bare(:sizes) },
    ],
    records: [
      [optional(:one(1)), optional(:bare(:integer))],
      [optional(:many(1, :map)), optional(:one(2))],
      [optional(:bare(:colors)), none],
    ],
    enums: [[true, false], [true, false]],
  }

  maintainer = hire("mia", "maintainer")
  publish_edition(maintainer, json.encode(live.description()))
  World {
    maintainer,
    partners: ["ann", "bo"].map(name => Partner { name, client: sign_up(name) }),
    live,
    drafts: List.filled_by(2, _ => open_draft(maintainer, live)),
  }
}

fn open_draft(engineer: TestClient, sketch: Sketch) -> Drafted {
  Drafted { path: add_draft(engineer, json.encode(sketch.description())), sketch }
}

fn World.plan(self, which: Which) -> Plan { Plan { live: @live, draft: @drafts[which].sketch } }

// Takes one action in both, and then compares all that partners can read.
fn World.play(edit self, action: Action) {
  match action {
    :revise(which, change) => {
      edit draft = @drafts[which]
      draft.sketch = draft.sketch.after([change])
      description = json.encode(draft.sketch.description())
      expect revise_draft(@maintainer, draft.path, draft.revision, description).status() == 200
      draft.revision += 1
    }
    :announce(which, is_long) => @announce(which, if is_long { 50 } else { 30 })
    :withdraw_oldest => if not @notices.is_empty() {
      expect @maintainer.delete("/notices/{@notices.remove(0).id}").status() == 204
    }
    :wait_20_days => {
      move_clock(day * 20)
      @today += 20
      @maintainer = log_in("mia")  // A session lasts for only 30 days.
      for edit partner in @partners { partner.client = log_in(partner.name) }
    }
    :publish(which) => @publish(which)
    :restore(number) => @restore(number)
    :flip_registration(which, number) => @flip_registration(which, number)
  }

  @check_pages(anonymous(), "/notices", Set.of(["op0", "op1", "op2"]))
  for partner in @partners {
    @check_pages(partner.client, "/warnings", partner.registered)
  }
}

// A draft that's behind is refused. Its engineer then moves it to the live edition as it stands.
fn World.catch_up(edit self, which: Which) {
  edit draft = @drafts[which]
  if not draft.is_behind { return }

  expect publish_draft(@maintainer, draft.path).text_at("error") == "behind"
  expect give_notice(@maintainer, draft.path).text_at("error") == "behind"
  description = json.encode(draft.sketch.description())
  expect revise_draft(@maintainer, draft.path, draft.revision, description, @edition).status()
    == 200
  draft.revision += 1
  draft.is_behind = false
}

fn World.announce(edit self, which: Which, days: Int) {
  @catch_up(which)
  told = @plan(which).breaks()
  reply = give_notice(@maintainer, @drafts[which].path, days: days)
  if told.is_empty() or @notices.count(notice => notice.draft == which) == 10 {
    expect reply.status() == 409
  } else {
    given_at = json.decode<Moment>(reply.json_at("given_at"))
    expect Clock.now() - 1m < given_at <= Clock.now()
    heading = Heading {
      edition: @edition,
      message: "Please move on.",
      given_at,
      ends_at: given_at + day * days,
    }

    @notices.push(Given {
      id: reply.text_at("id"),
      draft: which,
      plan: @plan(which),
      told,
      heading,
      ends_on: @today + days,
    })
  }
}

fn World.publish(edit self, which: Which) {
  @catch_up(which)
  (broken, own) = (@plan(which).breaks(), @notices.filter(notice => notice.draft == which))
  awaited = @notices.filter(notice => notice.draft == which or @plan(which).waits_for(notice.plan))
  review = @maintainer.get("{@drafts[which].path}/changes")
  reply = publish_draft(@maintainer, @drafts[which].path)
  contradicted = @contradicted_by(@drafts[which].sketch)
  if not contradicted.is_empty() {
    expect reply.text_at("error") == "contradicts_notice"
    expect contradicted.has(review.text_at("notice_id"))
  } else if not broken.is_empty()
      and not @plan(which).is_covered_by(own.map(notice => notice.plan)) {
    expect reply.text_at("error") == "needs_notice"
  } else if not broken.is_empty() and awaited.any(notice => @today < notice.ends_on) {
    expect reply.text_at("error") == "waiting"
    expect json.decode<Moment>(review.json_at("ready_at"))
      == awaited.map(notice => notice.heading.ends_at).max()
  } else {
    @go_live(@drafts[which].sketch)
    expect reply.int_at("edition") == @edition
    @drafts[which] = open_draft(@maintainer, @live)
    @notices.retain(notice => notice.draft != which)
  }

  expect parse(anonymous().get("/reference").json_at("description")) == @live.description()
}

// No notice lets a restore break callers, and none is closed by one.
fn World.restore(edit self, number: EditionNumber) {
  reply = restore_edition(@maintainer, number, @edition)
  if number > @edition {
    expect reply.status() == 404
  } else if number == @edition {
    expect reply.text_at("error") == "already_live"
  } else if not (Plan { live: @live, draft: @earlier[number - 1] }).breaks().is_empty() {
    expect reply.text_at("error") == "needs_notice"
  } else if not @contradicted_by(@earlier[number - 1]).is_empty() {
    expect reply.text_at("error") == "contradicts_notice"
  } else {
    @go_live(@earlier[number - 1])
    expect reply.int_at("edition") == @edition
  }

  expect parse(anonymous().get("/reference").json_at("description")) == @live.description()
}

// The ids of the open notices that this would contradict, as the next edition.
fn World.contradicted_by(self, draft: Sketch) -> List<Text> {
  plan = Plan { live: @live, draft }
  @notices.filter(notice => plan.contradicts(notice.plan)).map(notice => notice.id)
}

fn World.go_live(edit self, take sketch: Sketch) {
  plan = Plan { live: @live, draft: sketch }
  expect not @notices.any(notice => @today < notice.ends_on and plan.loses_what_is_in(notice.plan))

  @edition += 1
  @earlier.push(replace(edit @live, sketch))
  for edit draft in @drafts { draft.is_behind = true }
}

fn World.flip_registration(edit self, which: Which, number: CallNumber) {
  is_live = @live.calls[number] is not none
  edit partner = @partners[which]
  path = "/registrations/op{number}"
  if partner.registered.swap_remove("op{number}") {
    expect partner.client.delete(path).status() == 204
  } else {
    expect partner.client.put(path, "").status() == if is_live { 204 } else { 404 }
    if is_live { partner.registered.add("op{number}") }
  }
}

data Shown {
  id: Text,
  heading: format.Flat<Heading>,
  changes: List<Change>,
  types: Map<Name, Definition>,
}

data Page is Json { notices: List<Shown>, next: Text? }

// Reads a list one notice at a time. It has to show all that was told of these operations, and no
// more.
fn World.check_pages(self, client: TestClient, route: Str, operations: Set<Text>) {
  var shown = List<Shown>(), from: Text? = ""
  while from is some(cursor) {
    page = json.decode<Page>(client.get("{route}?limit=1&from={cursor}").body)
    shown.extend(page.notices)
    from = page.next
  }

  wanted = @notices.filter(notice => notice.told.any(met => operations.has(met.operation)))
  expect shown.map(notice => notice.id) == wanted.map(notice => notice.id)
  for i, notice in wanted {
    expect shown[i].heading.value == notice.heading
    expected = notice.told.filter(met => operations.has(met.operation))
    listed = shown[i].changes.flat_map(change => as_met(change))
    expect Set.of(expected).has_all(Set.of(listed))
    expect without_paths(listed) == without_paths(expected)
    expect shown[i].types == notice.plan.draft.types_for(expected)
    for change in shown[i].changes {
      expect as_met(change).all(met => change.new_type == notice.plan.draft.new_type(met))
    }
  }
}

fn as_met(change: Change) -> List<Met> {
  Change { kind, breaking, member, before, after, .. } = change
  change.affects.map(it => {
    Met { operation: it.operation, path: it.path, kind: kind.name, breaking, member, before, after }
  })
}

fn without_paths(all: [Met]) -> Set<Met> { Set.of(all.map(met => Met { ..met, path: none })) }

// Few drawn histories would get from an edit to its publication, so each is put inside one that
// does.
test "warnings and publishing agree with a plain model" (
  first: Edit,
  number: CallNumber,
  actions: Actions,
) {
  set_time_limit(5m)
  with_server(() => {
    var world = World()
    opening: List<Action> = [:flip_registration(0, number), :revise(0, first), :announce(0, false)]
    closing: List<Action> = [:wait_20_days, :publish(0), :wait_20_days, :publish(0), :publish(1)]
    for action in opening + actions + closing { world.play(action) }
  })
}

// The second draft has a longer notice, of the first one's edit and perhaps of more.
test "no change is published before the date that any notice gives for it" (
  shared: Edit,
  own: Edit?,
  actions: Actions,
) {
  set_time_limit(5m)
  with_server(() => {
    var world = World()
    for which in 0..2 { world.play(:revise(which, shared)) }
    if own is some(one) { world.play(:revise(1, one)) }

    opening: List<Action> = [:announce(0, false), :announce(1, true), :wait_20_days, :wait_20_days]
    closing: List<Action> = [:publish(0), :wait_20_days, :publish(0), :publish(1)]
    for action in opening + actions + closing { world.play(action) }
  })
}

// Whatever the first draft does, `go_live` checks that callers keep what the second's notice names.
test "nothing that a notice says will be removed goes before its date" (
  record: Record,
  edits: [Edit; 2],
  actions: Actions,
) {
  set_time_limit(5m)
  with_server(() => {
    var world = World()
    opening: List<Action> = [
      :revise(1, :set_field(record, 0, none)),
      :revise(1, edits[1]),
      :revise(0, edits[0]),
      :announce(0, false),
      :announce(1, true),
    ]
    closing: List<Action> = [:wait_20_days, :wait_20_days, :publish(0)]
    for action in opening + closing + actions + closing { world.play(action) }
  })
}

// An edit is published, and is undone and redone while the second draft has a notice.
test "an edition is restored just if that breaks nobody" (
  first: Edit,
  second: Edit,
  actions: Actions,
) {
  set_time_limit(5m)
  with_server(() => {
    var world = World()
    opening: List<Action> = [
      :revise(0, first),
      :announce(0, false),
      :wait_20_days,
      :wait_20_days,
      :publish(0),
      :revise(1, second),
      :announce(1, false),
      :restore(1),
      :restore(2),
    ]
    closing: List<Action> = [:wait_20_days, :wait_20_days, :restore(1), :publish(1), :restore(2)]
    for action in opening + actions + closing { world.play(action) }
  })
}

// The input was once live as optional, so a restore can bring it back as well as either draft.
test "no edition adds an optional input that breaks whoever built to an open notice" (
  values: [model.Value; 3],
  which: Which,
  other: Edit?,
  actions: Actions,
) {
  set_time_limit(5m)
  with_server(() => {
    var world = World()
    run_out: List<Action> = [:announce(0, false), :wait_20_days, :wait_20_days, :publish(0)]
    for slot in [optional(values[0]), none] {
      world.play(:revise(0, :set_field(2, 1, slot)))
      for action in run_out { world.play(action) }
    }

    world.play(:revise(0, :set_field(2, 1, required(values[1]))))
    if other is some(one) { world.play(:revise(0, one)) }

    opening: List<Action> = [
      :announce(0, false),
      :revise(which, :set_field(2, 1, optional(values[2]))),
      :announce(which, false),
    ]
    closing: List<Action> = [:wait_20_days, :wait_20_days, :publish(which), :restore(2)]
    for action in opening + actions + closing { world.play(action) }
  })
}
