# Interface Reference Publisher

This is an HTTP service for a team whose programming interface has outside callers. It publishes the
reference for that one interface, and keeps a change from breaking those callers without warning.

The reference is a *description* of the operations, and of the data that each accepts and returns.
Each published version is a numbered *edition*, and the latest one is *live*. Engineers write
*drafts* of the next one. The service compares a draft with the live edition, marks each change as
safe or breaking, and traces it to the operations that it affects.

A maintainer can publish a safe draft at once. For a breaking one, they first give a public
*notice*, and the draft waits until that has run. Meanwhile, outside developers, who are called
*partners*, see warnings for the operations that they've registered.

## Running it

    stet build
    ADMIN_NAME=root ADMIN_PASSWORD='a long password' tmp/main

| Variable | What it sets | Default |
|-|-|-|
| `ADMIN_NAME`, `ADMIN_PASSWORD` | An admin to add, if that name has never been used | None |
| `HOST`, `PORT` | Where the server listens | 127.0.0.1 and 8080 |
| `HOSTS` | The server's names, separated by commas. A request for any other name with a dot gets 421, but `localhost` and IP addresses still work | Any name |
| `DATA` | The folder for its data | data/ |
| `NOTICE_DAYS` | The shortest notice period | 30 |

With a new server running, paste this into another shell in the same folder. It publishes
[a small interface](examples/shop.json), and then tries to remove a nested field.

```sh
api() { url=127.0.0.1:8080$1; shift; curl -s -w '\n' "$url" -H "Authorization: Bearer $token" "$@"; }
field() { sed "s/.*\"$1\":\"\([^\"]*\)\".*/\1/"; }
token=$(curl -s 127.0.0.1:8080/login --json '{"name":"root","password":"a long password"}' | field token)

id=$(api /drafts --json "{\"title\":\"First\",\"description\":$(cat examples/shop.json)}" | field id)
api /drafts/$id/publish --json '{"revision":1,"live_edition":0}'
api /registrations/getOrder -X PUT

id=$(api /drafts --json "{\"title\":\"No zip\",\"description\":$(grep -v zip examples/shop.json)}" | field id)
api /drafts/$id/changes
api /drafts/$id/notices --json '{"revision":1,"live_edition":1,"message":"Addresses will lose their zip."}'
api /drafts/$id/publish --json '{"revision":1,"live_edition":1}'  # refused for the next 30 days
api /warnings
```

The warning has this change:

    {"kind":"output_removed","breaking":true,"type":"Address","member":"zip",
     "affects":[{"operation":"getOrder","path":"output.buyer.address"}]}

Its `path` is one example. The change may reach any other `Address` in that operation too.

## Routes

Whoever signs up is a partner, and each role may also do what those above it in this table may.

| Who | Route | What it does |
|-|-|-|
| Anyone | `GET /`, `GET /reference` | The live edition, as a web page or as JSON |
| | `GET /editions/:number`, `GET /editions/:number/changes` | Any edition, and what it changed |
| | `GET /notices` | The open notices |
| | `POST /join`, `POST /login` | Take `name` and `password`, and return a bearer `token` |
| | `GET /healthz` | Answers `ok` while the server is up, for a monitor or a load balancer |
| Partner | `GET /registrations`, `PUT` or `DELETE /registrations/:operation` | The operations that they call |
| | `GET /warnings` | The open notices, narrowed to those operations |
| | `POST /logout`, `DELETE /me` | End the session, or the account |
| Engineer | `GET /drafts`, `POST /drafts` | A new draft has a `title`, a whole `description` and optionally a `base_edition` |
| | `GET`, `PUT` or `DELETE /drafts/:id` | A PUT also names the `revision` that it replaces |
| | `GET /drafts/:id/changes` | The draft's review, which has its changes and its `status` |
| | `POST /drafts/:id/merge` | Takes in the editions since its base, with `choices` for any conflicts |
| Maintainer | `POST /drafts/:id/notices` | Gives notice, with a `message` and optionally more `days` |
| | `DELETE /notices/:id` | Withdraws a notice |
| | `POST /drafts/:id/publish` | Makes the draft the live edition, and closes its notices |
| | `POST /editions/:number/restore` | Publishes that edition's description again, as the next edition |
| Admin | `PUT /members/:name/role` | Sets `role` to `partner`, `engineer`, `maintainer` or `admin`, for anyone but themselves |
| | `GET /staff` | The `name` and `role` of everyone but the partners, sorted by name in byte order |

Notices and warnings come in pages of `?limit=` 1 to 200, or 50 by default. Pass a reply's `next` as
`?from=` to get the next page. An error is `{"error": code, "message": text}`.

## Descriptions

An operation has a `method`, a `path`, and optionally an `input` type, an `output` type and a `doc`.
A named type has either `fields` or, for an enum, `values`. A field has a `type`, and optionally
`required` and a `doc`. A type is `string`, `integer`, `number`, `boolean`, `empty` or a name of your
own, followed by `[]` for a list or `{}` for a map. There are no unions or nulls.

| Difference | In an input | In an output |
|-|-|-|
| A required field is added, or a field becomes required | **breaking** | safe |
| An optional field is added | safe | safe |
| A field is removed | **breaking** | **breaking** |
| A field becomes optional | safe | **breaking** |
| An enum gains a value, or becomes a `string`, or an `integer` becomes a `number` | safe | **breaking** |
| The reverse of one of those three | **breaking** | safe |
| Any other change of type | **breaking** | **breaking** |

Adding an operation is safe. Removing one, or changing its method or path, is breaking. Order, docs
and the names of types make no difference.

## Publishing a draft

Read the draft's review at `GET /drafts/:id/changes`. To publish, give notice or merge, send the
`revision` and `live_edition` from that review. You get 409 `draft_changed` or `edition_changed` if
either has moved on, and should then review it again.

The review's `status` is the first of these that applies. Publishing a draft that isn't `ready` gets
409, with the status as its code.

| Status | What it means | What to do |
|-|-|-|
| `behind` | The draft is an edit of an edition that's no longer live. Giving notice gets 409 `behind` too, but its notices keep running. | [Merge](#catching-up-with-later-editions) the later editions into it. |
| `contradicts_notice` | It adds an [optional input](#optional-inputs) that would break whoever built to the open notice in `notice_id`. Even a safe draft can do that. | Keep to that notice's type, or have a maintainer withdraw the notice. |
| `needs_notice` | It would break callers, and none of its own notices [covers it](#when-a-draft-needs-a-new-notice). | Give notice, or revise it to match a notice that it has. |
| `waiting` | It's covered, but a notice that it [waits for](#how-long-a-draft-waits) runs until `ready_at`. | Wait until then. Withdrawing a notice lifts that one's date. |
| `ready` | Nothing stands in its way. | Publish it. |

A draft that's too much work to compare or to trace has no review, and gets 422 `too_complex`. Split
it into smaller ones. [NOTES.md](NOTES.md) has that limit and the others.

## Notices

A notice tells partners what will break, and from what date. It lists the draft's breaking changes
as they stood when it was given, and nothing else of the draft. It's open until it's withdrawn or
its draft is published. It keeps running while the draft is revised and other editions come out.

Partners need a type to build to, so a `required_input_added`, `input_type_changed` or
`output_type_changed` change has a `new_type`, spelled as in the draft. The notice's `types` defines
all the named types that those lead to, without docs. A warning has just the ones for its own
changes.

### When a draft needs a new notice

One of a draft's own notices has to have announced all of its breaking changes, for every operation
and path that they reach. The draft also has to keep to the routes and the types in that notice and
in its later ones, since partners build to the newest that they see.

Keeping to a route means moving the operation to the same method and path. Keeping to a type means
having one that would be safe, at any depth, had the announced one been live. So a draft may rename
a type or add an optional field to it. It may also drop a change altogether.

### How long a draft waits

A safe draft never waits. A breaking one waits for all of its own open notices, and for another
draft's notice in two cases:
- That notice announces one of this draft's breaking changes. This means the same kind of change to
  the same member, by at least one same operation and path. A new required input counts as the same
  as one that becomes required, and removing an operation as the same as moving it.
- That notice announces the removal of a field or an enum's value, and this draft would take it away
  early, by removing one of its *holders* or making a breaking change to a holder's type. A holder
  is the operation, its input or output, or a field, on any path to what will be removed.

### Optional inputs

Once a new required input is announced, you can publish it as optional, so that partners can start
to send it. The notice keeps its date, and covers that field becoming required.

So any draft or restore that adds the input as optional has to keep to the announced type, or else
it *contradicts* the notice. That goes for every open notice, of any draft, that announces the same
member by at least one same operation and path. Here, a later notice doesn't replace an earlier one.

## Catching up with later editions

A draft's `base_edition` is the edition that it's an edit of, from 0 (the empty description) to the
live one. Unless they name one, POST takes the live edition and PUT keeps the base. So name the
edition that you copied, or a stale copy may undo a later correction.

A merge takes in what changed between the base and the live edition, which becomes the base, and
adds one to the revision. A draft that isn't behind stays as it is.
- Operations, types, fields and enum values are matched by name. Each part of an operation or a
  field merges separately. Reordering, or spelling out a default, isn't an edit.
- What one side alone did is taken, and so is what both did alike. Different edits to one part
  conflict. Where both added a name, it's merged as if the base had only defaults.
- Removing something, or switching a type between record and enum, conflicts as a whole with any
  different edit inside it. So do a record and an enum that were added under one name.
- A removed type stays, as the other side has it, if the result still uses it.
- The draft's order is kept, followed by the live edition's additions. A result over 1 MiB gets 413.

Conflicts get 409 `conflicts`, whose `conflicts` lists all that are unsettled, sorted by `at`. A
value that's absent is left out.

    {"at":["operations","getOrder","doc"],"base":"Shows one order.","live":"Theirs","draft":"Mine"}

Merge again with a choice of `live` or `draft` for each. One that names no conflict, or names one
twice, gets 400.

    {"revision":1,"live_edition":2,"choices":[{"at":["operations","getOrder","doc"],"take":"draft"}]}

## Rolling back

Send `{"live_edition":2}` to `POST /editions/1/restore`, and edition 1's description goes live at
once as edition 3, with its docs and its order. It lists its changes from edition 2, and shows
`"restored_from":1`. Drafts, notices and registrations stay as they are, so a draft that has a base
falls behind.

It gets 404 if there's no such edition, 409 `edition_changed` if `live_edition` isn't the live one,
and 409 `already_live` if the number is.

**A restore that would break callers gets 409 `needs_notice`.** So it can undo a wrong doc, or bring
back an operation, an output field or an optional input. It can't take away an operation, an output
or an input that has been added since, which partners may rely on by now. Nor can it bring back a
required input, or a value of an output's enum. For those, post the old description as a draft, give
notice, and publish the draft. A restore that [contradicts a notice](#optional-inputs)
gets 409 `contradicts_notice`.

## If you lose control of the admins

If no admin can be trusted, or none is left, restart the server with an `ADMIN_NAME` that has never
been used and a new `ADMIN_PASSWORD`. That adds an admin. Log in, read `GET /staff`, and set the role
of everyone there whom you don't trust to `partner`. Another admin could do the same to the new one,
so keep the server on a `HOST` and `PORT` that they can't reach until `GET /staff` lists only those
whom you trust.

## What's proved, and what's tested

What's proved holds for every input, and `stet prove` checks it. `stet test` runs the tests.

### Proved

The first four of these promises are about drafts that aren't refused as too complex.

**A broken operation is never missed.**
- If a draft drops a field from an operation's output, or newly requires one in a record that the
  operation already accepts, at least one breaking change names that operation. That holds at any
  depth, and through recursive types.
- If no breaking change names an operation, it keeps its method and path, and accepts all that it
  did. Its replies keep their fields, the required ones stay required, and none can hold a new
  value, though fields may be added.
- A change lists every operation from which a path leads to it in both descriptions, and no other.
  The path that it shows is such a path.
- A draft that differs from the live edition only in order has no changes.

It's **only tested that all of a broken operation's changes are found.** Below, a "change" means one
that was found.

**A breaking change is announced first, and doesn't come before its date.**
- A notice has all of the breaking changes between its draft and the edition that was live, and no
  other change. Narrowing it to a partner's operations keeps each change to one of those, whole. It
  adds nothing, and names no other operation.
- A breaking draft is published only once all of its open notices have run, and one of them has
  announced all of its breaking changes, for every operation and path that they reach. An input that
  becomes required may have been announced as a new one.
- No breaking change is published before the date of any open notice that announces it, or that
  removes a field or a value whose holder the change removes or retypes.
- A restore has no breaking change from the edition that was live.

**Partners can build to what a notice shows.**
- A new required input or a breaking change of type shows its type in the draft, and no other change
  shows one. The definitions that go with those types are just the ones that they lead to, without
  docs. A notice that was saved without types never covers a change that needs one.
- A breaking draft keeps to the types in the notice that covers it, and in its later ones. At any
  depth, it accepts all that they did, and its replies hold nothing new but added fields. It moves
  no operation to another route than they do. A change that it has dropped isn't held to its type or
  route. Which notices are the later ones is only tested.
- While a notice shows a type for a new required input, no edition adds that input as optional
  unless it accepts all that the type did, at any depth.

**A notice that was given counts.** A draft that a notice covers is never told that it needs
another, unless that notice is too complex to check, or the check of its notices' routes and types
refuses it. Even then, it has a status.

**What's published is what was asked for, and it stays that way.**
- A new edition has its draft's description. If it's a restore, it has exactly the description of
  the edition that it names, with its docs and its order.
- Every edition lists just its changes from the one before.
- No route changes a published edition, or edits or backdates a notice.
- A restore changes no draft, notice or registration, and a refused one changes nothing at all.

**An overtaken draft has to catch up, and a merge keeps both sides' edits.**
- No route publishes a draft, or gives notice of it, while it has a base that isn't live.
- Each part of a merged draft is the draft's or the live edition's. Neither's edit since the base is
  lost, except by a choice at that part, or to keep a removed type that the result uses. That POST
  and PUT record the right base, and that a merge looks up the right edition for it, is only tested.
- Merging two valid descriptions gives a valid one, which defines every type that it uses.
- A merge changes nothing but its own draft, and a refused one changes nothing at all.

**Registrations are private.** A partner's are read and changed only for that partner.

The proofs trust the server library's store and sign-in, and the machine's clock. They cover what's
saved and what's worked out, but not a route's reply. Nor do they rule out a request that panics, or
runs out of time or memory. Those about a notice's contents and an edition's list of changes hold
only for what this code saves, since nothing checks those rows again as the server runs.

### Checked on every request, and tested

The server checks the caller's role, that only another admin sets one, the shortest notice period,
the range of a base, a merged description's size, and the quotas.

### Only tested

- **Every difference is found, and none is made up.** A model that walks every path checks each
  change's kind, `member`, `before` and `after`, on drawn interfaces and on every change to one
  field. It also checks that what the table calls safe isn't reported as breaking, that a path is a
  shortest one, and that nothing is listed twice.
- **Nothing is refused or held up needlessly.** A draft that's due gets published, and a restore
  that breaks nothing goes through. The check of routes and types refuses nothing safe, and a new
  notice can always be checked. A draft doesn't wait for a notice of some other change, and it's
  `contradicts_notice` only when it should be.
- **Replies say the right thing.** Drawn histories run on the server and on a model, and compare
  `/notices` and `/warnings` with their dates, types and pages, and a review's `ready_at` and
  `notice_id`. Examples cover the order of statuses and refusals, `restored_from`, `GET /staff` and
  the web page.
- **Callers keep whatever a notice says will be removed until its date,** going by the descriptions
  and not by the changes that were found.
- **Secrets stay secret.** No reply to an outsider depends on a draft, or on the docs and safe
  changes in one that has a notice, outside the types that it shows. No reply to anyone else depends
  on a partner's registrations, and no reply to anyone but an admin depends on who else is staff.
- **A merge lists the right conflicts,** and succeeds once they're settled. A model checks that, the
  order of the result, and that removed types don't stay just because they use each other. Examples
  cover bad choices.
- **Data lasts.** It survives crashes, and what early releases saved still reads as it did.
- **The limits fall where NOTES.md says,** and a description can be sent back as it's shown.
