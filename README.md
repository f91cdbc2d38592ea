# Interface Reference Publisher

An HTTP service that publishes the description of a team's programming interface, and works out
which drafted changes would break existing callers.

Engineers draft revisions, and see each difference from the live edition marked as safe or breaking
and traced to the operations that it affects. A maintainer can publish a safe draft at once. A
breaking one needs a retirement notice, and waits until that has run. Meanwhile, partners see
warnings for the operations that they've registered. A draft that other editions have overtaken has
to merge them first. A maintainer can restore an earlier edition in one call, if that breaks nobody.

## Running it

    stet build
    ADMIN_NAME=root ADMIN_PASSWORD='a long password' tmp/main

It serves http://127.0.0.1:8080 (set `HOST` and `PORT`), and keeps its data in data/ (set `DATA`).
`NOTICE_DAYS` is the shortest notice period, which is 30 by default.

If no admin can be trusted, or none is left, restart the server with an `ADMIN_NAME` that has never
been used and a new `ADMIN_PASSWORD`. That adds an admin. Log in, read `GET /staff`, and set the role
of everyone there whom you don't trust to `partner`. Another admin could do the same to the new one,
so keep the server on a `HOST` and `PORT` that they can't reach until `GET /staff` lists only those
whom you trust.

This publishes [a small interface](examples/shop.json), and then tries to remove a nested field:

```sh
api() { url=127.0.0.1:8080$1; shift; curl -s -w '\n' "$url" -H "Authorization: Bearer $token" "$@"; }
field() { sed "s/.*\"$1\":\"\([^\"]*\)\".*/\1/"; }
token=$(curl -s 127.0.0.1:8080/login --json '{"name":"root","password":"a long password"}' | field token)

id=$(api /drafts --json "{\"title\":\"First\",\"description\":$(cat examples/shop.json)}" | field id)
api /drafts/$id/publish --json '{"revision":1,"live_edition":0}'
api /registrations/getOrder -X PUT

id=$(api /drafts --json "{\"title\":\"No zip\",\"description\":$(grep -v zip examples/shop.json)}" | field id)
api /drafts/$id/changes
api /drafts/$id/notices --json '{"revision":1,"live_edition":1,"message":"Addresses will lose their zip."}'
api /drafts/$id/publish --json '{"revision":1,"live_edition":1}'  # refused for the next 30 days
api /warnings
```

The warning has this change:

    {"kind":"output_removed","breaking":true,"type":"Address","member":"zip",
     "affects":[{"operation":"getOrder","path":"output.buyer.address"}]}

Its `path` is one example. The change may reach any other `Address` in that operation too.

## Routes

Whoever signs up is a partner, and each role may also do what those above it in this table may.

| Who | Route | What it does |
|-|-|-|
| Anyone | `GET /`, `GET /reference` | The live edition, as a web page or as JSON |
| | `GET /editions/:number`, `GET /editions/:number/changes` | Any edition, and what it changed |
| | `GET /notices` | The open notices |
| | `POST /join`, `POST /login` | Take `name` and `password`, and return a bearer `token` |
| Partner | `GET /registrations`, `PUT` or `DELETE /registrations/:operation` | The operations that they call |
| | `GET /warnings` | The open notices, narrowed to those operations |
| | `POST /logout`, `DELETE /me` | End the session, or the account |
| Engineer | `GET /drafts`, `POST /drafts` | A new draft has a `title`, a whole `description` and optionally a `base_edition` |
| | `GET`, `PUT` or `DELETE /drafts/:id` | A PUT also names the `revision` that it replaces |
| | `GET /drafts/:id/changes` | Its changes, and its `status`: `behind`, `contradicts_notice`, `ready`, `needs_notice`, or `waiting` until `ready_at` |
| | `POST /drafts/:id/merge` | Takes in the editions since its base, with `choices` for any conflicts |
| Maintainer | `POST /drafts/:id/notices` | Gives notice, with a `message` and optionally more `days` |
| | `DELETE /notices/:id` | Withdraws a notice |
| | `POST /drafts/:id/publish` | Makes the draft the live edition, and closes its notices |
| | `POST /editions/:number/restore` | Publishes that edition's description again, as the next edition |
| Admin | `PUT /members/:name/role` | Sets `role` to `partner`, `engineer`, `maintainer` or `admin`, for anyone but themselves |
| | `GET /staff` | The `name` and `role` of everyone but the partners, sorted by name in byte order |

To merge, give notice or publish, send the `revision` and `live_edition` from the changes that you
reviewed. You get 409 if either has moved on. Notices and warnings come in pages: pass a reply's
`next` as `?from=`. An error is `{"error": code, "message": text}`.

## Descriptions

An operation has a `method`, a `path`, and optionally an `input` type, an `output` type and a `doc`.
A named type has either `fields` or, for an enum, `values`. A field has a `type`, and optionally
`required` and a `doc`. A type is `string`, `integer`, `number`, `boolean`, `empty` or a name of your
own, followed by `[]` for a list or `{}` for a map. There are no unions or nulls.

| Difference | In an input | In an output |
|-|-|-|
| A required field is added, or a field becomes required | **breaking** | safe |
| An optional field is added | safe | safe |
| A field is removed | **breaking** | **breaking** |
| A field becomes optional | safe | **breaking** |
| An enum gains a value, or becomes a `string`, or an `integer` becomes a `number` | safe | **breaking** |
| The reverse of one of those three | **breaking** | safe |
| Any other change of type | **breaking** | **breaking** |

Adding an operation is safe. Removing one, or changing its method or path, is breaking. Order, docs
and the names of types make no difference.

## Catching up with later editions

A draft's `base_edition` is the edition that it's an edit of, from 0 (the empty description) to the
live one. Unless they name one, POST takes the live edition and PUT keeps the base. So name the
edition that you copied. A draft whose base isn't live is `behind`, and publishing it or giving
notice gets 409 `behind`. Its notices keep running. A draft that was saved before there were bases
has none, and merging it gets 409 `no_base` until a PUT names one.

A merge takes in what changed between the base and the live edition, which becomes the base, and
adds one to the revision. A draft that isn't behind stays as it is.
- Operations, types, fields and enum values are matched by name. Each part of an operation or a
  field merges separately. Reordering, or spelling out a default, isn't an edit.
- What one side alone did is taken, and so is what both did alike. Different edits to one part
  conflict. Where both added a name, it's merged as if the base had only defaults.
- Removing something, or switching a type between record and enum, conflicts as a whole with any
  different edit inside it. So do a record and an enum that were added under one name.
- A removed type stays, as the other side has it, if the result still uses it.
- The draft's order is kept, followed by the live edition's additions. A result over 1 MiB gets 413.

Conflicts get 409 `conflicts`, whose `conflicts` lists all that are unsettled, sorted by `at`. A
value that's absent is left out.

    {"at":["operations","getOrder","doc"],"base":"Shows one order.","live":"Theirs","draft":"Mine"}

Merge again with a choice of `live` or `draft` for each. One that names no conflict, or names one
twice, gets 400.

    {"revision":1,"live_edition":2,"choices":[{"at":["operations","getOrder","doc"],"take":"draft"}]}

## Rolling back

Send `{"live_edition":2}` to `POST /editions/1/restore`, and edition 1's description goes live at
once as edition 3, with its docs and its order. It lists its changes from edition 2, and shows
`"restored_from":1`. Drafts, notices and registrations stay as they are, so a draft that has a base
falls behind.

It gets 404 if there's no such edition, 409 `edition_changed` if `live_edition` isn't the live one,
and 409 `already_live` if the number is.

**A restore that would break callers gets 409 `needs_notice`.** So it can undo a wrong doc, or bring
back an operation, an output field or an optional input. It can't take away an operation, an output
or an input that has been added since, which partners may rely on by now. Nor can it bring back a
required input, or a value of an output's enum. For those, post the old description as a draft, give
notice, and publish the draft. A restore that contradicts a notice, as below, gets 409
`contradicts_notice`.

## What a notice promises

A `required_input_added`, `input_type_changed` or `output_type_changed` change has a `new_type`,
spelled as in the draft. A notice's `types` has the draft's definitions of all the named types that
those lead to, without docs. A warning has just the ones for its own changes.

A breaking draft needs a new notice if its type would be breaking, at any depth, had the announced
one been live. So it may rename a type or add an optional field. A notice of a new required input
also covers that field becoming required, so you can publish it as optional meanwhile and keep the
date.

A notice doesn't cover a draft that moves an operation to another method or path than a later one of
its notices does. The draft may still drop the move.

Any draft that adds an optional input, safe or not, has to keep to the type in every open notice, of
any draft, that announces it as a new required one. That's the same member, by at least one same
operation and path, and no notice replaces another. Otherwise, or if it's too much work to tell, its
status is `contradicts_notice`, and its review's `notice_id` names one such notice. Only `behind`
comes before that. Publishing it gets 409 `contradicts_notice` until that notice is withdrawn.

A breaking draft waits for its own notices, and for any other draft's that announces one of its
breaking changes. That's the same kind of change to the same member, by at least one same operation
and path, and a new required input is the same as one that becomes required, as is removing an
operation and changing its route. It also waits for any notice that removes a field or an enum's
value, if it removes what holds that, or makes a breaking change of type to it. A holder is the
operation, its input or output, or a field, on any path that the notice's change reaches. `ready_at`
is the latest of those dates. Withdrawing a notice lifts its date.

## What's proved, and what's tested

Proved of finding changes, for any draft that isn't refused as too complex:
- If a draft drops a field from an operation's output, or newly requires one in a record that the
  operation already accepts, at least one breaking change names that operation. That holds at any
  depth, and through recursive types.
- If no breaking change names an operation, it keeps its method and path. It accepts all that it
  did. Its replies keep their fields, the required ones stay required, and none can hold a new
  value, though fields may be added.
- A draft that differs from the live edition only in order has no changes.
- A change lists every operation from which a path leads to it in both descriptions, and no other.
  The path that it shows is such a path.

So it's proved that no broken operation is missed, but **only tested that all of its changes are
found.** Below, a "change" means one that was found.

Proved of notices and publishing, for the same drafts:
- A notice shows all of the breaking changes between its own draft and the edition that was live,
  and no other change.
- A new required input or a breaking change of type shows its type in the draft, and no other change
  shows one. The definitions that go with such types are just those that they lead to, without docs.
- A breaking draft is published only once all of its open notices have run. One of them has to have
  announced all of its breaking changes, for every operation and path that they reach. An input that
  becomes required may have been announced as a new one. A notice that was saved without types never
  covers a change that needs one.
- A breaking draft keeps to the types in that notice, and in its later ones. At any depth, it
  accepts all that they did, and its replies hold nothing new but added fields. It moves no
  operation to another route than they do. Which notices are the later ones is only tested. A change
  that the draft has dropped isn't held to its type or route.
- While a notice shows a type for a new required input, no edition, whether it's a draft or a
  restore, adds that input as optional unless it accepts all that the type did, at any depth.
- No breaking change is published before the date of any open notice that announces it, or that
  removes a field or a value whose holder the change removes or retypes.
- A draft that a notice covers is never told that it needs another, unless that notice is too
  complex to check, or the check of its notices' types and routes refuses it. Even then, it has a
  status.
- A new edition that isn't a restore has its draft's description. Every edition lists just its
  changes from the one before.
- No route changes a published edition, or edits or backdates a notice.
- Narrowing a notice to a partner's operations keeps each change to one of those, whole. It adds
  nothing, and names no other operation.
- A partner's registrations are read and changed only for that partner.

Proved of bases and merging, however complex the draft is:
- No route publishes a draft, or gives notice of it, while it has a base that isn't live.
- Each part of a merged draft is the draft's or the live edition's. Neither's edit since the base is
  lost, except by a choice at that part, or to keep a removed type that the result uses. That POST
  and PUT record the right base, and that a merge looks up the right edition for it, is only tested.
- Merging two valid descriptions gives a valid one, which defines every type that it uses.
- A merge changes nothing but its own draft, and a refused one changes nothing at all.

Proved of a restore:
- The new edition has exactly the description of the one that it names, with its docs and its order.
- It has no breaking change from the edition that was live.
- It changes no draft, notice or registration, and a refused one changes nothing at all.

The proofs trust the server library's store and sign-in, and the machine's clock. They cover what's
saved and what's worked out, but not a route's reply. Nor do they rule out a request that panics, or
runs out of time or memory. Those about a notice's contents and an edition's list of changes hold
only for what this code saves, since nothing checks those rows again as the server runs.

Checked on every request, and tested: the roles, that only another admin sets one, the shortest
notice period, the range of a base, a merged description's size, and the quotas.

Only tested:
- That every difference is found, safe ones included, and that none is made up. So are its kind,
  `member`, `before` and `after`, that what the table calls safe isn't reported as breaking, that a
  path is a shortest one, and that nothing is listed twice. (If a draft splits a type, a change is
  listed once for each of the new types that has it.) These are compared with a model that walks
  every path, on drawn interfaces and on every change to one field.
- What `/notices` and `/warnings` send, with their dates, types and pages, and that a draft which is
  due does get published. Drawn histories run on the server and on a model.
- That no reply to an outsider depends on a draft, or on the docs and safe changes in one that has a
  notice, outside the types that it shows. Nor does a reply to anyone else depend on a partner's
  registrations, or a reply to anyone but an admin on who else is staff.
- That the check of a notice's types and routes refuses nothing safe, such as an added optional
  field, a renamed type or a dropped move, and that a new notice can always be checked. So is that a
  draft doesn't wait for a notice of some other change, and that it's `contradicts_notice` only when
  it should be, with the right `notice_id`.
- That callers keep whatever a notice says will be removed until its date, going by the descriptions
  and not by the changes that were found. So is what `GET /staff` lists.
- Which conflicts a merge lists, that it succeeds once they're settled, the order of its result, and
  that removed types don't stay just because they use each other. These are compared with a model
  on drawn descriptions. Bad choices and the `behind` status are tested by examples.
- That a restore which breaks nothing goes through, which drawn histories compare with a model. The
  order of its refusals, and where `restored_from` is shown, are tested by examples.
- That data which was saved before notices showed types, drafts had bases or editions could be
  restored still reads as it did.
- Where the limits in NOTES.md fall, that a description can be sent back as it's shown, the web
  page, and that data survives crashes.
