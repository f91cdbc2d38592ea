// The live edition as a web page, for outside developers to read.
import markup
import server/http { Anyone, Request, Response }
import server/page
import server/verbs { Verbs }
import ./description { Definition, Description, Operation, Type }
import ./retirement { Notice }
import ./state { database, State }

const style: Html = embed "style.html"

pub fn add_routes(edit router: http.Router<Text>) { router.read("GET /", show) }

fn show(_: Anyone, request: Request) -> Response {
  page.html(200, database.read(request, state => render(state)))
}

fn render(state: State) -> Html {
  live = state.live_description()
  notices = state.notices.all().values().map(notice => render_notice(notice))
  dates = retirement_dates(state)
  operations = live.operations.map(
    (name, operation) => render_operation(live, name, operation, dates.get(name))
  )
  types = live.types.map((name, definition) => render_definition(live, name, definition))
  """
    <!doctype html><html lang="en"><meta charset="utf-8">
    <meta name="viewport" content="width=device-width"><title>Interface reference</title>{style}
    <h1>Interface reference</h1><p>{subtitle(state)}</p>{notices}
    <h2>Operations</h2>{operations}
    <h2>Types</h2>{types}
    </html>
    """
}

fn subtitle(state: State) -> Text {
  number = state.live_number()
  edition = state.editions.get(number) else return "Nothing has been published yet."
  match edition.restored_from {
    some(original) => "Edition {number} (restores edition {original})"
    none => "Edition {number}"
  }
}

// For each operation that's under notice, the earliest time that it may change.
fn retirement_dates(state: State) -> Map<Text, Moment> {
  var dates = Map<Text, Moment>()
  for notice in state.notices.all().values() {
    for change in notice.changes.value {
      for affected in change.affects {
        edit date = dates.get_or_insert(affected.operation, notice.ends_at())
        date = min(date, notice.ends_at())
      }
    }
  }

  dates
}

fn day_of(moment: Moment) -> Text { "{moment}".cut('T').0 }

fn render_notice(notice: Notice) -> Html {
  """
    <p class="notice"><b>From {day_of(notice.ends_at())}:</b> {notice.message}
    <a href="/notices">Details</a></p>
    """
}

fn render_operation(
  live: Description,
  name: Str,
  operation: Operation,
  changes_at: Moment?,
) -> Html {
  warning: Html = match changes_at {
    some(moment) => "<p class='notice'>A breaking change may come from {day_of(moment)}.</p>"
    none => ""
  }

  """
    <section id="operation-{name}"><h3>{name} <code>{operation.route()}</code></h3>{warning}
    <p>{operation.doc else ""}</p>
    <p>Accepts {render_type(live, operation.input)}, returns {render_type(live, operation.output)}</p>
    </section>
    """
}

fn render_definition(live: Description, name: Str, definition: Definition) -> Html {
  var rows = List<Html>()
  match definition {
    :values(values) => for value in values {
      rows.push("<tr><td><code>\"{value}\"</code></td></tr>")
    }
    :fields(fields) => for label, field in fields {
      presence = if field.required { "required" } else { "optional" }
      rows.push("""
        <tr><td><code>{label}</code></td><td>{render_type(live, field.type)}</td>
        <td>{presence}</td><td>{field.doc else ""}</td></tr>
        """)
    }
  }

  "<section id='type-{name}'><h3>{name}</h3><table>{rows}</table></section>"
}

fn render_type(live: Description, shown: Type) -> Html {
  code: Html = "<code>{shown.text()}</code>"
  if live.types.has(shown.name) { "<a href='#type-{shown.name}'>{code}</a>" } else { code }
}
