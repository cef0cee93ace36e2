// Checks the built server for what a simulation can't show: real sockets and files, and the largest
// requests that the limits allow.
import exec
import json { Json }
import settings
import unix
import web

data Login is Json { name: Text, password: Text }
data Session is Json { token: Text }
data Declaration is Json { title: Text, areas: List<Text> }
data Created is Json { id: Text }
data Invitation is Json { code: Text }
data Drawing is Json { name: Text, areas: List<Text> }
data Row is Json { area: Text, estimate: Int, margin: Int, base: Int, base_margin: Int }
data Correction is Json { kind: Text }
data Lead is Json { summary: Text }
data Inbox is Json { corrections: List<Correction>, leads: List<Lead> }
data Start is Json { area: Text, difference: F64 }
data Interest is Json { start_with: List<Start> }

const password = "a long password"
const city_size = 10_000
const beat_size = 2_500
const largest_figure = 100_000_000_000

// Starts the server, and waits until it says that it's ready.
fn start() -> exec.Child {
  program = settings.program("PROGRAM") else panic("PROGRAM isn't set")
  options = exec.Start {
    output: :pipe,
    error: :inherit,
    overrides: exec.any_environment(),
    settings: [
      exec.EnvVar { name: "EDITOR_NAME", value: "editor" },
      exec.EnvVar { name: "EDITOR_PASSWORD", value: password },
      exec.EnvVar { name: "MAX_MEMBERS", value: "263" },  // the editor, 12 reporters and the crowd
    ],
  }

  :started(server) = exec.start(program, options) else panic("the server didn't start")
  if Exec.stream(server, :output)?.next() is none { panic("the server didn't start") }
  server
}

fn log_in(name: Str) -> web.Client {
  url = settings.url("URL") else panic("URL isn't set")
  var api = web.Client { site: web.site(url) }
  token = api.post_json<Session>("/login", json.encode(Login { name, password })).token
  api.auth = web.bearer_from_secret(copy token, url)
  api
}

// The longest codes that are allowed.
fn areas(count: Size) -> List<Text> { List.filled_by(count, i => i.zero_pad(64)) }

fn put(client: web.Client, path: Url, body: Text) {
  _ = client.request(path, web.Request { method: "PUT", body: :json(body) })
}

fn publish(editor: web.Client, year: Int, percent: Int, table_id: Str = "vacancy") {
  rows = areas(city_size).map(area => Row {
    area,
    estimate: largest_figure / 100 * percent,
    margin: largest_figure,
    base: largest_figure,
    base_margin: largest_figure,
  })

  began = Clock.monotonic()
  put(editor, "/tables/{table_id}/releases/{year}", json.object().put("rows", rows).finish())
  Console.print("posted {year} in {Clock.monotonic() - began}")
}

fn invite(editor: web.Client, name: Str) -> web.Client {
  code = editor.post_json<Invitation>("/members", json.object().put("name", name).finish()).code
  _ = editor.post(
    "/join",
    :json(json.object().put("code", code).put("password", password).finish()),
  )
  log_in(name)
}

fn watch(reporter: web.Client, beat: Created, table_id: Str, kind: Str) -> Created {
  interest = json.object().put("beat_id", beat.id).put("table_id", table_id).put("watch", kind)
  reporter.post_json<Created>("/interests", interest.finish())
}

// Adds a reporter who has 100 of the largest beats, and watches the rate in each.
fn hire(editor: web.Client, name: Str) -> web.Client {
  reporter = invite(editor, name)
  city = areas(city_size)
  for number in 0..100 {
    drawing = Drawing { name: "Beat {number}", areas: copy city[number * 75..][..beat_size] }
    beat = reporter.post_json<Created>("/beats", json.encode(drawing))
    _ = watch(reporter, beat, "vacancy", "rate_rising")
  }

  reporter
}

fn publish_poverty(editor: web.Client, year: Int, area_count: Size, percent: Int) {
  rows = areas(area_count).map(area => Row {
    area,
    estimate: largest_figure / 100 * percent,
    margin: 1_000_000,
    base: largest_figure,
    base_margin: 1_000_000,
  })

  put(editor, "/tables/poverty/releases/{year}", json.object().put("rows", rows).finish())
}

// Withdraws two years of leads for 25,000 interests, with the longest corrections that there are.
fn reissue_to_a_crowd(editor: web.Client) -> List<web.Client> {
  put(editor, "/tables/poverty", json.encode(Declaration { title: "Poverty", areas: areas(6) }))
  drawing = json.encode(Drawing { name: "🏠".repeat(120), areas: areas(6) })
  var crowd = List<web.Client>()
  for number in 0..250 {
    reporter = invite(editor, "stringer{number}")
    for _ in 0..25 {
      beat = reporter.post_json<Created>("/beats", drawing)
      for kind in ["count_rising", "count_change", "rate_rising", "rate_change"] {
        _ = watch(reporter, beat, "poverty", kind)
      }
    }

    crowd.push(reporter)
  }

  for (year, percent) in [(2014, 10), (2019, 50), (2024, 90)] {
    publish_poverty(editor, year, 6, percent)
  }

  if crowd[249].get_json<Inbox>("/inbox").leads.size != 100 { panic("the crowd has no leads") }

  // Five of the six areas go missing.
  publish_poverty(editor, 2019, 1, 50)
  crowd
}

// Changes an interest in the largest beat, which has a lead from each of a full table's releases.
fn change_terms(editor: web.Client) {
  put(editor, "/tables/rent", json.encode(Declaration {
    title: "Renters",
    areas: areas(city_size),
  }))

  drawing = json.encode(Drawing { name: "Downtown", areas: areas(beat_size) })
  interest = watch(editor, editor.post_json<Created>("/beats", drawing), "rent", "rate_change")
  for year in 1975..=2024 { publish(editor, year, 10 + year % 2 * 80, "rent") }

  for (terms, lead_count) in [
    (`{"years_back":1,"confidence":99,"at_least":80}`, 1),
    (`{"years_back":1,"confidence":99,"at_least":80.01}`, 0),
  ] {
    began = Clock.monotonic()
    put(editor, "/interests/{interest.id}", terms)
    Console.print("changed an interest in {Clock.monotonic() - began}")
    for year in 1976..=2024 {
      if editor.get_json<Inbox>("/inbox?year={year}").leads.size != lead_count {
        panic("a change of terms missed a year")
      }
    }
  }
}

// Every area of the largest beat has a real rise of its own size, and they're listed out of order.
fn pick_areas(editor: web.Client) {
  city = areas(city_size)
  put(editor, "/tables/age", json.encode(Declaration { title: "Over 65", areas: city }))
  for (year, step) in [(2019, 0), (2024, 10_000_000)] {
    rows = List.filled_by(city_size, i => Row {
      area: city[i],
      estimate: step * (5_000 - i * 1_667 % beat_size),
      margin: largest_figure / 100,
      base: largest_figure,
      base_margin: largest_figure / 100,
    })

    put(editor, "/tables/age/releases/{year}", json.object().put("rows", rows).finish())
  }

  drawing = json.encode(Drawing { name: "Uptown", areas: areas(beat_size) })
  interest = watch(editor, editor.post_json<Created>("/beats", drawing), "age", "rate_change")
  put(editor, "/interests/{interest.id}", `{"years_back":5,"confidence":99,"at_least":0.01}`)

  began = Clock.monotonic()
  shown = editor.get_json<Interest>("/interests/{interest.id}")
  took = Clock.monotonic() - began
  Console.print("showed an interest in {took}")
  if took >= 1s { panic("showing an interest is too slow") }

  due = [
    Start { area: city[0], difference: 50.0 },
    Start { area: city[3], difference: 49.99 },
    Start { area: city[6], difference: 49.98 },
  ]
  if shown.start_with != due { panic("the areas to start with are wrong") }
}

fn main() {
  var server = start()
  editor = log_in("editor")
  declaration = Declaration { title: "Vacant homes", areas: areas(city_size) }
  put(editor, "/tables/vacancy", json.encode(declaration))

  // Each has all the interests that they may have in a table, which doesn't stop the next.
  var reporters = List<web.Client>()
  for number in 0..12 { reporters.push(hire(editor, "reporter{number}")) }

  publish(editor, 2014, 10)
  publish(editor, 2019, 50)
  publish(editor, 2024, 90)
  leads = reporters[9].get_json<Inbox>("/inbox").leads
  if leads.size != 100
      or leads[0].summary != "Vacant homes in Beat 0 rose from 50% in 2019 to 90% in 2024." {
    panic("the leads are wrong")
  }

  // This revises every lead for 2019, and withdraws every one for 2024.
  publish(editor, 2019, 89)
  crowd = reissue_to_a_crowd(editor)
  change_terms(editor)
  pick_areas(editor)

  // It's all really on the disk.
  _ = exec.stop(server, :kill, 0s)
  server = start()
  if editor.get_json<Declaration>("/tables/vacancy") != declaration { panic("the table is lost") }
  for reporter in reporters {
    inbox = reporter.get_json<Inbox>("/inbox")
    if not inbox.leads.is_empty() { panic("a lead outlived its figures") }
    if not inbox.corrections.any(correction => correction.kind == "withdrawn") {
      panic("a withdrawal is lost")
    }

    if reporter.get_json<Inbox>("/inbox?year=2019").leads.size != 100 { panic("a lead is lost") }
  }

  for reporter in crowd {
    for year in [2019, 2024] {
      inbox = reporter.get_json<Inbox>("/inbox?year={year}")
      if not inbox.leads.is_empty() or inbox.corrections.is_empty() {
        panic("a reissue didn't reach the whole crowd")
      }
    }
  }

  // On Windows, :term is a kill.
  stopped = exec.stop(server, :term, 10s)
  if stopped is not :exited(0) and Process.system() is not :windows {
    panic("the server didn't stop cleanly")
  }
}
