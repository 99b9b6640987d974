// Fetches the original bylaws from one server, and the amendments from another.
import json { Json }
import settings
import system
import tasks
import web
import ./amendments { Amendment }
import ./bylaws { Bylaw }

pub type Failure = bad_setting(LogLine) | unusable(LogLine)

pub fn fetch() -> (List<Bylaw>, List<Amendment>) {
  bylaws_url = required("BYLAWS_URL", settings.url("BYLAWS_URL"))
  amendments_url = required("AMENDMENTS_URL", settings.url("AMENDMENTS_URL"))
  (originals, published) = tasks.all(
    () => fetch_list<Bylaw>(bylaws_url, "bylaws"),
    () => fetch_list<Amendment>(amendments_url, "amendments"),
  )

  refuse_repeats(originals.map(bylaw => bylaw.title[..]), "bylaws")
  refuse_repeats(published.map(amendment => amendment.id[..]), "amendments")
  (originals, published)
}

fn required(name: Str, take url: Url?) -> Url {
  url else fail Failure.bad_setting("{name} isn't set")
}

data Page<T> { items: List<T>, next: Text? }

Page<T: Json> is Json

// Reads every page of a server's list.
fn fetch_list<T: Json + Owned>(url: Url, name: Str) -> List<T> {
  var items = List<T>(), cursors = Set<Text>(), path: Url = "/{name}.json"
  loop {
    page = fetch_page<T>(url, path) catch e { fail Failure.unusable("can't fetch the {name}: {e}") }
    items.append(take page.items)
    cursor = page.next else return items
    if not cursors.add(cursor) {
      fail Failure.unusable("the pages of {name} go round in a circle")
    }

    path = "/{name}.json?cursor={cursor}"
  }
}

fn fetch_page<T: Json + Owned>(url: Url, path: Url) -> Page<T> {
  server = web.Client { site: web.site(url), timeout: 60s, retry: web.Retry { max_attempts: 3 } }
  request = web.Request { max_body: system.no_limit, decompress: true }
  server.request(path, request).parse_json<Page<T>>()
}

// A repeated amendment would be applied twice, and a repeated title could mean either bylaw.
fn refuse_repeats(keys: [Str], name: Str) {
  claim succeeds == every i, key in keys { not keys[..i].has(key) }

  var seen = Set<Str>()
  for key in keys {
    if not seen.add(key) { fail Failure.unusable("the list of {name} has {key} twice") }
  }
}
