// These tests run the real main against two fake servers. Each begins on 2027-03-01 at 09:00 UTC.
import json
import server/scenarios {
  Behavior, CommandResult, FakeResponse, PeerRequest, Peers, peer_address, run_command, set_peer,
  set_peer_behavior, wait,
}
import ./samples { amendment, bylaw, hall, inserting, renumbering, replacing }

with scenarios

// Each list holds its items as JSON, and is served one item to a page.
shared type Servers { bylaws: List<Text>, amendments: List<Text> }

Servers is Peers {
  fn respond(edit self, request: PeerRequest) -> FakeResponse {
    expect request.route == ["GET", "{request.peer}.json"]
    items = if request.peer == "bylaws" { @bylaws } else { @amendments }
    at = (request.query.get("cursor") else "&0").trim_prefix("&").to_int() else panic("bad cursor")
    page = json.object().raw_list("items", items[at..].first_items(1))
    FakeResponse {
      body: (if at + 1 < items.size { page.put("next", "&{at + 1}") } else { page }).finish(),
    }
  }
}

fn sample_servers() -> Servers {
  Servers {
    bylaws: [
      json.encode(bylaw([("第1条", "申請書に実印を押す。"), ("第2条", "届書に押印する。")])),
      json.encode(bylaw([("第1条", "入館は、無料とする。")], "図書館条例")),
    ],
    amendments: [
      json.encode(amendment("令和9年条例第1号", "2027-03-02", [
        replacing("第3条", "押印", "署名"),
      ])),
      json.encode(amendment("令和2年条例第7号", "2020-04-01", [
        replacing("第1条", "実印を押す", "押印する"),
        renumbering("第2条", "第3条"),
        inserting("第2条", "前条の規定は、変更について準用する。"),
      ])),
    ],
  }
}

with Peers = sample_servers()

fn with_servers(story: fn()) {
  variables: [Str] = [
    "BYLAWS_URL={peer_address("bylaws")}",
    "AMENDMENTS_URL={peer_address("amendments")}",
  ]
  scenarios.run(
    main,
    autostart: false,
    settings: variables,
    files: [("phrases", "押印\n実印\n"), ("empty", "")],
    story,
  )
}

const hall_text = "{hall}\n\n第1条\n申請書に押印する。\n\n第2条\n前条の規定は、変更について準用する。\n\n第3条\n届書に押印する。\n"
const library_text = "図書館条例\n\n第1条\n入館は、無料とする。\n"

test "text prints one bylaw or all of them, for today or a chosen day" {
  with_servers(() => {
    expect run_command("text") == CommandResult { stdout: "{hall_text}\n{library_text}" }
    expect run_command("text 図書館条例") == CommandResult { stdout: library_text }
    expect run_command("text {hall} --on 2020-03-31") == CommandResult {
      stdout: "{hall}\n\n第1条\n申請書に実印を押す。\n\n第2条\n届書に押印する。\n",
    }
  })
}

test "the report gives each requirement, and the amendments that shaped it" {
  expected = """
    SEALS STILL REQUIRED ON 2027-03-02: 2

    みどり町公民館条例 第1条
      says: 申請書に押印する。
      amended: 2020-04-01 令和2年条例第7号: in 第1条, replace 「実印を押す」 with 「押印する」

    みどり町公民館条例 第2条
      borrows: 第1条
        which says: 申請書に押印する。
      amended: 2020-04-01 令和2年条例第7号: insert 第2条
      amended: 2020-04-01 令和2年条例第7号: in 第1条, replace 「実印を押す」 with 「押印する」

    TO CHECK BY HAND: 0

    """
  with_servers(() => {
    expect run_command("report phrases --on 2027-03-02") == CommandResult { stdout: expected }
  })
}

test "missing words are flagged by both commands, which exit with 1" {
  Peers.amendments.push(json.encode(amendment("誤記", "2021-04-01", [
    replacing("第1条", "捺印", "署名"),
  ])))
  flag = "not applied: 2021-04-01 誤記: in 第1条, replace 「捺印」 with 「署名」, but those words aren't there"
  with_servers(() => {
    expect run_command("text {hall}")
      == CommandResult { exit_code: 1, stdout: hall_text, stderr: "stamps: {hall} 第1条: {flag}\n" }
    expect run_command("text 図書館条例") == CommandResult { stdout: library_text }

    ended = run_command("report phrases")
    expect ended.exit_code == 1 and ended.stdout.contains("\n{hall} 第1条\n  {flag}\n")
    expect run_command("report phrases --on 2021-03-31").exit_code == 0
  })
}

test "the day changes at midnight in Japan" {
  with_servers(() => {
    wait(5h + 59m)
    expect run_command("text {hall}").stdout == hall_text
    wait(1m)
    expect run_command("text {hall}").stdout == hall_text.replace("届書に押印", "届書に署名")
  })
}

test "a mistake in the command or a setting exits with 2" {
  (command, message) = each(
    ("text 下水道条例", "no bylaw called"),
    ("report missing", "no such file"),
    ("report empty", "no seal phrases"),
    ("text --on 2027-02-30", "--on"),
    ("BYLAWS_URL= text", "BYLAWS_URL"),
    ("AMENDMENTS_URL=nowhere text", "AMENDMENTS_URL"),
  )
  with_servers(() => {
    ended = run_command(command)
    expect ended.exit_code == 2 and ended.stdout == "" and ended.stderr.contains(message)
  })
}

fn expect_bad_server(message: Str) {
  ended = run_command("text")
  expect ended.exit_code == 3 and ended.stdout == ""
  expect ended.stderr.contains(message)
}

test "nothing is printed if a server refuses" {
  server = each("bylaws", "amendments")
  status = each(404, 503)
  with_servers(() => {
    set_peer(server, :status(status))
    expect_bad_server("can't fetch the {server}")
  })
}

test "nothing is printed if a list can't be read to its end" {
  (body, message) = each(
    ("<html>", "can't fetch the amendments"),
    (`{}`, "items"),
    (`{"items":[{"id":"a","published":"2020-01-01","changes":[]}]}`, "effective"),
    (`{"items":[],"next":"&1"}`, "go round in a circle"),
  )
  with_servers(() => {
    set_peer_behavior("amendments", Behavior { body })
    expect_bad_server(message)
  })
}

test "an amendment or a bylaw that's listed twice is refused" {
  with_servers(() => {
    Peers.amendments.push(Peers.amendments[0])
    expect_bad_server("the list of amendments has")
    Peers.bylaws.push(Peers.bylaws[0])
    expect_bad_server("the list of bylaws has")
  })
}

test "whatever fails, the output is whole or the command says that it isn't" {
  whole = "{hall_text}\n{library_text}"
  with_servers(() => {
    ended = simulate(() => run_command("text"))
    if ended.exit_code == 137 {  // The simulation killed it.
      expect whole.starts_with(ended.stdout)
    } else if ended.stderr.contains("can't fetch") {
      expect ended.exit_code == 3 and ended.stdout == ""
    } else if ended.stderr.contains("output was lost") {
      expect ended.exit_code == 4 and whole.starts_with(ended.stdout)
    } else {
      expect ended.exit_code == 0 and ended.stdout == whole
    }
  })
}
