import ./samples { amendment, bylaw, date, inserting, renumbering, replacing }

// What the first bylaw's first clause borrows, and then the reasons to doubt that.
fn followed(town: Town) -> Text {
  var follower = Follower(town)
  found = follower.follow(Place { bylaw: 0, clause: 0 })
  lenders = found.lenders.map(place => {
    "{if place.bylaw == 0 { "" } else { town.bylaws[place.bylaw].title[..] }}{town.clause(place).label}"
  })

  (lenders + found.doubts.map(doubt => "{doubt.reason.name}")).join(" ")
}

fn originals_with_article_3(text: Str) -> List<Bylaw> {
  [
    bylaw([
      ("第3条", text),
      (
        "第1条",
        "この規則は、印鑑条例（昭和50年条例第1号。以下「条例」という。）の施行について定める。",
      ),
      ("第2条", ""),
      ("第2条の2", ""),
      ("様式第1号", ""),
    ]),
    bylaw([("第1条", ""), ("第2条", "")], "印鑑条例"),
    bylaw([("第1条", "")], "墓地の設置、管理に関する条例"),
    bylaw([("第1条", "")], "未来条例", effective: "2099-01-01"),
  ]
}

fn from_article_3(text: Str) -> Text {
  followed(towns.rebuild(originals_with_article_3(text), [], date("2021-01-01")))
}

test "within a bylaw" {
  expect from_article_3("第一条の規定を準用する。") == "第1条"
  expect from_article_3("前条の規定を準用する。") == "第2条の2"
  expect from_article_3("前2条の規定を準用する。") == "第2条 第2条の2"
  expect from_article_3("第1条から前条までの規定を準用する。") == "第1条 第2条 第2条の2"
  expect from_article_3("申請書（第1号様式）を出す。") == "様式第1号"
  expect from_article_3("前項の規定を準用する。") == ""
  expect from_article_3("この条例の規定を準用する。") == "第1条 第2条 第2条の2 様式第1号"
  expect from_article_3("この条例の定めるところによる。") == ""
}

test "into another bylaw, by its title or a short name" {
  expect from_article_3("変更については印鑑条例（昭和50年条例第1号）第2条の規定を準用する。")
    == "印鑑条例第2条"
  expect from_article_3("条例第2条の規定を準用する。") == "印鑑条例第2条"
  expect from_article_3("墓地の設置、管理に関する条例第1条の例による。")
    == "墓地の設置、管理に関する条例第1条"
  expect from_article_3("印鑑条例の例による。") == "印鑑条例第1条 印鑑条例第2条"
}

test "a name that isn't one of the town's bylaws in force is never guessed at" {
  name = each(
    "地方自治法",
    "県印鑑条例",
    "改正前の印鑑条例",
    "給与に関する条例",
    "未来条例",
    "同条例",
    "附則",
  )
  expect from_article_3("{name}第1条の規定を準用する。") == "unknown_bylaw"
}

test "nor is a clause that can't be placed" {
  cited = each(
    "第9条",
    "次条",
    "前4条",
    "前0条",
    "前9223372036854775807条",
    "第2条から第1条まで",
    "第1条から第9条まで",
    "第2章",
    "印鑑条例第3条",
  )
  expect from_article_3("{cited}の規定を準用する。") == "unknown_clause"
  expect from_article_3("{cited}の規定と第2条の規定を準用する。") == "第2条 unknown_clause"
}

// Each change is an amendment of its own.
fn after_changes(text: Str, changes: [Change], effective: Str = "2020-04-01") -> Text {
  published = changes.map(change => amendment("改正", effective, [change]))
  followed(towns.rebuild(originals_with_article_3(text), published, date("2021-01-01")))
}

test "a citation that a renumbering left behind is followed as written, and doubted until it's mended" {
  text = "第2条の例による。"
  shift: List<Change> = [renumbering("第2条", "第4条"), inserting("第2条", "")]
  expect after_changes(text, shift[..1]) == "unknown_clause"
  expect after_changes(text, shift) == "第2条 moved"
  expect after_changes(text, shift + [replacing("第3条", "の例", "の規定の例")]) == "第2条 moved"
  expect after_changes(text, shift + [replacing("第3条", "第2条", "第4条")]) == "第4条"
}

test "前条 is doubted when a clause comes between, but not when both move together" {
  text = "前条の例による。"
  expect after_changes(text, [inserting("第2条の3", "")]) == "第2条の3 moved"
  expect after_changes(text, [renumbering("第3条", "第4条"), renumbering("第2条の2", "第3条")])
    == "第3条"
}

test "a range takes in a clause that's inserted within it" {
  expect after_changes("第1条から第2条までの例による。", [inserting("第1条の2", "")])
    == "第1条 第1条の2 第2条"
}

test "another bylaw's renumbering only counts if it came after the citing bylaw" {
  shift = [renumbering("第2条", "第3条", "印鑑条例"), inserting("第2条", "", "印鑑条例")]
  expect after_changes("条例第2条の例による。", shift) == "印鑑条例第2条 moved"
  expect after_changes("条例第2条の例による。", shift, effective: "1990-03-31") == "印鑑条例第2条"
}
