import ./bylaws { Bylaw }
import ./phrases
import ./samples { amendment, bylaw, date, hall, inserting, renumbering, replacing }

fn town_after(originals: [Bylaw], changes: [Change]) -> Town {
  towns.rebuild(originals, [amendment("改正", "2020-04-01", changes)], date("2021-01-01"))
}

fn report_on(originals: [Bylaw], changes: [Change] = []) -> Report {
  town = town_after(originals, changes)
  write(town, surveys.survey(town, phrases.parse("押印\n㊞")))
}

test "a town with no bylaws has an empty report" {
  text = "SEALS STILL REQUIRED ON 2021-01-01: 0\n\nTO CHECK BY HAND: 0\n"
  expect report_on([]) == Report { text, needs_checking: false }
}

test "every change that wasn't made is listed" {
  originals = [bylaw([("第2条", "（届出）\n署名する。"), ("第1条", "（申請）\n押印する。")])]
  changes = [
    replacing("第1条", "捺印", "署名"),
    inserting("第2条", "押印する。"),
    renumbering("第8条", "第9条"),
    inserting("第1条", "", "別の条例"),
  ]
  text = """
    SEALS STILL REQUIRED ON 2021-01-01: 1

    みどり町公民館条例 第1条（申請）
      says: 押印する。
      in doubt: see TO CHECK BY HAND

    TO CHECK BY HAND: 4

    みどり町公民館条例 第1条（申請）
      not applied: 2020-04-01 改正: in 第1条, replace 「捺印」 with 「署名」, but those words aren't there

    みどり町公民館条例 第2条（届出）
      not applied: 2020-04-01 改正: insert 第2条, but that number is taken

    みどり町公民館条例 第8条
      not applied: 2020-04-01 改正: renumber 第8条 as 第9条, but there's no such clause

    別の条例 第1条
      not applied: 2020-04-01 改正: insert 第1条, but there's no such bylaw

    """
  expect report_on(originals, changes) == Report { text, needs_checking: true }
  expect flags(town_after(originals, changes), hall).size == 4
}

test "control characters don't reach the terminal" {
  report =
    report_on([bylaw([("第1条", "押印\u{1b}[2K\t甲")])], [replacing("第1条", "甲", "乙\n丙")])
  expect report.text.contains("says: 押印\u{fffd}[2K 乙\n")
  expect report.text.contains("「乙⏎丙」")
}

test "a borrowed seal is traced to its source, with the amendments along the way" {
  originals = [
    bylaw([
      ("第1条", "次条及び第3条の規定を準用する。"),
      ("第2条", "印鑑条例第1条の例による。"),
      ("第3条", "百円"),
    ]),
    bylaw([("第1条", "申請書を出す。")], "印鑑条例"),
  ]
  changes = [
    replacing("第1条", "申請書", "申請書（様式第1号）", "印鑑条例"),
    inserting("様式第1号", "住所\n氏名 ㊞", "印鑑条例"),
    replacing("第3条", "百円", "二百円"),
  ]
  start = """
    SEALS STILL REQUIRED ON 2021-01-01: 4

    みどり町公民館条例 第1条
      borrows: 第2条 → 印鑑条例 第1条 → 印鑑条例 様式第1号
        which says: 氏名 ㊞
      amended: 2020-04-01 改正: in 第1条, replace 「申請書」 with 「申請書（様式第1号）」 (印鑑条例)
      amended: 2020-04-01 改正: insert 様式第1号 (印鑑条例)

    みどり町公民館条例 第2条
    """
  expect report_on(originals, changes).text.first_bytes(start.size) == start
}

test "retiring a seal retires it for those who borrow it, even in a circle" {
  originals = [bylaw([("第1条", "押印する。次条の例による。"), ("第2条", "前条の例による。")])]
  expect report_on(originals).text.starts_with("SEALS STILL REQUIRED ON 2021-01-01: 2\n")
  expect report_on(originals, [replacing("第1条", "押印", "署名")]) == report_on([])
}

test "a borrowing that can't be followed is flagged, and so are those who rely on it" {
  originals = [
    bylaw([("第1条", "戸籍法第29条の例による。"), ("第2条", "前条及び第9条の例による。")]),
  ]
  text = """
    SEALS STILL REQUIRED ON 2021-01-01: 0

    TO CHECK BY HAND: 2

    みどり町公民館条例 第1条
      borrows from outside the bylaws in force: 戸籍法第29条の例による。

    みどり町公民館条例 第2条
      can't find what this borrows: 前条及び第9条の例による。
      borrows a clause in doubt: 第1条

    """
  expect report_on(originals) == Report { text, needs_checking: true }
}

test "a borrowing that rewords a seal is both reported and flagged" {
  rewording =
    "前条の規定を準用する。この場合において、同条中「押印」とあるのは「署名」と読み替える。"
  report = report_on([bylaw([("第1条", "押印する。"), ("第2条", rewording)])])
  expect report.text.starts_with("SEALS STILL REQUIRED ON 2021-01-01: 2\n")
  expect report.text.ends_with("BY HAND: 1\n\n{hall} 第2条\n  rewords a seal phrase: {rewording}\n")
}
