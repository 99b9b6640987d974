import ./bylaws { Bylaw }
import ./phrases
import ./samples { amendment, bylaw, date, hall, inserting, renumbering, replacing }

fn town_after(originals: [Bylaw], changes: [Change]) -> Town {
  towns.rebuild(originals, [amendment("改正", "2020-04-01", changes)], date("2021-01-01"))
}

fn report_on(originals: [Bylaw], changes: [Change] = []) -> Report {
  town = town_after(originals, changes)
  write(town, surveys.survey(town, phrases.parse("押印\n㊞")))
}

test "a town with no bylaws has an empty report" {
  text = "SEALS STILL REQUIRED ON 2021-01-01: 0\n\nTO CHECK BY HAND: 0\n"
  expect report_on([]) == Report { text, needs_checking: false }
}

test "every change that wasn't made is listed" {
  originals = [bylaw([("第2条", "（届出）\n署名する。"), ("第1条", "（申請）\n押印する。")])]
  changes = [
    replacing("第1条", "捺印", "署名"),
    inserting("第2条", "押印する。"),
    renumbering("第8条", "第9条"),
    inserting("第1条", "", "別の条例"),
  ]
  text = """
    SEALS STILL REQUIRED ON 2021-01-01: 1

    みどり町公民館条例 第1条（申請）
      says: 押印する。
      in doubt: see TO CHECK BY HAND

    TO CHECK BY HAND: 4

    みどり町公民館条例 第1条（申請）
      not applied: 2020-04-01 改正: in 第1条, replace 「捺印」 with 「署名」, but those words aren't there

    みどり町公民館条例 第2条（届出）
      not applied: 2020-04-01 改正: insert 第2条, but that number is taken

    みどり町公民館条例 第8条
      not applied: 2020-04-01 改正: renumber 第8条 as 第9条, but there's no such clause

    別の条例 第1条
      not applied: 2020-04-01 改正: insert 第1条, but there's no such bylaw

    """
  expect report_on(originals, changes) == Report { text, needs_checking: true }
  expect flags(town_after(originals, changes), hall).size == 4
}

test "control characters don't reach the terminal" {
  report =
    report_on([bylaw([("第1条", "押印\u{1b}[2K\t甲")])], [replacing("第1条", "甲", "乙\n丙")])
  expect report.text.contains("says: 押印\u{fffd}[2K 乙\n")
  expect report.text.contains("「乙⏎丙」")
}
