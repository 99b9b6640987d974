import ./samples { bylaw, hall, inserting, renumbering, replacing }

fn changed(changes: [Change]) -> Bylaw {
  var amended = bylaw([("第1条", "署名し、押印する。代理人も押印する。"), ("第二条", "押印する。")])
  for change in changes { expect amended.apply(change, 0) }
  amended
}

fn flagged(amended: Bylaw) -> List<Text> {
  amended.clauses.filter(clause => clause.is_flagged()).map(clause => "{clause.label}")
}

test "words are replaced throughout the clause that's named, and in no other" {
  amended = changed([replacing("第一条", "押印", "記名")])
  expect amended.full_text()
    == "{hall}\n\n第1条\n署名し、記名する。代理人も記名する。\n\n第二条\n押印する。\n"
  expect flagged(amended).is_empty()
}

test "words that are nearly there aren't there" {
  amended =
    changed([replacing("第1条", each("捺印", "署名し，押印", "署名し押印", "押印 "), "記名")])
  expect amended.full_text() == changed([]).full_text()
  expect flagged(amended) == ["第1条"]
}

test "spaces, line ends and variant characters survive a replacement beside them" {
  around = "\u{3000}２\u{3000}髙\u{fa19}葛\u{e0100}か\u{3099}ｶﾞ㊞𠮷 \r\n\t"
  var amended = bylaw([("第1条", "{around}押印{around}")])
  expect amended.apply(replacing("第1条", "押印", "署名又は押印"), 0)
  expect amended.clauses[0].text == "{around}署名又は押印{around}"
}

test "a renumbering makes room for an insertion" {
  amended =
    changed([renumbering("第2条", "第3条"), inserting("第2条", "新"), inserting("第1条の2", "枝")])
  expect amended.full_text().ends_with("\n第1条の2\n枝\n\n第2条\n新\n\n第3条\n押印する。\n")
  expect flagged(amended).is_empty()
}

test "a number that's taken is never overwritten" {
  inserted = changed([inserting("第2条", "新")])
  expect inserted.full_text() == changed([]).full_text()
  expect flagged(inserted) == ["第二条"]

  renumbered = changed([renumbering("第1条", "第2条")])
  expect renumbered.full_text() == changed([]).full_text()
  expect flagged(renumbered) == ["第1条", "第二条"]
}

test "a change to a clause that isn't there is handed back" {
  var amended = changed([])
  expect not amended.apply(each(replacing("第9条", "押印", ""), renumbering("第9条", "第1条")), 0)
  expect amended == changed([])
}

expect bylaw([("第1条", ""), ("第一条", "")]) fails json.Error { .. }
