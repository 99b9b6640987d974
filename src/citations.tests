fn Spot.shown(self) -> Text {
  match self {
    :numbered(:article(parts)) => parts.map(part => "{part}").join("-")
    :numbered(:form(parts)) => "form{parts}"
    :numbered(number) => "{number}"
    :relative(offset) => "here{if offset < 0 { "" } else { "+" }}{offset}"
  }
}

fn Citation.shown(self) -> Text {
  target = match @target {
    :span(first, last) if first == last => first.shown()
    :span(first, last) => "{first.shown()}..{last.shown()}"
    :whole_bylaw => "all"
    :unknown => "?"
  }

  if @source is some(source) { "{source}:{target}" } else { target }
}

fn cited(sentence: Str) -> Text {
  var reader = Reader()
  reader.groups(sentence)
    .flat_map(group => group.citations.map(citation => citation.shown()))
    .join(" ")
}

test "lists and ranges" {
  expect cited("第3条第1項及び第2項、第五条の二並びに第７条ただし書の規定") == "3 5-2 7"
  expect cited("第3条第2項から第5条まで及び第9条") == "3..5 9"
  expect cited("第3条第1項から第3項まで及び第5条") == "3 5"
  expect cited("条例第3条から条例第5条まで") == "条例:3..5"
  expect cited("様式第1号及び第2号又は様式第4号から第6号まで") == "form[1] form[2] form[4]..form[6]"
}

test "articles named by where they stand" {
  expect cited("前条、次条及び前項") == "here-1 here+1 here+0"
  expect cited("前三条の規定") == "here-3..here-1"
  expect cited("第2条から前条まで") == "2..here-1"
  expect cited("第2項の規定") == "here+0"
  expect cited("第4条の届出には、同条第2項") == "4 4"
  expect cited("同条の規定と第2章の規定") == "? ?"
}

test "a name covers the list that follows it, and no more" {
  expect cited("地方自治法第3条第1項及び第4条の規定と第5条") == "地方自治法:3 地方自治法:4 5"
  expect cited("条例第3条及び様式第1号") == "条例:3 form[1]"
  expect cited(each("印鑑条例第3条", "印鑑条例の第3条", "印鑑条例 第3条")) == "印鑑条例:3"
  expect cited("「印鑑条例」第3条") == "「印鑑条例:3"
  expect cited("条例第3条第1号ア及びイ、第4条の表並びに第5条") == "条例:3 条例:4 条例:5"
  expect cited("ガイドライン第3条") == "ガイドライン:3"
  expect cited("「まちのきまり」第3条") == "「まちのきまり」:3"
  expect cited("附則第2条") == "附則:2"
}

test "this bylaw, the same bylaw and a whole bylaw" {
  expect cited("印鑑条例第3条の届出には、同条例第4条及びこの条例第5条") == "印鑑条例:3 印鑑条例:4 5"
  expect cited("本条例第1条") == "1"
  expect cited("環境基本条例第1条") == "環境基本条例:1"
  expect cited("甲条例及び乙規則の規定") == "甲条例:all 及び乙規則:all"
  expect cited("この条例の規定") == "all"
  expect cited("この条例は、規則で定める方法及び同条件による") == ""
}

test "no text makes the reader panic" (pieces: List<(u8, Text)>) {
  words = list_words
    + law_kinds
    + ["第3条", "第2項", "第1号", "様式第1号", "前2条", "同条", "第1章", "の"]
  _ = cited(pieces.map(((at, text)) => words[Int(at) % words.size] + text).join(""))
}
