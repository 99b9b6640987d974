test "a list typed on a Japanese keyboard is read" {
  typed = "\u{feff}押印\u{3000}\r\n\r\n# 注\r\n＃注\r\n㊞\r\n！ 押印を要しない\r\n!公印を押印"
  expect parse(typed)
    == Phrases { seals: ["押印", "㊞"], exceptions: ["押印を要しない", "公印を押印"] }
}

expect parse("") fails :no_phrases
expect parse("# 押印\n!押印を要しない") fails :no_phrases
expect parse("押印\n!公印") fails :idle_exception("公印")
expect parse("押印\n!") fails :idle_exception("")

test "only the lines with a phrase are found" {
  list = parse("押印\n㊞")
  expect list.demanding_lines("押印する。\n印刷する。\r\n氏名 ㊞") == ["押印する。", "氏名 ㊞"]
  expect list.demanding_lines("").is_empty()
}

test "an exception excuses the phrase inside it, and no other" {
  list = parse("押印\n!押印を要しない\n!公印を押印")
  expect not list.demands_seal("押印を要しない")
  expect not list.demands_seal("町長は公印を押印し、申請者は押印を要しない。")
  expect list.demands_seal("本人は押印を要しないが、代理人は押印する。")
  expect list.demands_seal("押印押印を要しない")
}
