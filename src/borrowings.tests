import ./citations { Target }
import ./numbers { Label }

fn targets(text: Str) -> List<Target> { find(text).map(borrowing => borrowing.citation.target) }

fn clause(written: Str) -> Target {
  number = Label(written).number
  :span(:numbered(number), :numbered(number))
}

test "each way of borrowing" {
  text = each(
    "第3条の規定は、変更について準用する。",
    "変更については、第3条の規定を準用するものとする。",
    "第3条（第2項を除く。）の規定は、変更の場合に準用される。",
    "変更の手続は、第3条の例による。",
    "第3条に規定する手続の例により届け出る。",
    "変更の手続は、第3条の規定に準ずる。",
    "第3条の規定に準じて届け出る。",
    "変更するときも、第3条と同様とする。",
    "分館には、第3条の規定を適用する。",
    "第3条に定めるところにより届け出る。",
    "変更の手続は、第3条の規定による。",
    "（準用）\n第3条の申請についての規定は、変更に準用する。",
  )
  expect targets(text) == [clause("第3条")]
}

test "a mention borrows nothing" {
  text = each(
    "第3条の規定による許可を受けた者は、使用料を納める。",
    "第3条の許可を取り消す。変更するときも、同様とする。",
    "第3条（第9条において準用する場合を含む。）に違反した者",
    "第9条において準用する第3条に違反した者",
    "第3条の規定は、分館については準用しない。",
    "第3条の申請については、なお従前の例による。",
    "この条例による改正後の第3条",
  )
  expect targets(text).is_empty()
}

test "the clause that a procedure is borrowed for isn't itself borrowed" {
  text = each(
    "第3条の規定は、第6条、第7条又は第8条の届出について準用する。",
    "第7条の届出については、第3条の規定を準用する。",
    "第3条の規定を第7条の届出について準用する。",
    "第3条の例により、第7条の届出をする。",
  )
  expect targets(text) == [clause("第3条")]
}

test "one sentence can borrow twice" {
  expect targets("第3条の規定は変更について、第4条の規定は廃止について準用する。")
    == [clause("第3条"), clause("第4条")]
  expect targets("変更には第3条の規定を準用し、徴収は町税の例による。")
    == [clause("第3条"), :unknown]
}

expect targets("第3条の許可を受ける者は、申請書（様式第1号）を提出する。") == [clause("様式第1号")]
expect targets("第7条の届出については、町税の例による。") == [:unknown]
expect targets("次に掲げる規定は、変更について準用する。\n(1) 第3条") == [:unknown]

test "any text can be read" (text: Text) { _ = find(text) }
