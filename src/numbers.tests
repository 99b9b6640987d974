test "a number is the same however it's spelled, and keeps its spelling" {
  written = each("第12条の2", "第１２条の２", "第十二条の二", "第一二条の二", "第12条の2　")
  expect Label(written).number == :article([12, 2])
  expect "{Label(written)}" == written
}

expect Label("第千二百三十四条").number == :article([1234])
expect Label("第百五条の三の十").number == :article([105, 3, 10])
expect Label("別表第二").number == :schedule([2])
expect Label("別表").number == :schedule([])

test "forms are numbered in several styles" {
  expect Label(each("様式第2号", "様式第２", "第二号様式", "別記様式第2号", "別記第2号様式")).number
    == :form([2])
  expect Label("様式第2号の3").number == :form([2, 3])
  expect Label("別記様式").number == :form([])
}

test "any other heading stands for itself" {
  heading = each("附則", "前文", "第条", "様式", "第3条の一部", "第99999999999999999999条")
  expect Label(heading).number == :other(heading)
}

test "numbers sort as a bylaw's clauses do" {
  in_order = [
    "第2条", "第2条の2", "第2条の2の2", "第2条の10", "第10条", "附則", "別表第1", "様式第1号",
  ]
  expect in_order.map(written => Label(written).number.sort_key()).is_sorted()
}

test "any article's number reads back" (article: u32, branch: u16) {
  expect Label("第{article}条の{Int(branch) + 2}").number == :article([article, Int(branch) + 2])
}

test "text that isn't a number is left unread" (text: Text) {
  var input = scan.new(each("", "第3", "別記") + text)
  if eat_number(edit input) is none { expect input.offset() == 0 }
}
