// Clause numbers as Japanese bylaws write them, such as 第12条の2, 第十二条の二 and 様式第１号.
import scan { Scanner }
import unicode

// A list holds the main number and then any branch numbers, so 第3条の2 is [3, 2].
pub type Number =
  | article(List<Int>)
  | other(Text)          // a heading such as 附則
  | schedule(List<Int>)  // 別表
  | form(List<Int>)

// Puts articles first and forms last, each by number. The other headings all tie.
pub fn Number.sort_key(self) -> (Int, List<Int>) {
  match self {
    :article(parts) => (0, parts)
    :other(_) => (1, [])
    :schedule(parts) => (2, parts)
    :form(parts) => (3, parts)
  }
}

pub fn Number.is_same_kind(self, other: Number) -> Bool { @sort_key().0 == other.sort_key().0 }

// A number with the spelling that it was published in.
pub data Label { written: Text, number: Number }

pub fn Label.new(written: Str) -> Label {
  heading = unicode.trim(written)
  var input = scan.new(heading)
  if eat_number(edit input) is some(number) and input.is_at_end() {
    return Label { written, number }
  }

  Label { written, number: :other(heading) }
}

pub Label is Shown {
  fn text(self) -> Text { @written }
}

pub Label is FromText {
  misfit = "must be a clause's number, such as 第3条"

  fn read(text: Str) -> Label? {
    if unicode.trim(text).is_empty() { none } else { Label(text) }
  }
}

// Reads the number of an article, a schedule or a form. If there's none, the input stays where it
// was.
pub fn eat_number(edit input: Scanner) -> Number? {
  if eat_counted(edit input, "第", "条") is some(parts) { return :article(parts) }
  if input.eat("別表") { return :schedule(eat_counted(edit input, "第", "") else []) }

  var ahead = input
  is_appended = ahead.eat("別記") or ahead.eat("別紙")
  numbered = eat_counted(edit ahead, "様式第", "号")
    else eat_counted(edit ahead, "様式第", "")
    else eat_counted(edit ahead, "第", "号様式")

  // A bylaw's only form has no number, and is called 別記様式.
  if numbered is none and not (is_appended and ahead.eat("様式")) { return none }

  input = ahead
  :form(numbered else [])
}

// Reads a numeral between two words, and any branches after them, as in 第3章の2. If that isn't
// there, the input stays where it was.
pub fn eat_counted(edit input: Scanner, prefix: Str, suffix: Str) -> List<Int>? {
  var ahead = input
  if not ahead.eat(prefix) { return none }
  var parts: List<Int> = [try eat_numeral(edit ahead)]
  if not ahead.eat(suffix) { return none }

  input = ahead

  // Branches start at 2, so 第3条の一部 is "part of article 3".
  while ahead.eat("の") and eat_numeral(edit ahead) is some(branch) and branch >= 2 {
    parts.push(branch)
    input = ahead
  }

  parts
}

// Reads 12, １２, 十二 or 一二.
fn eat_numeral(edit input: Scanner) -> Int? {
  numeral = input.eat_chars_while(c => digit_value(c) is not none or unit_value(c) is not none)
  if numeral.is_empty() { return none }

  var total = 0, digits: Int? = none
  for c in numeral.chars {
    if unit_value(c) is some(unit) {
      total = try total.checked_add(try (digits else 1).checked_mul(unit))
      digits = none
    } else if digit_value(c) is some(digit) {
      digits = try (try (digits else 0).checked_mul(10)).checked_add(digit)
    }
  }

  total.checked_add(digits else 0)
}

const kanji_digits: List<Char> = "〇一二三四五六七八九".char_list()

fn digit_value(c: Char) -> Int? { unicode.digit_value(c) else kanji_digits.find(c) }

table unit_value(c: Char) -> Int? {
  '十' => 10
  '百' => 100
  '千' => 1000
  else => none
}
