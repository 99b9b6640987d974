// Splits a clause's text into sentences.

// What's in parentheses is lifted out, and follows its sentence as sentences of its own. That keeps
// a citation such as 印鑑条例（昭和50年条例第1号。以下「条例」という。）第3条 in one piece.
pub fn split(text: Str) -> List<Text> {
  var sentences = List<Text>()
  for line in text.lines() {
    var current = begin(edit sentences), interrupted = List<Size>()
    for c in line.chars {
      match c {
        '(' | '（' => {
          interrupted.push(current)
          current = begin(edit sentences)
        }
        ')' | '）' => if interrupted.pop() is some(outer) { current = outer }
        else => {
          sentences[current].push_char(c)
          if c == '。' { current = begin(edit sentences) }
        }
      }
    }
  }

  sentences.retain(sentence => not sentence.is_empty())
  sentences
}

fn begin(edit sentences: List<Text>) -> Size {
  sentences.push("")
  sentences.size - 1
}

expect split("甲。乙。\n丙\r\n丁") == ["甲。", "乙。", "丙", "丁"]
expect split("甲（乙。丙(丁)戊。）己。庚") == ["甲己。", "乙。", "丙戊。", "丁", "庚"]
expect split("1) 甲（乙\n丙。") == ["1 甲", "乙", "丙。"]
expect split("").is_empty()
