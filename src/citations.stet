// Finds the places where a sentence cites other clauses.
import scan { Scanner }
import unicode
import ./numbers { Number, eat_counted, eat_number }

// A relative spot counts articles from the citing one, so 前条 is -1.
pub type Spot = numbered(Number) | relative(Int)

pub type Target =
  | span(first: Spot, last: Spot)
  | whole_bylaw
  | unknown  // such as a chapter, since the servers don't say which articles it has

pub fn Target.ends(self) -> List<Spot> {
  if self is :span(first, last) { [first, last] } else { [] }
}

pub data Citation {
  // Text that ends with the name of another bylaw or law. Only the list of titles can tell where
  // that name starts.
  source: Text? = none,
  target: Target,
}

// Citations that are joined into a list, and the text from there to the next list.
pub data Group { citations: List<Citation>, tail: Text = "" }

// Reads a clause's sentences in order, and remembers what 同条 and 同条例 would mean.
pub type Reader { last: Citation? = none, last_source: Text? = none }

pub fn Reader.new() -> Reader { Reader {} }

pub fn Reader.groups(edit self, sentence: Str) -> List<Group> {
  var groups = List<Group>(), input = scan.new(sentence), gap_start = 0
  while not input.is_at_end() {
    gap = sentence[gap_start..input.offset()]
    token = eat_token(edit input) else {
      _ = input.next()
      continue
    }

    name = if token is :law { input.text_since(gap_start) } else { name_ending(gap) }
    citation = @cite(token, name)
    @last = citation
    ends_range = gap.starts_with("から") and comes_next(input, ["まで"])
    if edit groups.last() is some(group) and (joins_list(gap) or ends_range) {
      group.extend(token, citation, is_range: range_words.any(word => gap.contains(word)))
      @last = group.citations.last()
    } else {
      if edit groups.last() is some(earlier) { earlier.tail = gap }
      groups.push(Group { citations: [citation] })
    }

    @last_source = citation.source else @last_source
    gap_start = input.offset()
  }

  if edit groups.last() is some(group) { group.tail = sentence[gap_start..] }
  groups
}

fn single(spot: Spot) -> Target { :span(spot, spot) }

fn Reader.cite(self, token: Token, name: Str?) -> Citation {
  source = if name is some(named) { @source_meant_by(named) } else { none }
  match token {
    :numbered(number) => Citation { source, target: single(:numbered(number)) }
    :near(first, last) => Citation { target: :span(:relative(first), :relative(last)) }
    :paragraph | :item(_) => Citation { source, target: single(:relative(0)) }
    :same => @last else Citation { target: :unknown }
    :law => Citation { source, target: :whole_bylaw }
    :division => Citation { source, target: :unknown }
  }
}

fn Reader.source_meant_by(self, name: Str) -> Text? {
  for kind in law_kinds {
    before = name.strip_suffix(kind) else continue
    if before.ends_with("この") or last_word(before) == "本" { return none }
    if last_word(before) == "同" and @last_source is some(source) { return source }
  }

  name
}

fn Group.extend(edit self, token: Token, take citation: Citation, is_range: Bool) {
  edit previous = @citations.last() else panic("a group is never empty")
  :span(first, last) = copy previous.target else return @citations.push(citation)
  target = match token {
    // 様式第1号及び第2号 names two forms.
    :item(parts) if last is :numbered(:form(_)) => single(:numbered(:form(parts)))
    // 第3条第1項及び第2項 stays within one article.
    :paragraph | :item(_) => return
    else => citation.target
  }

  if is_range and target is :span(_, end) {
    previous.target = :span(first, end)
  } else if last is :numbered(before)
      and token is :numbered(_) | :item(_)
      and target is :span(:numbered(number), _)
      and number.is_same_kind(before) {
    // In 印鑑条例第3条及び第4条, both articles are that bylaw's.
    source = copy previous.source
    @citations.push(Citation { source, target })
  } else {
    @citations.push(citation)
  }
}

// ## The words of a citation

type Token =
  | numbered(Number)             // 第3条 or 様式第1号
  | near(first: Int, last: Int)  // 前2条, 次条 or 前項, in articles from this one
  | paragraph                    // 第2項
  | item(List<Int>)              // 第1号
  | same                         // 同条 or 同項
  | law                          // the last word of a law's name, with no number after it
  | division                     // 第2章

const law_kinds: List<Text> = [
  "条例", "規則", "規程", "要綱", "要領", "法律", "法", "施行令", "政令", "省令",
]

const conjunctions: List<Text> = [
  "、", "，", "及び", "および", "並びに", "又は", "または", "若しくは",
]

const range_words: List<Text> = ["から", "ないし", "乃至", "〜", "～"]

const list_words: List<Text> =
  conjunctions + range_words + ["まで", "本文", "ただし書", "前段", "後段", "各号", "の表"]

const subitems: List<Text> = "アイウエオカキクケコロハニホヘト".char_list().map(c => "{c}")

const after_whole_law: List<Text> =
  conjunctions + ["の規定", "の例", "を準用", "に準", "の定めるところ", "に定めるところ"]

fn eat_token(edit input: Scanner) -> Token? {
  var ahead = input
  token = try read_token(edit ahead)
  input = ahead
  token
}

fn read_token(edit input: Scanner) -> Token? {
  if eat_number(edit input) is some(number) { return :numbered(number) }
  if eat_counted(edit input, "前", "条") is some([count]) { return :near(-count, -1) }
  if eat_counted(edit input, "前", "項") is not none { return :near(0, 0) }
  if eat_counted(edit input, "第", "項") is not none { return :paragraph }
  if eat_counted(edit input, "第", "号") is some(parts) { return :item(parts) }
  for unit in ["章", "節", "款"] {
    if eat_counted(edit input, "第", unit) is not none { return :division }
  }

  // These only begin as a citation does.
  if comes_next(input, ["前条例", "同条例", "この条例", "同条件"]) { return none }
  if input.eat("前条") { return :near(-1, -1) }
  if input.eat("次条") { return :near(1, 1) }
  if eat_any(edit input, ["この条", "前項", "次項", "前各項", "前号", "前各号"]) {
    return :near(0, 0)
  }

  if eat_any(edit input, ["同条", "同項", "同号"]) { return :same }
  if eat_any(edit input, ["前各条", "前章", "次章", "この章", "前節", "次節", "この節"]) {
    return :division
  }

  is_method = input.text_since(0).ends_with("方")  // 方法 means "method", and isn't a law.
  if eat_any(edit input, law_kinds) and comes_next(input, after_whole_law) and not is_method {
    return :law
  }

  none
}

fn eat_any(edit input: Scanner, words: [Text]) -> Bool { words.any(word => input.eat(word)) }

fn comes_next(take input: Scanner, words: [Text]) -> Bool { eat_any(edit input, words) }

// ## The words between citations

fn joins_list(gap: Str) -> Bool {
  var input = scan.new(unicode.trim(gap))
  while eat_any(edit input, list_words) or eat_any(edit input, subitems) {}
  input.is_at_end()
}

// Returns the text up to the end of the name that a citation follows, if it follows one. Any noun
// counts as a name, so that 附則第3条 is never taken for this bylaw's article 3.
fn name_ending(gap: Str) -> Str? {
  for link in ["", "の", "中", "に定める", "で定める", "に規定する"] {
    name = (unicode.trim(gap).strip_suffix(link) else continue).trim_suffix("」")
    if law_kinds.any(kind => name.ends_with(kind)) { return name }
  }

  var before = gap
  last = try before.next_back()
  if last == '」' or unicode.script(last) is :han | :katakana { gap } else { none }
}

// The run of kanji that the text ends with.
fn last_word(text: Str) -> Str {
  unicode.split_suffix_where(text, c => unicode.script(c) is :han).1
}
