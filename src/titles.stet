// Works out which bylaw a citation's name means.
import unicode
import ./bylaws { Bylaw }

// Both maps lead to a bylaw's position. Each bylaw has its own short names for others.
pub type Titles { full: Map<Text, Size>, short: List<Map<Text, Size>> = [] }

pub fn Titles.new(all: [Bylaw]) -> Titles {
  var titles = Titles { full: Map() }
  for at, bylaw in all { titles.full[bylaw.title] = at }
  titles.short = all.map(bylaw => short_names(bylaw, titles.full))
  titles
}

// Returns the bylaw whose name `text` ends with, as the bylaw at `citing` would use it.
pub fn Titles.find(self, text: Str, citing: Size) -> Size? {
  find_ending(@full, text) else find_ending(@short[citing], text)
}

// Finds the definitions that read 印鑑条例（昭和50年条例第1号。以下「条例」という。）.
fn short_names(bylaw: Bylaw, full: Map<Text, Size>) -> Map<Text, Size> {
  var names = Map<Text, Size>()
  for clause in bylaw.clauses {
    pieces = clause.text.split_text("以下「")
    for at in 1..pieces.size {
      (name, some(_)) = pieces[at].cut_text("」という") else continue
      before = pieces[at - 1].replace("（", "(")
      names[name] = find_ending(full, before.cut_last('(').0) else continue
    }
  }

  names
}

// Takes the longest name that the text ends with.
fn find_ending(names: Map<Text, Size>, text: Str) -> Size? {
  for (start, _) in unicode.char_indices(text) {
    if can_precede_name(text[..start]) and names.get(text[start..]) is some(found) { return found }
  }

  none
}

// This keeps 県印鑑条例 from being read as 印鑑条例, or 給与に関する条例 as 条例.
fn can_precede_name(take before: Str) -> Bool {
  last = before.next_back() else return true
  not unicode.is_letter(last) or last is 'は' | 'び' | 'に' | 'て' | 'も' | 'を' | 'が'
}
