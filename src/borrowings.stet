// Tells a citation that borrows a procedure from one that only mentions a clause.
import ./citations { Citation, Group }
import ./sentences

pub data Borrowing { sentence: Text, citation: Citation }

// Wording that borrows what's cited before it. If wording that always borrows follows no citation,
// the borrowing is kept with an unknown target.
table Marker    | words: Str           | always_borrows: Bool {
  applies       | "準用す"             | true
  applying      | "準用し"             | true
  is_applied    | "準用さ"             | true
  follows       | "の例によ"           | true
  conforms      | "に準ずる。"         | true
  conforming    | "に準じ"             | false
  shall_conform | "に準ずるものとする" | true
  same_as       | "と同様"             | false
  governs       | "を適用する"         | false
  as_laid_down  | "定めるところによ"   | false
  goes_by       | "による。"           | false
  shall_go_by   | "によるものとする"   | false
  must_go_by    | "によらなければ"     | false
}

// Wording that has a marker in it, but only speaks of a borrowing elsewhere, or rules one out.
const idioms: List<Text> = [
  "準用する場合", "準用される場合", "準用する第", "準用しない", "従前の例によ",
]

pub fn find(text: Str) -> List<Borrowing> {
  var reader = citations.Reader(), found = List<Borrowing>()
  for sentence in sentences.split(text) {
    var start = 0
    while start < sentence.size {
      (end, marker) = next_marker(sentence, start)
      for citation in borrowed(reader.groups(sentence[start..end]), marker) {
        found.push(Borrowing { sentence, citation })
      }

      start = end
    }
  }

  found
}

// Returns the first marker from `start` on and where it ends, or else the end of the sentence.
fn next_marker(sentence: [u8], start: Size) -> (Size, Marker?) {
  var at = start
  while at < sentence.size {
    rest = sentence[at..]
    if idioms.first_where(idiom => rest.starts_with(idiom)) is some(idiom) {
      at += idiom.size
    } else if Marker.all.first_where(marker => rest.starts_with(marker.words)) is some(marker) {
      return (at + marker.words.size, marker)
    } else {
      at += 1
    }
  }

  (sentence.size, none)
}

fn borrowed(groups: [Group], marker: Marker?) -> List<Citation> {
  var chosen = List<Citation>()
  for group in groups {
    borrowing = if is_subject(group) { none } else { marker }
    chosen.append(group.citations.filter(citation => is_borrowed(citation, borrowing)))
  }

  if chosen.is_empty() and marker?.always_borrows == true {
    chosen.push(Citation { target: :unknown })
  }

  chosen
}

fn is_borrowed(citation: Citation, marker: Marker?) -> Bool {
  match citation.target {
    // A clause that names a form has people fill it in, whatever the wording.
    :span(:numbered(:form(_)), _) => true
    // この条例の定めるところによる only says what the bylaw is about.
    :whole_bylaw if citation.source is none => marker?.always_borrows == true
    else => marker is not none
  }
}

// In 第3条の規定は、第7条の届出について準用する, article 7 is what the procedure is borrowed for.
fn is_subject(group: Group) -> Bool {
  (phrase, some(rest)) = group.tail.cut_text("について") else return false
  not rest.starts_with("の") and not ["、", "，", "は", "を"].any(pause => phrase.contains(pause))
}
