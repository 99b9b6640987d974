import ./samples { amendment, bylaw, date, hall, inserting, renumbering, replacing }

test "each amendment works on the text and the numbers that the earlier ones left" {
  originals = [bylaw([("第1条", "実印を押す。")])]
  published = [
    amendment("third", "2030-04-01", [replacing("第2条", "認印を押す", "署名する")]),
    amendment("second", "2020-04-01", [replacing("第2条", "実印", "認印")]),
    amendment("first", "2010-04-01", [renumbering("第1条", "第2条")]),
  ]
  (day, expected) = each(
    ("2010-03-31", "第1条\n実印を押す。"),
    ("2010-04-01", "第2条\n実印を押す。"),
    ("2030-03-31", "第2条\n認印を押す。"),
    ("2030-04-01", "第2条\n署名する。"),
  )
  town = rebuild(originals, published, date(day))
  expect town.bylaws[0].full_text() == "{hall}\n\n{expected}\n"
  expect town.strays.is_empty()
}

test "a change with nowhere to go is kept, and the rest of its amendment applies" {
  changes: List<Change> = [
    replacing("第9条", "甲", "乙"),
    inserting("第1条", "丙", "別の条例"),
    replacing("第1条", "甲", "丁"),
  ]
  town =
    rebuild([bylaw([("第1条", "甲")])], [amendment("a", "2020-04-01", changes)], date("2021-01-01"))
  expect town.strays.filter_map(event => event.problem) == [:no_such_clause, :no_such_bylaw]
  expect town.bylaws[0].clauses[0].text == "丁"
}

test "a bylaw is left out until it takes effect, but can be amended before that" {
  originals = [bylaw([("第1条", "甲")], effective: "2022-04-01")]
  published = [amendment("a", "2022-01-01", [replacing("第1条", "甲", "乙")])]
  early = rebuild(originals, published, date("2022-03-31"))
  expect early.bylaws.is_empty() and early.strays.is_empty()
  expect rebuild(originals, published, date("2022-04-01")).bylaws[0].clauses[0].text == "乙"
}

// ## A model that lives through the days one at a time

type Few = Int where 1 <= it <= 4

type Step =
  | replace(article: Few, word: Few, by: Few)
  | insert(article: Few, word: Few)
  | renumber(from: Few, to: Few)

data Page { words: List<Int>, is_flagged: Bool = false }

fn spelled(words: [Int]) -> Text { words.map(word => "語{word}").join("、") }

fn Step.change(self) -> Change {
  match self {
    :replace(article, word, by) => replacing("第{article}条", spelled([word]), spelled([by]))
    :insert(article, word) => inserting("第{article}条", spelled([word]))
    :renumber(from, to) => renumbering("第{from}条", "第{to}条")
  }
}

// Returns false if the step has no page to work on.
fn Step.act_on(self, edit pages: Map<Int, Page>) -> Bool {
  match self {
    :replace(article, word, by) => {
      edit page = pages.get(article) else return false
      if not page.words.has(word) { page.is_flagged = true }
      page.words = page.words.map(had => if had == word { Int(by) } else { had })
    }
    :insert(article, word) => if edit pages.get(article) is some(page) {
      page.is_flagged = true
    } else {
      pages[article] = Page { words: [word] }
    }
    :renumber(from, to) => {
      moved = pages.swap_remove(from) else return false
      if edit pages.get(to) is some(page) {
        page.is_flagged = true
        pages[from] = Page { ..moved, is_flagged: true }
      } else {
        pages[to] = moved
      }
    }
  }

  true
}

test "matches the model" (plans: List<(Few, List<Step>)>, last_day: Few) {
  var pages = Map.of_pairs([(1, Page { words: [1, 2, 1] }), (2, Page { words: [3] })]), strays = 0
  for today in 1..=last_day {
    for (day, steps) in plans {
      for step in steps {
        if day == today and not step.act_on(edit pages) { strays += 1 }
      }
    }
  }

  original: [(Str, Str)] = [("第1条", "語1、語2、語1"), ("第2条", "語3")]
  bystander = bylaw(original, "別の条例")
  published =
    plans.map(((day, steps)) => amendment("a", "2020-01-0{day}", steps.map(step => step.change())))
  town = rebuild([bystander, bylaw(original)], published, date("2020-01-0{last_day}"))
  expect town.bylaws[0].clauses == bystander.clauses
  expect town.strays.size == strays
  expect town.bylaws[1].clauses
      .map(clause => ("{clause.label}", clause.text, clause.is_flagged()))
      .sorted()
    == pages
      .map((article, page) => ("第{article}条", spelled(page.words), page.is_flagged))
      .sorted()
}
