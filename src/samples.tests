// Short ways to write bylaws and amendments in tests.
import json
import time { Date }
import ./amendments { Amendment, Change, Insertion, Renumbering, Replacement }
import ./bylaws { Bylaw }
import ./numbers { Label }

pub const hall = "みどり町公民館条例"

pub fn date(text: Str) -> Date { Date.parse(text) else panic("that isn't a date") }

pub fn bylaw(clauses: [(Str, Str)], title: Str = hall, effective: Str = "1990-04-01") -> Bylaw {
  encoded =
    clauses.map(((number, text)) => json.object().put("number", number).put("text", text).finish())
  json.decode<Bylaw>(
    json.object()
      .put("title", title)
      .put("effective", effective)
      .raw_list("clauses", encoded)
      .finish()
  )
}

pub fn amendment(id: Str, effective: Str, take changes: List<Change>) -> Amendment {
  Amendment { id, published: date("2000-01-01"), effective: date(effective), changes }
}

pub fn replacing(clause: Str, words: Str, by: Str, bylaw: Str = hall) -> Change {
  :replace(Replacement { bylaw, clause: Label(clause), words, by })
}

pub fn inserting(clause: Str, text: Str, bylaw: Str = hall) -> Change {
  :insert(Insertion { bylaw, clause: Label(clause), text })
}

pub fn renumbering(clause: Str, to: Str, bylaw: Str = hall) -> Change {
  :renumber(Renumbering { bylaw, clause: Label(clause), to: Label(to) })
}
