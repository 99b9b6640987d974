import ./samples { amendment, date, inserting, renumbering, replacing }

fn ids_in_force(published: [Amendment], day: Str) -> Text {
  in_force(published, date(day)).map(due => "{due.id}").join(" ")
}

test "an amendment counts from the day that it takes effect" {
  published = [
    amendment("far", "9999-12-31", []),
    amendment("second", "2021-04-01", []),
    amendment("first", "2020-12-31", []),
  ]
  expect ids_in_force(published, "2020-12-30") == ""
  expect ids_in_force(published, "2021-03-31") == "first"
  expect ids_in_force(published, "2021-04-01") == "first second"
  expect ids_in_force([], "2021-04-01") == ""
}

test "the date of publication only breaks ties, and then the order given does" {
  published = [
    Amendment { ..amendment("d", "2021-04-01", []), published: date("2021-03-01") },
    amendment("c", "2021-04-01", []),
    amendment("b", "2021-04-01", []),
    Amendment { ..amendment("a", "2021-03-31", []), published: date("2021-03-30") },
  ]
  expect ids_in_force(published, "2022-01-01") == "a c b d"
}

test "the three kinds of change are read from JSON" {
  expect json.decode<Change>(
    `{"type":"replace","bylaw":"甲","clause":"第1条","words":"印","by":""}`
  ) == replacing("第1条", "印", "", "甲")
  expect json.decode<Change>(`{"type":"insert","bylaw":"甲","clause":"第1条の2","text":"文"}`)
    == inserting("第1条の2", "文", "甲")
  expect json.decode<Change>(`{"type":"renumber","bylaw":"甲","clause":"第1条","to":"第2条"}`)
    == renumbering("第1条", "第2条", "甲")
}

test "a change that would have to be guessed at is refused" {
  change = each(
    `{"type":"replace","bylaw":"甲","clause":"第1条","words":"","by":"印"}`,
    `{"type":"replace","bylaw":"甲","clause":"第1条","words":"印"}`,
    `{"type":"renumber","bylaw":"甲","clause":"第1条","to":" "}`,
    `{"type":"repeal","bylaw":"甲","clause":"第1条"}`,
  )
  expect json.decode<Change>(change) fails json.Error { .. }
}
