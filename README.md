# stamps

Rebuilds a Japanese town's bylaws for a chosen day, from the original texts on one server and the
amendments on another. It then lists the clauses that still demand a personal seal, in their own
words or by borrowing another clause's procedure, with the amendments that shaped each.

## Running it
Build it with `stet build`. This tries it on the small town in demo/, whose servers stop after a
minute:

```sh
timeout 60 python3 -m http.server 8001 -b 127.0.0.1 -d demo/originals >/dev/null 2>&1 &
timeout 60 python3 -m http.server 8002 -b 127.0.0.1 -d demo/gazette >/dev/null 2>&1 &
sleep 1
export BYLAWS_URL=http://127.0.0.1:8001 AMENDMENTS_URL=http://127.0.0.1:8002

tmp/main report demo/phrases.txt --on 2027-01-08
tmp/main report demo/phrases.txt                  # for today, in Japan
tmp/main text みどり町公民館条例 --on 2016-01-01  # the rebuilt text; with no title, of every bylaw
```

The first report has these among its entries:

```text
SEALS STILL REQUIRED ON 2027-01-08: 4

みどり町公民館条例 第3条（使用の変更）
  borrows: 第2条
    which says: 公民館を使用しようとする者は、申請書に押印して町長に提出しなければならない。
  amended: 2015-04-01 平成27年条例第9号: in 第2条, replace 「実印を押して」 with 「押印して」

TO CHECK BY HAND: 1

みどり町体育館規則 第2条（損傷の届出）
  not applied: 2021-10-01 令和3年規則第5号: in 第2条, replace 「に押印して」 with 「を」, but those words aren't there
```

| Exit code | Meaning |
|-|-|
| 0 | The output is complete, whether or not seals remain |
| 1 | The output is complete, and something has to be checked by hand |
| 2 | The command, a setting or the list of phrases is wrong |
| 3 | A server failed or sent something unusable, so nothing was printed |
| 4 | The output couldn't be written |

## The list of phrases
It's a UTF-8 file with one phrase on each line, such as `押印` or `㊞`. A line that begins with `!`
is an exception: after `!押印を要しない`, the 押印 inside those words doesn't count. A line that
begins with `#` is a comment. Phrases match exactly, so list each spelling.

## What the servers send
`GET $BYLAWS_URL/bylaws.json` and `GET $AMENDMENTS_URL/amendments.json` each return
`{"items": [...]}`. If a page also has `"next": "CURSOR"`, the next is fetched with `?cursor=CURSOR`.

A bylaw has a title of its own. Each clause is an article, a form, a schedule (別表) or another
heading such as 附則. Its text holds its caption and all of its paragraphs, one to a line.

```json
{"title": "公民館条例", "effective": "1998-04-01", "clauses": [
  {"number": "第2条", "text": "（使用の申請）\n申請書に実印を押す。"}
]}
```

An amendment has an id of its own. Its changes are made in the order listed, and each names a clause
by the number that it has at that moment.

```json
{"id": "平成27年条例第9号", "published": "2015-03-20", "effective": "2015-04-01", "changes": [
  {"type": "replace", "bylaw": "公民館条例", "clause": "第2条", "words": "実印", "by": "認印"},
  {"type": "renumber", "bylaw": "公民館条例", "clause": "第2条", "to": "第3条"},
  {"type": "insert", "bylaw": "公民館条例", "clause": "第2条", "text": "休館日は、月曜日とする。"}
]}
```

NOTES.md says what counts as borrowing, and what gets flagged.

## What's proved
- The amendments that are chosen are exactly those in effect by the day, and they're sorted by the
  day they take effect.
- A replacement changes its words and nothing around them. If they aren't there, the clause is
  flagged and its text is left alone. No later change clears a flag.
- Applying the amendments leaves every clause that none of them names with its number and text, byte
  for byte. An insertion or a renumbering never changes the text of a clause that was there.
- No two clauses of a bylaw have the same number. What a server sends is checked for that as it's read.
- A line counts as demanding a seal exactly when it has a listed phrase outside every exception.
- Given which clauses borrow from which, a clause needs a seal exactly when it demands one or borrows
  from a clause that needs one. Doubts are passed on in the same way. The search behind this never
  makes up a chain, even where clauses borrow from each other in a circle.

## What's only tested
- Reading the Japanese: clause numbers, citations, which of them borrow, which clause each means, and
  whether a renumbering left it behind. This goes by drafting conventions, so a borrowing that's
  worded in some way that NOTES.md doesn't list is missed.
- That the chosen amendments are then applied once each and in that order, which is compared with a
  day-by-day model on generated amendments.
- Reading the list of phrases, going through every clause and line, and what the report prints,
  including its chains and amendments.
- Fetching, against fake servers that refuse, hang and send bad data.
- The built program on 2,000 bylaws with 100,000 clauses and 8,000 amendments, which takes a few
  seconds.
