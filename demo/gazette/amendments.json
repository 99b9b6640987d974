{"items": [
  {"id": "平成27年条例第9号", "published": "2015-03-20", "effective": "2015-04-01", "changes": [
    {"type": "replace", "bylaw": "みどり町公民館条例", "clause": "第2条", "words": "実印を押して", "by": "押印して"},
    {"type": "renumber", "bylaw": "みどり町公民館条例", "clause": "第4条", "to": "第5条"},
    {"type": "insert", "bylaw": "みどり町公民館条例", "clause": "第4条", "text": "（使用の取消し）\n使用の取消しの届出には、押印を要しない。"}
  ]},
  {"id": "令和8年条例第21号", "published": "2026-12-18", "effective": "2027-04-01", "changes": [
    {"type": "replace", "bylaw": "みどり町公民館条例", "clause": "第2条", "words": "申請書に押印して", "by": "申請書を"}
  ]},
  {"id": "令和3年条例第12号", "published": "2021-09-17", "effective": "2021-10-01", "changes": [
    {"type": "replace", "bylaw": "みどり町公民館条例", "clause": "第5条", "words": "記名押印", "by": "記名"}
  ]},
  {"id": "令和3年規則第5号", "published": "2021-09-17", "effective": "2021-10-01", "changes": [
    {"type": "replace", "bylaw": "みどり町体育館規則", "clause": "第2条", "words": "に押印して", "by": "を"}
  ]}
]}
