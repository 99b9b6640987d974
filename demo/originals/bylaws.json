{"items": [
  {"title": "みどり町公民館条例", "effective": "1998-04-01", "clauses": [
    {"number": "第1条", "text": "（設置）\n町に公民館を置く。"},
    {"number": "第2条", "text": "（使用の申請）\n公民館を使用しようとする者は、申請書に実印を押して町長に提出しなければならない。\n2 町長は、許可書に公印を押印して交付する。"},
    {"number": "第3条", "text": "（使用の変更）\n前条の規定は、許可を受けた事項の変更について準用する。"},
    {"number": "第4条", "text": "（使用料の還付）\n使用料の還付を受けようとする者は、請求書に記名押印しなければならない。"}
  ]},
  {"title": "みどり町体育館規則", "effective": "2005-04-01", "clauses": [
    {"number": "第1条", "text": "（使用の変更）\n使用の変更については、みどり町公民館条例（平成10年条例第4号）第3条の規定を準用する。"},
    {"number": "第2条", "text": "（損傷の届出）\n設備を損傷した者は、届書に捺印して提出する。"}
  ]}
]}
