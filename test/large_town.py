#!/usr/bin/env python3
"""Runs the built program, $PROGRAM, on a generated town that's served over real HTTP."""
import functools
import http.server
import json
import os
import subprocess
import sys
import threading
import time
from pathlib import Path

BYLAWS, ARTICLES = map(int, sys.argv[1:]) if sys.argv[1:] else (2000, 50)
FILLER = "\n２\u3000町長は、必要があると認めるときは、髙額の使用料を減免することができる。 " * 4


def title(n):
    return f"みどり町施設{n}条例"


def article(bylaw, number, verb):
    """Article 1 has the verb, and the others borrow it from this bylaw or its neighbor."""
    if number == 1:
        return f"申請書に{verb}する。{FILLER}"
    source = title(bylaw ^ 1) if number == 2 else ""
    return f"{source}第1条の規定を準用する。{FILLER}"


def original(n):
    clauses = [{"number": f"第{a}条", "text": article(n, a, "捺印")} for a in range(1, ARTICLES + 1)]
    return {"title": title(n), "effective": "1990-04-01", "clauses": clauses}


def amendments(n):
    """Lists the latest first. Odd bylaws keep their seal until 2099."""
    changes = [
        (2099 if n % 2 else 2021, dict(type="replace", clause="第1条", words="押印", by="署名")),
        (2012, dict(type="insert", clause=f"第{ARTICLES}条", text="削除")),
        (2011, dict(type="renumber", clause=f"第{ARTICLES}条", to=f"第{ARTICLES + 1}条")),
        (2010, dict(type="replace", clause="第1条", words="捺印", by="押印")),
    ]
    return [
        {
            "id": f"{year}-{n}",
            "published": "2000-01-01",
            "effective": f"{year}-04-01",
            "changes": [dict(change, bylaw=title(n))],
        }
        for year, change in changes
    ]


def rebuilt(n):
    texts = [article(n, a, "押印" if n % 2 else "署名") for a in range(1, ARTICLES + 1)]
    texts.insert(-1, "削除")
    return title(n) + "\n" + "".join(f"\n第{a}条\n{text}\n" for a, text in enumerate(texts, 1))


def serve(name, items):
    Path(name).mkdir(exist_ok=True)
    Path(name, f"{name}.json").write_text(json.dumps({"items": items}, ensure_ascii=False), "utf-8")
    handler = functools.partial(http.server.SimpleHTTPRequestHandler, directory=name)
    server = http.server.HTTPServer(("127.0.0.1", 0), handler)
    threading.Thread(target=server.serve_forever, daemon=True).start()
    os.environ[f"{name.upper()}_URL"] = f"http://127.0.0.1:{server.server_port}"


def run(*arguments):
    start = time.monotonic()
    command = [os.environ["PROGRAM"], *arguments, "--on", "2027-01-08"]
    ended = subprocess.run(command, stdout=subprocess.PIPE, check=True, timeout=120)
    print(f"{arguments[0]} took {time.monotonic() - start:.1f} s")
    return ended.stdout.decode()


serve("bylaws", [original(n) for n in range(BYLAWS)])
serve("amendments", [amendment for n in range(BYLAWS) for amendment in amendments(n)])
Path("phrases").write_text("押印\n捺印\n", "utf-8")

assert run("text") == "\n".join(rebuilt(n) for n in range(BYLAWS))

report = run("report", "phrases")
assert report.startswith(f"SEALS STILL REQUIRED ON 2027-01-08: {BYLAWS // 2 * ARTICLES}\n")
assert f"\n{title(0)} 第2条\n  borrows: {title(1)} 第1条\n" in report
assert report.endswith("\nTO CHECK BY HAND: 0\n")
