#!/usr/bin/env python3
"""Runs the built program against the demo's map server: the demo itself, a large day of mapping
during which the program is killed, and a slow reader. An argument sets the number of phones."""
import json
import os
import subprocess
import sys
import time
from pathlib import Path

DEMO = Path(__file__).resolve().parent.parent / "demo"
sys.path.insert(0, str(DEMO))
import map_server

PHONES = int(sys.argv[1]) if len(sys.argv) > 1 else 10
server = map_server.start(int(os.environ["PORT"]))
server.handle_error = lambda *_: None  # A killed program leaves requests half sent.
os.environ.update(MAP_URL=f"http://127.0.0.1:{os.environ['PORT']}", MAP_TOKEN="secret")


def start(state, command, edits=os.devnull, *options):
    with open(edits) as source:
        arguments = [os.environ["PROGRAM"], "--state", state, command, *options]
        return subprocess.Popen(arguments, stdin=source, stdout=subprocess.PIPE)


def run(state, command, edits=os.devnull):
    process = start(state, command, edits)
    lines = [json.loads(line) for line in process.stdout]
    assert process.wait() == 0
    return lines


def check_demo():
    receipts = run("demo", "upload", DEMO / "edits.jsonl")
    statuses = [r["status"] for r in sorted(receipts, key=lambda r: (r["phone"], r["seq"]))]
    assert statuses == ["uploaded"] * 3 + ["merged", "set_aside", "uploaded"], statuses
    tags = server.map.stored[1]["feature"]["tags"]
    assert (tags["name"], tags["fee"]) == ("Olympic Tap", "no"), tags
    assert [(item["phone"], item["seq"]) for item in run("demo", "review")] == [("brian", 2)]


def draw_day(phones):
    """Each phone draws one path of 2,000 points and 100 short ones, with the same numbers."""
    edits = []
    for phone in range(phones):
        seq = 0
        for length in [2000] + [9] * 100:
            shapes = [{"point": {"lat": -1.3, "lon": 36.8}}] * length
            shapes.append({"path": [-(seq + 1 + at) for at in range(length)]})
            for shape in shapes:
                seq += 1
                after = {"shape": shape, "tags": {"ref": f"{phone}/{seq}"}}
                edits.append(dict(phone=str(phone), seq=seq, op="create", id=-seq, after=after))
    return edits


def write_edits(name, edits):
    Path(name).write_text("".join(json.dumps(edit) + "\n" for edit in edits))


def check_large_day():
    server.map = map_server.Map()
    edits = draw_day(PHONES)
    write_edits("day", edits)

    for share in [0.2, 0.4, 0.6]:
        process = start("large", "upload", "day")
        while len(server.map.stored) < share * len(edits):
            assert process.stdout.readline()
        process.kill()
        process.wait()

    began = time.time()
    receipts = run("large", "upload", "day")
    print(f"the last run of {len(edits)} edits took {time.time() - began:.1f} s")

    ids = {(r["phone"], r["temporary_id"]): r["id"] for r in receipts if r["status"] == "uploaded"}
    assert len(server.map.stored) == 1 + len(edits)
    for edit in edits:
        feature = server.map.stored[ids[edit["phone"], edit["id"]]]["feature"]
        assert feature["tags"] == edit["after"]["tags"]
        expected = [ids[edit["phone"], number] for number in map_server.points_of(edit["after"])]
        assert map_server.points_of(feature) == expected


def check_slow_reader():
    """Time that's spent waiting to print isn't the server's fault, and doesn't use up patience."""
    server.map = map_server.Map()

    # These are few enough to be read before the first receipt, and their receipts fill a pipe.
    write_edits("one_phone", draw_day(1))
    process = start("slow", "upload", "one_phone", "--patience", "4s")
    time.sleep(6)
    process.communicate()
    assert process.returncode == 0


check_demo()
check_large_day()
check_slow_reader()
