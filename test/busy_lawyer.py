#!/usr/bin/env python3
# Ann works on 50 matters, each with 200 notes of 1,000 characters. On the built server, each tile
# has to get its own matter's latest note, and her first screen has to come within a second.
import time
from concurrent.futures import ThreadPoolExecutor

from harness import logged, running_server


def note(matter_id, number):
    return f"Note {number} of {matter_id} ".ljust(1000, "x")


def fill(admin):
    ann = admin.invite("Ann", "lawyer")
    ids = [admin.list_matter("A suit", "Acme") for _ in range(50)]
    for id in ids:
        admin.put_to_work(ann, id)

    def write_notes(id):
        for number in range(1, 201):
            ann.call("notes/add", matter_id=id, text=note(id, number))

    with ThreadPoolExecutor(10) as pool:
        list(pool.map(write_notes, ids))
    return ann, ids


def check(ann, ids):
    started = time.monotonic()
    ann.document("/")
    briefs, latest = ann.call("desk/mine"), ann.call("latest/mine")
    seconds = time.monotonic() - started

    assert [it["matter"]["id"] for it in briefs] == ids[::-1]
    assert {it["matter_id"]: it["note"]["excerpt"] for it in latest} == {
        id: note(id, 200)[:120] + "…" for id in ids}
    assert seconds < 1, f"her first screen took {seconds:.2f} s"
    # Nothing could hide a note in a document, if she left and came back before its script came.
    for path in "/", f"/desk/{ids[0]}":
        assert f"Note 200 of {ids[0]}" not in ann.document(path), f"{path} came with a note"
    assert not logged("Only a browser can run this")
    print(f"her first screen took {seconds:.3f} s")


with running_server() as admin:
    check(*fill(admin))
