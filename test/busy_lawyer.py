#!/usr/bin/env python3
# Ann works on 50 matters, each with 200 notes of 1,000 characters. On the built server, each tile
# has to get its own matter's latest note, and her first screen has to come within a second.
import json, os, re, subprocess, time, urllib.request, uuid
from concurrent.futures import ThreadPoolExecutor

URL, PASSWORD = os.environ["URL"], "a-long-password"


class Person:
    def __init__(self):
        self.browser = urllib.request.build_opener(
            urllib.request.HTTPCookieProcessor(), urllib.request.ProxyHandler({}))

    def call(self, export, **arguments):
        headers = {"Content-Type": "application/json", "Idempotency-Key": uuid.uuid4().hex}
        request = urllib.request.Request(
            f"{URL}/_calls/{export}", json.dumps(arguments).encode(), headers)
        return json.loads(self.browser.open(request).read() or "null")

    def document(self, path):
        request = urllib.request.Request(URL + path, headers={"Accept": "text/html"})
        return self.browser.open(request).read().decode()


def wait_for_log(pattern):
    for _ in range(300):
        if found := re.search(pattern, open("server.log").read()):
            return found
        time.sleep(0.1)
    raise SystemExit(f"the server never printed {pattern}")


def note(matter_id, number):
    return f"Note {number} of {matter_id} ".ljust(1000, "x")


def fill():
    admin, ann = Person(), Person()
    admin.call("account/sign_in", email="admin@example.com", password=PASSWORD)
    admin.call("people/invite", name="Ann", email="ann@example.com", role="lawyer")
    ann.call("reset/set_password", code=wait_for_log(r"/reset#([\w.-]+)")[1], password=PASSWORD)
    ann.call("account/sign_in", email="ann@example.com", password=PASSWORD)
    [ann_id] = [it["id"] for it in admin.call("people/list") if it["name"] == "Ann"]

    details = {"title": "A suit", "client": "Acme", "lawyers_needed": 1}
    ids = [admin.call("matters/add", details=details) for _ in range(50)]
    for id in ids:
        _, receipt = admin.call("staffing/propose", id=id, lawyer_id=ann_id)["possible"]
        admin.call("staffing/assign", seen=receipt)
        ann.call("desk/open", seen={"id": id, "closes": []})

    def write_notes(id):
        for number in range(1, 201):
            ann.call("notes/add", matter_id=id, text=note(id, number))

    with ThreadPoolExecutor(10) as pool:
        list(pool.map(write_notes, ids))
    return ann, ids


def check(ann, ids):
    started = time.monotonic()
    ann.document("/")
    briefs, latest = ann.call("desk/mine"), ann.call("latest/mine")
    seconds = time.monotonic() - started

    assert [it["matter"]["id"] for it in briefs] == ids[::-1]
    assert {it["matter_id"]: it["note"]["excerpt"] for it in latest} == {
        id: note(id, 200)[:120] + "…" for id in ids}
    assert seconds < 1, f"her first screen took {seconds:.2f} s"
    # Nothing could hide a note in a document, if she left and came back before its script came.
    for path in "/", f"/desk/{ids[0]}":
        assert f"Note 200 of {ids[0]}" not in ann.document(path), f"{path} came with a note"
    assert "Only a browser can run this" not in open("server.log").read()
    print(f"her first screen took {seconds:.3f} s")


settings = {"ADMIN_EMAIL": "admin@example.com", "ADMIN_PASSWORD": PASSWORD, "SMTP": "log"}
with open("server.log", "w") as log:
    server = subprocess.Popen(
        ["timeout", "300", os.environ["PROGRAM"]], env=os.environ | settings, stdout=log, stderr=log)
    try:
        wait_for_log(r"ready \d+")
        check(*fill())
    finally:
        server.terminate()
        server.wait()
