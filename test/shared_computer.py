#!/usr/bin/env python3
# Olga and then Bo use one Chromium, with an ordinary profile, and type in each kind of field. Once
# it's closed, no file in that profile may have what they typed. A page test can't see those files.
import json, os, pathlib, shutil, subprocess, time

from harness import PASSWORD, URL, running_server, wait_for

PROFILE = pathlib.Path("profile").resolve()
CHROMIUM = os.environ.get("CHROME") or shutil.which("chromium") or shutil.which("google-chrome")


def fill(admin):
    olga, bo = admin.invite("Olga", "officer"), admin.invite("Bo", "lawyer")
    for title, client in ("Takeover bid", "Acme"), ("Bid defense", "Birch"), ("Dock lease", "Cedar"):
        olga.list_matter(title, client)
    olga.put_to_work(bo, 1001)
    bo.call("notes/add", matter_id=1001, text="Settle at 40")
    return olga, bo


# One tab, driven by the DevTools protocol. Chromium reads that from file 3 and answers on file 4.
class Browser:
    def __init__(self):
        self.process = subprocess.Popen(
            ["timeout", "300", "sh", "-c", 'exec "$@" 3<&0 4>&1 </dev/null >/dev/null', "sh",
             CHROMIUM, "--headless", "--no-sandbox", "--no-first-run", "--remote-debugging-pipe",
             "--disable-background-networking", "--window-size=1280,900",
             f"--user-data-dir={PROFILE}", "about:blank"],
            stdin=subprocess.PIPE, stdout=subprocess.PIPE, stderr=subprocess.DEVNULL)
        self.unread, self.sent, self.session, self.typed = b"", 0, {}, []
        tab = wait_for("a tab", lambda: [
            it for it in self.send("Target.getTargets")["targetInfos"] if it["type"] == "page"])[0]
        self.session = self.send("Target.attachToTarget", targetId=tab["targetId"], flatten=True)
        self.send("Page.enable")

    def post(self, method, **params):
        self.sent += 1
        message = {"id": self.sent, "method": method, "params": params} | self.session
        self.process.stdin.write(json.dumps(message).encode() + b"\0")
        self.process.stdin.flush()
        return self.sent

    def send(self, method, **params):
        number = self.post(method, **params)
        while True:
            while b"\0" not in self.unread:
                more = self.process.stdout.read1()
                assert more, "Chromium has ended"
                self.unread += more
            line, self.unread = self.unread.split(b"\0", 1)
            message = json.loads(line)
            if message.get("method") == "Page.javascriptDialogOpening":
                self.post("Page.handleJavaScriptDialog", accept=True)
            if message.get("id") == number:
                return message.get("result", {})

    def run(self, script):
        reply = self.send("Runtime.evaluate", expression=script, returnByValue=True)
        return reply.get("result", {}).get("value")

    def find(self, selector, text=""):
        return wait_for(f"{selector} {text}", lambda: self.run(f"""{{
            const found = [...document.querySelectorAll({json.dumps(selector)})].find(it =>
                it.checkVisibility() && !it.disabled && it.innerText.includes({json.dumps(text)}))
            found?.scrollIntoView({{block: "center"}})
            const box = found?.getBoundingClientRect()
            box && {{x: box.x + box.width / 2, y: box.y + box.height / 2}}
        }}"""))

    def click(self, selector, text=""):
        self.find(selector, text)
        time.sleep(0.75)  # The page drops a click that closely follows another, or a change.
        at = self.find(selector, text)
        for kind in "mousePressed", "mouseReleased":
            self.send("Input.dispatchMouseEvent", type=kind, button="left", clickCount=1, **at)

    def press(self, keys):
        for key in keys:
            self.send("Input.dispatchKeyEvent", type="keyDown", key=key, text=key)
            self.send("Input.dispatchKeyEvent", type="keyUp", key=key)

    def enter(self, selector, text):
        self.click(selector)
        self.press(text)
        assert text in self.run("document.activeElement.value"), f"{selector} didn't take {text}"

    def confide(self, selector, text):
        self.enter(selector, text)
        self.typed.append(text)

    def visit(self, path):
        self.send("Page.navigate", url=URL + path)

    def sign_in(self, person):
        self.visit("/")
        self.enter("[autocomplete=username]", person.email)
        self.enter("[autocomplete=current-password]", PASSWORD)
        self.click("button", "Sign in")
        self.find("[aria-label='Sign out']")

    def sign_out(self):
        self.click("[aria-label='Sign out']")
        self.find("h1", "Welcome")

    def close(self):
        self.session = {}
        self.post("Browser.close")
        self.process.wait(60)


def work_as_an_officer(browser):
    browser.visit("/matters/1001")
    browser.click("button", "Record a conflict")
    browser.click("[role=option]", "Bid defense")
    browser.confide("[name=reason]", "Same takeover")
    browser.click("button", "Record conflict")
    browser.find(".wall", "Same takeover")

    browser.visit("/matters/1003")
    browser.click("button", "Record outside knowledge")
    browser.click("[role=option]", "bo@example.com")
    browser.find("[name=day]")
    browser.press("01012020")
    browser.confide("[name=reason]", "Advised them at his old firm")
    browser.click("button", "Record for good")
    browser.find(".record", "Advised them at his old firm")

    browser.click("nav a", "Matters")
    browser.click("button", "New matter")
    browser.enter("dialog div:nth-of-type(1) input", "Aquarium lease")
    browser.confide("dialog div:nth-of-type(2) input", "Zebrafish")
    browser.click("button", "List matter")
    browser.find("h1", "Aquarium lease")

    searches = {"/trail": "quokka", "/matters": "numbat", "/people": "wombat", "/walls": "bilby",
                "/matters/1003/assign": "dunnart"}
    for path, word in searches.items():
        browser.visit(path)
        browser.confide("[type=search]", word)
        browser.press("\r")
        time.sleep(1)
    browser.visit("/")


def work_as_a_lawyer(browser):
    browser.click(".tile", "Takeover bid")
    browser.click("[aria-label='Change this note']")
    browser.click("[role=menuitem]", "Edit")
    browser.confide("[aria-label=Note]", " or a little less")
    browser.confide("[aria-label='New note']", "The board is split")
    time.sleep(12)  # Chromium saves its session every few seconds.


def files_with(text):
    return [str(file.relative_to(PROFILE)) for file in PROFILE.rglob("*") if file.is_file()
            and any(text.encode(code) in file.read_bytes() for code in ("utf-8", "utf-16-le"))]


def check(olga, bo):
    browser = Browser()
    try:
        for person, work in (olga, work_as_an_officer), (bo, work_as_a_lawyer):
            browser.sign_in(person)
            work(browser)
            browser.sign_out()
    finally:
        browser.close()

    # This shows that the browser does save its history and its session, and that they can be read.
    assert {"History", "Sessions"} <= set("/".join(files_with("/desk/1001")).split("/"))
    kept = {text: files for text in browser.typed + ["Settle at 40"] if (files := files_with(text))}
    assert not kept, f"the profile has {json.dumps(kept, indent=2)}"


if not CHROMIUM:
    pathlib.Path(os.environ["SKIP_FILE"]).write_text("it needs Chromium")
    raise SystemExit

with running_server() as admin:
    check(*fill(admin))
