# What the scripts in this folder share: the built server, and people who call it. This file doesn't
# begin with #!, so `stet test --scripts` doesn't run it by itself.
import contextlib, json, os, pathlib, re, subprocess, time, urllib.request, uuid

URL, PASSWORD = os.environ["URL"], "a-long-password"
LOG = pathlib.Path("server.log")


def wait_for(what, find):
    for _ in range(600):
        if found := find():
            return found
        time.sleep(0.1)
    raise SystemExit(f"gave up waiting for {what}")


def logged(pattern):
    return re.findall(pattern, LOG.read_text())


# Runs the server, which prints its mail in the log, and gives its first admin.
@contextlib.contextmanager
def running_server():
    admin = Person("Admin")
    settings = {"ADMIN_EMAIL": admin.email, "ADMIN_PASSWORD": PASSWORD, "SMTP": "log"}
    with LOG.open("w") as log:
        server = subprocess.Popen(
            ["timeout", "300", os.environ["PROGRAM"]], env=os.environ | settings, stdout=log, stderr=log)
        try:
            wait_for("the server", lambda: logged(r"ready \d+"))
            admin.sign_in()
            yield admin
        finally:
            server.terminate()
            server.wait()


class Person:
    def __init__(self, name):
        self.email = f"{name.lower()}@example.com"
        self.client = urllib.request.build_opener(
            urllib.request.HTTPCookieProcessor(), urllib.request.ProxyHandler({}))

    def call(self, export, **arguments):
        headers = {"Content-Type": "application/json", "Idempotency-Key": uuid.uuid4().hex}
        request = urllib.request.Request(
            f"{URL}/_calls/{export}", json.dumps(arguments).encode(), headers)
        return json.loads(self.client.open(request).read() or "null")

    def document(self, path):
        request = urllib.request.Request(URL + path, headers={"Accept": "text/html"})
        return self.client.open(request).read().decode()

    def sign_in(self):
        self.call("account/sign_in", email=self.email, password=PASSWORD)

    # Returns the new person, who has chosen a password and signed in.
    def invite(self, name, role):
        link = r"/reset#([\w.-]+)"
        person, earlier = Person(name), len(logged(link))
        self.call("people/invite", name=name, email=person.email, role=role)
        code = wait_for("an invitation", lambda: logged(link)[earlier:])[0]
        person.call("reset/set_password", code=code, password=PASSWORD)
        person.sign_in()
        [person.id] = [it["id"] for it in self.call("people/list") if it["name"] == name]
        return person

    def list_matter(self, title, client):
        return self.call("matters/add", details={"title": title, "client": client, "lawyers_needed": 1})

    # Assigns a lawyer to a matter that has no conflicts, and has them open it.
    def put_to_work(self, lawyer, id):
        _, receipt = self.call("staffing/propose", id=id, lawyer_id=lawyer.id)["possible"]
        self.call("staffing/assign", seen=receipt)
        lawyer.call("desk/open", seen={"id": id, "closes": []})
