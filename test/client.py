"""A client of the built server, for the scripts here. It works out ids as README.md tells a tablet to."""
import hashlib
import json
import os
import subprocess
import tarfile
import time
import urllib.error
import urllib.request

token = ""


def unpack(store):
    with tarfile.open(os.path.join(os.path.dirname(__file__), "stores", store + ".tar.gz")) as archive:
        archive.extractall(os.environ.get("DATA", "data"))


def start():
    server = subprocess.Popen([os.environ["PROGRAM"]], stdout=subprocess.PIPE)
    assert server.stdout.readline(), "the server didn't start"
    return server


def call(method, path, body=None):
    headers = {"content-type": "application/json"}
    if token:
        headers["authorization"] = "Bearer " + token
    data = None if body is None else json.dumps(body, separators=(",", ":")).encode()
    request = urllib.request.Request(os.environ["URL"] + path, data, headers, method=method)
    opener = urllib.request.build_opener(urllib.request.ProxyHandler({}))
    began = time.time()
    try:
        reply = opener.open(request, timeout=60)
    except urllib.error.HTTPError as refusal:
        reply = refusal
    text = reply.read()
    print(f"{time.time() - began:.2f}s {reply.status} {method} {path.split('/')[-1][:9]}: {len(data or '')} up, {len(text)} down")
    assert reply.status < 500, text
    return json.loads(text) if text else None


def sign_in(route, name="ann"):
    global token
    token = call("POST", route, {"name": name, "password": "a long password"})["token"]


def digest(*lines):
    return hashlib.sha256("\n".join(lines).encode()).hexdigest()


class Notebook:
    def __init__(self, existing_id=None):
        self.path = "/notebooks/" + (existing_id or call("POST", "/notebooks", {"title": "Large"})["id"])
        self.sequence = 1
        self.last_cell = None
        self.latest_result = {}  # by the name that it defines

    def add_and_run(self, cell, reads, defines, code="", output=""):
        """Returns the two changes that add a cell at the end, and upload its result."""
        source = {"code": code, "reads": reads, "defines": defines}
        version = digest(" ".join(sorted(reads)), " ".join(sorted(defines)), code)
        inputs = {name: self.latest_result[name] for name in reads}
        cited = " ".join(f"{name} {inputs[name]}" for name in sorted(inputs))
        self.latest_result.update({name: digest(cell, version, cited, "1", output) for name in defines})
        after, self.last_cell = self.last_cell, cell
        run = {"version": version, "inputs": inputs, "stamp": "1", "output": output}
        return [{"type": "add", "cell": cell, "after": after, "source": source},
                {"type": "result", "cell": cell, "run": run}]

    def sync(self, changes, refusal=None):
        batch = {"device": "tablet", "sequence": self.sequence, "changes": changes}
        reply = call("POST", self.path + "/sync", batch)
        assert reply.get("error") == refusal, reply
        self.sequence += refusal is None
        return reply

    def edit(self, at, code):
        """Edits the code of the cell at this position, and returns the revision before that."""
        whole = call("GET", self.path)
        cell = whole["cells"][at]
        source = {**cell["versions"][0]["source"], "code": code}
        self.sync([{"type": "edit", "cell": cell["id"], "base": [cell["versions"][0]["id"]], "source": source}])
        return whole["revision"]

    def pin(self, cell, result):
        assert call("POST", f"{self.path}/cells/{cell}/pin", {"result": result}) is None

    def unpin(self, cell):
        assert call("DELETE", f"{self.path}/cells/{cell}/pin") is None

    def since(self, revision, more=""):
        return call("GET", f"{self.path}/changes?since={revision}{more}")

    def states(self):
        return [cell["result"]["state"] for cell in call("GET", self.path)["cells"]]
