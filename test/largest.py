#!/usr/bin/env python3
"""Runs the built server on the largest notebooks that its limits allow, and kills it once.

Ids are worked out here as README.md describes, as a tablet would.
"""
import hashlib
import json
import os
import subprocess
import time
import urllib.error
import urllib.request

token = ""


def start():
    server = subprocess.Popen([os.environ["PROGRAM"]], stdout=subprocess.PIPE)
    assert server.stdout.readline(), "the server didn't start"
    return server


def call(method, path, body=None):
    headers = {"content-type": "application/json"}
    if token:
        headers["authorization"] = "Bearer " + token
    data = None if body is None else json.dumps(body, separators=(",", ":")).encode()
    request = urllib.request.Request(os.environ["URL"] + path, data, headers, method=method)
    opener = urllib.request.build_opener(urllib.request.ProxyHandler({}))
    began = time.time()
    try:
        reply = opener.open(request, timeout=60)
    except urllib.error.HTTPError as refusal:
        reply = refusal
    text = reply.read()
    print(f"{time.time() - began:.2f}s {reply.status} {method} {path.split('/')[-1][:9]}: {len(data or '')} up, {len(text)} down")
    assert reply.status < 500, text
    return json.loads(text) if text else None


def digest(*lines):
    return hashlib.sha256("\n".join(lines).encode()).hexdigest()


class Notebook:
    def __init__(self):
        self.path = "/notebooks/" + call("POST", "/notebooks", {"title": "Large"})["id"]
        self.sequence = 1
        self.last_cell = None
        self.latest_result = {}  # by the name that it defines

    def add_and_run(self, cell, reads, defines, code="", output=""):
        """Returns the two changes that add a cell at the end, and upload its result."""
        source = {"code": code, "reads": reads, "defines": defines}
        version = digest(" ".join(sorted(reads)), " ".join(sorted(defines)), code)
        inputs = {name: self.latest_result[name] for name in reads}
        cited = " ".join(f"{name} {inputs[name]}" for name in sorted(inputs))
        self.latest_result.update({name: digest(cell, version, cited, "1", output) for name in defines})
        after, self.last_cell = self.last_cell, cell
        run = {"version": version, "inputs": inputs, "stamp": "1", "output": output}
        return [{"type": "add", "cell": cell, "after": after, "source": source},
                {"type": "result", "cell": cell, "run": run}]

    def sync(self, changes, refusal=None):
        batch = {"device": "tablet", "sequence": self.sequence, "changes": changes}
        reply = call("POST", self.path + "/sync", batch)
        assert reply.get("error") == refusal, reply
        self.sequence += refusal is None

    def states(self):
        return [cell["result"]["state"] for cell in call("GET", self.path)["cells"]]

    def expect_all_depend_on_first(self, count):
        assert self.states() == ["current"] * count
        first = call("GET", self.path)["cells"][0]
        source = {**first["versions"][0]["source"], "code": "#"}
        self.sync([{"type": "edit", "cell": first["id"], "base": [first["versions"][0]["id"]], "source": source}])
        assert self.states() == ["stale"] * count
        assert len(call("GET", self.path + "/rerun")["rerun"]) == count


def longest_chain():
    notebook = Notebook()
    ids = [f"{at:064}" for at in range(10_000)]
    changes = [change for cell in ids for change in notebook.add_and_run(cell, ["x"] if cell != ids[0] else [], ["x"])]
    for at in range(0, len(changes), 1000):
        notebook.sync(changes[at:at + 1000])
    notebook.sync(notebook.add_and_run("extra", [], []), "too_many_cells")
    notebook.sync([{"type": "move", "cell": ids[-1], "after": after} for after in [None, ids[-2]] * 500])
    notebook.expect_all_depend_on_first(10_000)
    return notebook


def most_names():
    notebook = Notebook()
    names = [f"n{at}" for at in range(1000)]
    changes = notebook.add_and_run("first", [], names)
    for at in range(42):
        changes += notebook.add_and_run(f"c{at}", names, names)
    notebook.sync(changes)
    notebook.sync(notebook.add_and_run("extra", names, names), "notebook_full")
    notebook.expect_all_depend_on_first(43)


def most_text():
    """Each byte here takes six in JSON."""
    notebook = Notebook()
    code, output = "\x01" * (256 << 10), "\x01" * (1 << 20)
    for at in range(12):
        notebook.sync(notebook.add_and_run(f"c{at}", ["x"] if at else [], ["x"], code, output))
    notebook.sync(notebook.add_and_run("extra", [], [], code, output), "notebook_full")
    notebook.expect_all_depend_on_first(12)


def most_spare_results():
    """Nearly every cell has three, and one batch pushes out most of them."""
    notebook = Notebook()
    changes = []
    for at in range(9_989):
        add, upload = notebook.add_and_run(f"{at:064}", [], [])
        changes += [add] + [{**upload, "run": {**upload["run"], "stamp": stamp}} for stamp in "1234"]
    for at in range(0, len(changes), 1000):
        notebook.sync(changes[at:at + 1000])
    large = [notebook.add_and_run(f"c{at}", [], [], output="x" * (1 << 20)) for at in range(11)]
    for batch in [large[:3], large[3:10], large[10:]]:
        notebook.sync(sum(batch, []))
    assert notebook.states() == ["current"] * 10_000


def most_drafts():
    """Every change lists 100 versions, in cells where a teammate's 99 have the same code as its drafts."""
    notebook = Notebook()
    cells = [f"{at:064}" for at in range(10)]
    sources = [{"code": f"n = {n}", "reads": [], "defines": []} for n in range(100)]
    ids = [digest("", "", source["code"]) for source in sources]
    notebook.sync([{"type": "add", "cell": cell, "source": source} for cell in cells for source in sources[:99]])
    unknown = (digest(str(n)) for n in range(100_000))
    notebook.sync([
        {"type": "edit", "cell": cell, "base": ids[:at] + [next(unknown) for _ in range(100 - at)], "source": source}
        for cell in cells for at, source in enumerate(sources)])
    for cell in call("GET", notebook.path)["cells"]:
        assert [version["id"] for version in cell["versions"]] == ids


server = start()
try:
    token = call("POST", "/join", {"name": "ann", "password": "a long password"})["token"]
    chain = longest_chain()
    most_names()
    most_text()
    most_spare_results()
    most_drafts()

    saved = call("GET", chain.path)
    server.kill()
    server.wait()
    server = start()
    assert call("GET", chain.path) == saved
    call("DELETE", chain.path)
    assert call("GET", chain.path)["error"] == "not_found"

    server.terminate()
    assert server.wait(20) == 0
finally:
    server.kill()
