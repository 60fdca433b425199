#!/usr/bin/env python3
"""Runs the built server on the largest notebooks that its limits allow, and kills it once."""
from client import Notebook, call, digest, sign_in, start


def expect_pin_holds_all(notebook, count):
    """Pins the first cell's result, and runs it again. Ends with the same results shown as before."""
    first = call("GET", notebook.path)["cells"][0]
    run = {name: first["result"][name] for name in ["version", "inputs", "stamp", "output"]}
    notebook.pin(first["id"], first["result"]["id"])
    reply = notebook.sync([{"type": "result", "cell": first["id"], "run": {**run, "stamp": f"again {n}", "output": ""}}
                           for n in range(1000)])
    assert [upload["state"] for upload in reply["results"]] == ["superseded"] * 1000
    assert notebook.states() == ["current"] * count
    notebook.unpin(first["id"])
    assert notebook.states() == ["current"] + ["stale"] * (count - 1)
    notebook.sync([{"type": "result", "cell": first["id"], "run": run}])


def expect_pins_outlast_deletion(notebook):
    """Pins every cell, deletes them all and brings them back. The first has been edited since it ran."""
    for cell in call("GET", notebook.path)["cells"]:
        notebook.pin(cell["id"], cell["result"]["id"])
    cells = call("GET", notebook.path)["cells"]
    notebook.sync([{"type": "delete", "cell": cell["id"], "base": [cell["versions"][0]["id"]]} for cell in cells])
    assert notebook.states() == []
    for at in range(0, len(cells), 5):
        notebook.sync([{"type": "edit", "cell": cell["id"], "base": ["deleted"], "source": cell["versions"][0]["source"]}
                       for cell in cells[at:at + 5]])
    assert call("GET", notebook.path)["cells"] == cells
    pins = [{name: cell["result"][name] for name in ["id", "inputs"]} for cell in cells[1:]]
    assert [entry.get("pin") for entry in call("GET", notebook.path + "/rerun")["rerun"]] == [None] + pins


def expect_all_depend_on_first(notebook, count):
    assert notebook.states() == ["current"] * count
    entries = notebook.since(notebook.edit(0, "#"))["cells"]
    assert notebook.states() == ["stale"] * count
    assert [entry["result"]["state"] for entry in entries] == ["stale"] * count
    assert notebook.since(0)["cells"] == call("GET", notebook.path)["cells"]
    assert len(call("GET", notebook.path + "/rerun")["rerun"]) == count


def longest_chain():
    notebook = Notebook()
    ids = [f"{at:064}" for at in range(10_000)]
    changes = [change for cell in ids for change in notebook.add_and_run(cell, ["x"] if cell != ids[0] else [], ["x"])]
    for at in range(0, len(changes), 1000):
        notebook.sync(changes[at:at + 1000])
    notebook.sync(notebook.add_and_run("extra", [], []), "too_many_cells")
    notebook.sync([{"type": "move", "cell": ids[-1], "after": after} for after in [None, ids[-2]] * 500])
    expect_pin_holds_all(notebook, 10_000)
    expect_all_depend_on_first(notebook, 10_000)

    notebook.edit(0, "")
    assert len(notebook.since(notebook.edit(-1, "#"))["cells"]) == 1
    entries = notebook.since(notebook.edit(0, "#"))["cells"]
    assert [list(entry) for entry in entries] == [["id", "versions", "result"]] + [["id", "result"]] * 9_998
    assert not any("output" in entry["result"] for entry in entries)

    # The most moves that a batch can have, and they change nearly every result.
    before = notebook.edit(0, "") + 1
    moves = [{"type": "move", "cell": ids[-1], "after": after} for after in [None, ids[-2]] * 499 + [None]]
    notebook.sync(moves + [{"type": "move", "cell": ids[0], "after": ids[-2]}])
    assert len(notebook.since(before)["cells"]) == 9_999
    return notebook


def most_names():
    notebook = Notebook()
    names = [f"n{at}" for at in range(1000)]
    changes = notebook.add_and_run("first", [], names)
    for at in range(42):
        changes += notebook.add_and_run(f"c{at}", names, names)
    notebook.sync(changes)
    notebook.sync(notebook.add_and_run("extra", names, names), "notebook_full")
    expect_pin_holds_all(notebook, 43)
    expect_all_depend_on_first(notebook, 43)
    expect_pins_outlast_deletion(notebook)


def most_sources():
    """One move changes the source of as many names as a notebook can read."""
    notebook = Notebook()
    names = [f"n{at}" for at in range(1000)]
    ids = [f"{at:064}" for at in range(126)]
    adds = [notebook.add_and_run(cell, [], names)[0] for cell in ids[:2]]
    notebook.sync(adds + [notebook.add_and_run(cell, names, [])[0] for cell in ids[2:]])
    notebook.sync([{"type": "move", "cell": ids[1]}])
    assert notebook.since(1)["cells"] == [{"id": cell, "sources": dict.fromkeys(names, ids[0])} for cell in ids[2:]]


def most_text():
    """Each byte here takes six in JSON."""
    notebook = Notebook()
    code, output = "\x01" * (256 << 10), "\x01" * (1 << 20)
    for at in range(12):
        notebook.sync(notebook.add_and_run(f"c{at}", ["x"] if at else [], ["x"], code, output))
    notebook.sync(notebook.add_and_run("extra", [], [], code, output), "notebook_full")
    expect_pin_holds_all(notebook, 12)
    expect_all_depend_on_first(notebook, 12)
    deferred = notebook.since(0, "&max_output=0")["cells"][-1]["result"]
    assert deferred["output_bytes"] == 1 << 20
    assert call("GET", f"{notebook.path}/cells/c11/results/{deferred['id']}") == {"output": output}
    expect_pins_outlast_deletion(notebook)


def most_spare_results():
    """Nearly every cell has three, and one batch pushes out most of them."""
    notebook = Notebook()
    changes = []
    for at in range(9_989):
        add, upload = notebook.add_and_run(f"{at:064}", [], [])
        changes += [add] + [{**upload, "run": {**upload["run"], "stamp": stamp}} for stamp in "1234"]
    for at in range(0, len(changes), 1000):
        notebook.sync(changes[at:at + 1000])
    large = [notebook.add_and_run(f"c{at}", [], [], output="x" * (1 << 20)) for at in range(11)]
    for batch in [large[:3], large[3:10], large[10:]]:
        notebook.sync(sum(batch, []))
    assert notebook.states() == ["current"] * 10_000


def most_drafts():
    """Every change lists 100 versions, in cells where a teammate's 99 have the same code as its drafts."""
    notebook = Notebook()
    cells = [f"{at:064}" for at in range(10)]
    sources = [{"code": f"n = {n}", "reads": [], "defines": []} for n in range(100)]
    ids = [digest("", "", source["code"]) for source in sources]
    notebook.sync([{"type": "add", "cell": cell, "source": source} for cell in cells for source in sources[:99]])
    unknown = (digest(str(n)) for n in range(100_000))
    notebook.sync([
        {"type": "edit", "cell": cell, "base": ids[:at] + [next(unknown) for _ in range(100 - at)], "source": source}
        for cell in cells for at, source in enumerate(sources)])
    for cell in call("GET", notebook.path)["cells"]:
        assert [version["id"] for version in cell["versions"]] == ids


server = start()
try:
    sign_in("/join")
    chain = longest_chain()
    most_names()
    most_sources()
    most_text()
    most_spare_results()
    most_drafts()

    saved = call("GET", chain.path), chain.since(20)
    server.kill()
    server.wait()
    server = start()
    assert (call("GET", chain.path), chain.since(20)) == saved
    call("DELETE", chain.path)
    assert call("GET", chain.path)["error"] == "not_found"

    server.terminate()
    assert server.wait(20) == 0
finally:
    server.kill()
