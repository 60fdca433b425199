#!/usr/bin/env python3
"""Opens a store that was written by the last build without revisions, catches up on it and pins a result.

stores/before-revisions.tar.gz is that build's data folder, after `fill` had been run against it.
"""
from client import Notebook, call, sign_in, start, unpack


def first_batch(notebook):
    return (notebook.add_and_run("load", [], ["x"], "x = 1", "é")
            + notebook.add_and_run("plot", ["x"], [], "plot(x)", "x" * 150_000)
            + notebook.add_and_run("note", [], [], "# note")[:1])


def fill():
    sign_in("/join")
    plots, _empty = Notebook(), Notebook()
    plots.sync(first_batch(plots))


def outline(reply):
    return [(cell["id"], list(cell)[1:], cell["result"].get("reason"), "output" in cell["result"])
            for cell in reply["cells"]]


def check():
    sign_in("/login")
    plots, empty = (Notebook(listed["id"]) for listed in call("GET", "/notebooks")["notebooks"])
    whole = call("GET", plots.path)
    assert whole["revision"] == 1
    assert plots.since(0) == {"revision": 1, "order": ["load", "plot", "note"], "cells": whole["cells"]}
    assert plots.sync(first_batch(plots))["is_repeat"]
    assert plots.since(1) == {"revision": 1, "cells": []}

    plots.edit(0, "x = 2")
    assert outline(plots.since(1)) == [
        ("load", ["versions", "result"], "code_changed", False), ("plot", ["result"], "input_stale", False)]
    plots.edit(0, "x = 1")
    for reply in [plots.since(1), plots.since(2)]:
        assert reply["revision"] == 3 and "order" not in reply
        assert outline(reply) == [("load", ["versions", "result"], None, False), ("plot", ["result"], None, False)]
    assert plots.since(0) == {"revision": 3, "order": ["load", "plot", "note"], "cells": whole["cells"]}

    load = whole["cells"][0]["result"]
    assert "pinned" not in load
    plots.pin("load", load["id"])
    assert call("GET", plots.path)["cells"][0]["result"] == {**load, "pinned": True}
    assert outline(plots.since(3)) == [("load", ["result"], None, False)]

    assert empty.since(0) == {"revision": 1, "cells": []}
    assert Notebook().since(0) == {"revision": 0, "cells": []}


if __name__ == "__main__":
    unpack("before-revisions")
    server = start()
    try:
        check()
    finally:
        server.kill()
