#!/usr/bin/env python3
"""Opens a store from the last build that took an @ in an account's name, and saved inputs unsorted.

stores/before-name-rules.tar.gz is that build's data folder, after `fill` had been run against it.
"""
from client import Notebook, call, digest, sign_in, start, unpack

name = "bo@example.com"
stray = {"type": "result", "cell": "note", "run": {
    "version": digest("", "", "# note"), "inputs": {"b": digest("b"), "a": digest("a")}, "stamp": "1", "output": ""}}


def fill():
    sign_in("/join", name)
    notebook = Notebook()
    notebook.sync(notebook.add_and_run("load", [], ["x"]) + notebook.add_and_run("note", [], [], "# note")[:1] + [stray])
    notebook.pin("load", notebook.latest_result["x"])
    expect_as_filled(notebook)


def expect_as_filled(notebook):
    load, note = (cell["result"] for cell in call("GET", notebook.path)["cells"])
    assert (load["state"], load["pinned"]) == ("current", True)
    assert (note["reason"], note["name"], list(note["inputs"])) == ("wrong_inputs", "b", ["b", "a"])
    assert notebook.since(2) == {"revision": 2, "cells": []}


def check():
    assert call("POST", "/join", {"name": name, "password": "another password"})["error"] == "bad_name"
    sign_in("/login", name)
    [notebook] = (Notebook(listed["id"]) for listed in call("GET", "/notebooks")["notebooks"])
    expect_as_filled(notebook)

    # A new upload goes by today's rule, and tablets are told.
    notebook.sequence = 2
    assert notebook.sync([stray])["results"][0]["name"] == "a"
    assert [cell["result"]["name"] for cell in notebook.since(2)["cells"]] == ["a"]


if __name__ == "__main__":
    unpack("before-name-rules")
    server = start()
    try:
        check()
    finally:
        server.kill()
