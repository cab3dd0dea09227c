#!/usr/bin/env python3
"""Starts the built server on data that was saved before rulings had conditions.

It has one approved ruling, MAT 140 → MATH 101 for 4 credits, and the registrar's list of MAT 140.
"""
import os
import pathlib
import subprocess

from large_book import Client, serving

os.mkdir("data", 0o700)
archive = pathlib.Path(__file__).parent / "old_data" / "before_conditions.tar.gz"
subprocess.run(["tar", "-xzf", archive, "--no-same-owner", "-C", "data"], check=True)

with serving() as registrar:
    [ruling] = Client().call("book/list")
    assert not any(ruling["equivalence"]["conditions"].values())

    [saved] = registrar.call("saved_lists/mine")
    linked = Client().call("evaluation/check", taken_ids=saved["taken_ids"])
    assert saved["credits"] == linked["credits"] == 4 and linked["assumptions"] == []

    seen = registrar.call("rulings/detail", id=ruling["id"])["ruling"]
    registrar.call("decisions/end", seen=seen, last_year=2023, reason="Changed")
    assert registrar.call("saved_lists/mine")[0]["credits"] == 4
