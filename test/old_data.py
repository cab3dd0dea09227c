#!/usr/bin/env python3
"""Starts the built server on data that earlier releases saved."""
import contextlib
import os
import pathlib
import shutil
import subprocess

from built_server import Client, serving, signed_in


@contextlib.contextmanager
def serving_from(name):
    os.mkdir("data", 0o700)
    archive = pathlib.Path(__file__).parent / "old_data" / f"{name}.tar.gz"
    subprocess.run(["tar", "-xzf", archive, "--no-same-owner", "-C", "data"], check=True)
    with serving() as registrar:
        yield registrar
    shutil.rmtree("data")


# This has one approved ruling, MAT 140 → MATH 101 for 4 credits, and the registrar's list of MAT 140.
with serving_from("before_conditions") as registrar:
    [ruling] = Client().call("book/list")
    assert not any(ruling["equivalence"]["conditions"].values())

    [saved] = registrar.call("saved_lists/mine")
    linked = Client().call("evaluation/check", taken_ids=saved["taken_ids"])
    assert saved["credits"] == linked["credits"] == 4 and linked["assumptions"] == []

    seen = registrar.call("rulings/detail", id=ruling["id"])["ruling"]
    registrar.call("decisions/end", seen=seen, last_year=2023, reason="Changed")
    assert registrar.call("saved_lists/mine")[0]["credits"] == 4

# This has Cho's approved ruling, CHM 151 → CHEM 101 for 3 credits, and the registrar's list of CHM 151.
with serving_from("before_labs") as registrar:
    chem_101, chem_101l, chm_151 = 3, 4, 5
    [ruling] = Client().call("book/list")
    assert ruling["equivalence"].get("lab") is None

    [saved] = registrar.call("saved_lists/mine")
    assert saved["credits"] == Client().call("evaluation/check", taken_ids=[chm_151])["credits"] == 3

    seen = registrar.call("rulings/detail", id=ruling["id"])["ruling"]
    registrar.call("decisions/end", seen=seen, last_year=2023, reason="It now has a lab.")
    id = signed_in("cho@example.com").call("proposals/propose", proposal={
        "outside_ids": [chm_151], "home_id": chem_101, "lab_id": chem_101l, "conditions": {"first_year": 2024},
    })
    registrar.call("decisions/approve", seen=registrar.call("rulings/detail", id=id)["ruling"], above=None)
    assert Client().call("evaluation/check", taken_ids=[chm_151], marks=[[chm_151, {"year": 2024}]])["credits"] == 4
