#!/usr/bin/env python3
"""Fills the built server with a large book, and checks the longest transcript against it.

Then it corrects a course that many rulings name, gives a course a ruling for every year, pastes the
longest sheet, and disables a registrar with many invitations.
"""
import random
import time

from built_server import Client, invite, invited, serving

RULINGS, COLLEGES, COURSES_EACH, TICKED = 1500, 6, 300, 100
NAMING_ONE_COURSE, INVITATIONS, LISTS = 500, 500, 20
PASTED_ROWS, PASTED_BYTES = 500, 300_000


def add_courses(registrar, provider):
    pasted = "\n".join(f"C {number},A course,3" for number in range(COURSES_EACH))
    registrar.call("courses/add_pasted", provider_id=provider, pasted=pasted)
    offering = registrar.call("courses/offering", provider_id=provider)
    return [listed["course"]["id"] for listed in offering["courses"]]


def fill_book(registrar):
    """Returns the rulings in order, of which half have a lab, and one college's courses."""
    department = registrar.call("providers/add", kind="department", name="Everything")
    adviser, homes = invited(registrar, "mia", "adviser", department), add_courses(registrar, department)
    colleges = [
        add_courses(registrar, registrar.call("providers/add", kind="college", name=f"College {n}"))
        for n in range(COLLEGES)
    ]
    book = dict.fromkeys(
        (frozenset(random.sample(random.choice(colleges), random.randint(1, 3))), random.choice(homes))
        for _ in range(RULINGS)
    )
    book = [
        (outside, home, random.choice([lab for lab in homes[:30] if lab != home]) if at % 2 else None)
        for at, (outside, home) in enumerate(book)
    ]
    for outside, home, lab in book:
        proposal = {"outside_ids": list(outside), "home_id": home, "lab_id": lab, "rationale": "x" * 500}
        detail = registrar.call("rulings/detail", id=adviser.call("proposals/propose", proposal=proposal))
        registrar.call("decisions/approve", seen=detail["ruling"], above=None)
    return book, colleges[0]


def expected_result(book, taken):
    """Returns the home courses of the rulings that apply, and all that she receives."""
    left, homes, received = set(taken), [], []
    for outside, home, lab in book:
        if outside <= left and home not in received:
            left -= outside
            homes.append(home)
            received += [home] if lab is None or lab in received else [home, lab]
    return homes, received


def check_result(found, homes, received):
    assert homes and [award["equivalence"]["home"]["id"] for award in found["awards"]] == homes
    assert [given["course"]["id"] for given in found["received"]] == received
    assert found["credits"] == 3 * len(received)


def timed(client, route, **arguments):
    start = time.monotonic()
    result = client.call(route, **arguments)
    print(f"{route}: {(time.monotonic() - start) * 1000:.0f} ms")
    return result


def check_book(registrar):
    book, courses = fill_book(registrar)
    assert len(timed(registrar, "rulings/list")) == len(book)

    # Moving the last ruling to the top renumbers every one.
    order = timed(registrar, "priority/list")
    timed(registrar, "priority/move", id=order[-1]["ruling"]["id"], above=order[0]["ruling"]["id"])
    book.insert(0, book.pop())

    taken = random.sample(courses, TICKED)
    check_result(timed(Client(), "evaluation/check", taken_ids=taken), *expected_result(book, taken))

    # Each failed course makes near misses of the rulings that it alone keeps from her.
    marks = [[id, {"grade": grade, "year": 2020}] for id, grade in zip(taken, ["f", "d"] * TICKED)]
    homes, received = expected_result(book, taken[1::2])
    check_result(timed(Client(), "evaluation/check", taken_ids=taken, marks=marks), homes, received)

    for _ in range(LISTS):
        registrar.call("saved_lists/save", taken_ids=taken, name="A list", marks=marks)
    lists = timed(registrar, "saved_lists/mine")
    assert [[course["id"] for course in saved["received"]] for saved in lists] == [received] * LISTS


def check_correction(registrar):
    department = registrar.call("providers/add", kind="department", name="Electives")
    adviser = invited(registrar, "eli", "adviser", department)
    was = {"code": "E 1", "title": "x" * 120, "credits": 3}
    home = adviser.call("courses/add", provider_id=department, details=was)
    ids = [
        adviser.call("proposals/propose", proposal={
            "outside_ids": [course["id"]], "home_id": home, "rationale": "x" * 1000,
        })
        for course in adviser.call("courses/list", kind="college")[:NAMING_ONE_COURSE]
    ]
    now = {"code": "E 2", "title": "y" * 120, "credits": 30}
    timed(registrar, "courses/correct", id=home, change={"was": was, "now": now})
    lengths = [len(adviser.call("rulings/detail", id=id)["history"]) for id in ids]
    assert lengths == [2] * NAMING_ONE_COURSE


def check_every_year(registrar):
    """Ends each ruling at its first year, to make room for the next."""
    department = registrar.call("providers/add", kind="department", name="Annals")
    adviser = invited(registrar, "ada", "adviser", department)
    college = registrar.call("providers/add", kind="college", name="Old College")
    details = {"code": "A 1", "title": "Annals", "credits": 3}
    home, course = (adviser.call("courses/add", provider_id=id, details=details) for id in (department, college))
    ids = {}
    for year in range(1950, 2101):
        proposal = {"outside_ids": [course], "home_id": home, "conditions": {"minimum": "c", "first_year": year}}
        id = ids[year] = adviser.call("proposals/propose", proposal=proposal)
        registrar.call("decisions/approve", seen=registrar.call("rulings/detail", id=id)["ruling"], above=None)
        seen = registrar.call("rulings/detail", id=id)["ruling"]
        registrar.call("decisions/end", seen=seen, last_year=year, reason="x" * 1000)

    def check(**mark):
        return timed(Client(), "evaluation/check", taken_ids=[course], marks=[[course, mark]])

    assert [award["id"] for award in check(year=1999)["awards"]] == [ids[1999]]
    misses = check(grade="d")["near_misses"]["begun"]
    assert [miss["ruling"]["id"] for miss in misses] == [ids[year] for year in range(time.gmtime().tm_year, 2101)]


def check_paste(registrar):
    """Pads the most rows with blank lines, each of which is read by itself."""
    college = registrar.call("providers/add", kind="college", name="Pasted College")
    rows = "".join(f'P {number},"{"x" * 120}",3\n' for number in range(PASTED_ROWS))
    pasted = rows.rjust(PASTED_BYTES, "\n")
    assert timed(registrar, "courses/add_pasted", provider_id=college, pasted=pasted) == PASTED_ROWS


def check_invitations(registrar):
    ann = invited(registrar, "ann", "registrar")
    ids = {person["name"]: person["id"] for person in registrar.call("people/list")}
    for number in range(INVITATIONS):
        invite(ann, f"guest{number}", "visitor")
    timed(registrar, "people/set_disabled", id=ids["ann"], is_disabled=True)
    assert {person["name"] for person in registrar.call("people/list")} == set(ids)


if __name__ == "__main__":
    random.seed(1)
    with serving() as first_registrar:
        for check in check_book, check_correction, check_every_year, check_paste, check_invitations:
            check(first_registrar)
