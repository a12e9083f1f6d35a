#!/usr/bin/env python3
"""Fills one course to its quotas on the built server, and sends every route its largest request.

It takes about a minute. Run it in an empty folder, with the program's path in PROGRAM and a
free port in PORT.
"""
import http.client
import json
import os
import subprocess
import time
from concurrent.futures import ThreadPoolExecutor

SECTIONS, PARTS, LEARNERS, INVITATIONS, CATCH_UPS = 500, 4, 1000, 1000, 1000
TEXT = "x" * 4400  # With the corrections, this brings the course close to its 10 MB.
WEEK = ["mon", "tue", "wed", "thu", "fri", "sat", "sun"]
slowest = {}


def call(token, method, path, body=None, status=200, label=None, source="127.0.0.1"):
    connection = http.client.HTTPConnection(
        "127.0.0.1", int(os.environ["PORT"]), timeout=60, source_address=(source, 0))
    headers = {"content-type": "application/json"}
    if token:
        headers["authorization"] = f"Bearer {token}"
    began = time.monotonic()
    connection.request(method, path, None if body is None else json.dumps(body), headers)
    response = connection.getresponse()
    reply = response.read()
    connection.close()
    if label:
        slowest[label] = max(slowest.get(label, 0), time.monotonic() - began)
    assert response.status == status, (method, path, response.status, reply[:300])
    return json.loads(reply) if reply else None


def start():
    with open("server.log", "a") as log:
        server = subprocess.Popen([os.environ["PROGRAM"]], stdout=subprocess.PIPE, stderr=log)
    assert server.stdout.readline(), "the server didn't start"
    return server


def sign_up(name, source="127.0.0.1"):
    login = {"name": name, "password": "a long password"}
    return call(None, "POST", "/join", login, source=source)["token"]


def section(key, parts, **more):
    return {"kind": "section", "key": key, "title": key, "parts": parts, **more}


def correction(number):
    return {"kind": "correction", "section": f"s{number // PARTS}", "part": number % PARTS + 1,
            "note": "fixed", "replacement": {"text": "fixed", "minutes": 1},
            "catch_up": {"text": "what changed", "minutes": 1}}


def move(key, before=None):
    return {"kind": "move", "section": key, "before": before}


def draft(editor, course, change):
    created = call(editor, "POST", f"{course}/drafts", change, 201, "draft")
    return f"{course}/drafts/{created['id']}"


def publish(editor, course, change, case=""):
    path = draft(editor, course, change)
    preview = call(editor, "GET", f"{path}/preview", label=f"preview{case}")
    call(editor, "POST", f"{path}/publish", {"confirmation": preview["confirmation"]},
         label=f"publish{case}")
    return preview


def enroll(course, name, minutes, days, source="127.0.0.1"):
    token = sign_up(name, source)
    commute = {"minutes": minutes, "time_zone": "America/New_York", **days}
    call(token, "PUT", f"{course}/enrollment", commute, 201, "enroll")
    return token


def fill_drafts(editor):
    course = "/courses/" + call(editor, "POST", "/courses", {"title": "Drafts"}, 201)["id"]
    change = section("big", [{"text": "x" * 99_000, "minutes": 1}] * 10)
    paths = [draft(editor, course, change) for _ in range(10)]
    assert call(editor, "POST", f"{course}/drafts", change, 409)["error"] == "too_many_drafts"
    assert len(call(editor, "GET", paths[0], label="show draft")["parts"]) == 10
    assert len(call(editor, "GET", f"{paths[0]}/preview", label="preview")["draft"]["parts"]) == 10
    for path in paths:
        call(editor, "DELETE", path, status=204)
    for number in range(10):
        publish(editor, course, {**change, "key": f"big{number}"})
    assert call(editor, "GET", draft(editor, course, change) + "/preview", status=409)["error"] == "course_full"


def fill_course(editor):
    """Returns the course, a learner with the longest installment that there can be, and the others."""
    course = "/courses/" + call(editor, "POST", "/courses", {"title": "Tides"}, 201)["id"]
    for number in range(SECTIONS):
        needs = [f"s{earlier}" for earlier in range(max(0, number - 50), number)]
        parts = [{"text": TEXT, "minutes": 1}] * PARTS
        publish(editor, course, section(f"s{number}", parts, prerequisites=needs))

    reader = enroll(course, "reader", 1440, {})
    first = call(reader, "POST", f"{course}/installments", status=201, label="collect")
    assert len(first["items"]) == 1440
    for number in range(CATCH_UPS - 1):
        publish(editor, course, correction(number))

    # A minute a week gives the longest plan. Sign-ups are limited by address, so these use several.
    def join(number):
        return enroll(course, f"learner{number}", 1, {"days": ["mon"]}, f"127.0.0.{2 + number % 4}")

    with ThreadPoolExecutor(4) as pool:
        others = list(pool.map(join, range(LEARNERS - 1)))
    full = call(editor, "PUT", f"{course}/enrollment", {"minutes": 1}, 409)
    assert full["error"] == "too_many_learners"

    last = correction(CATCH_UPS - 1)
    last["replacement"]["minutes"] = 2
    assert publish(editor, course, last)["needs_catch_up"] == ["reader"]
    for change in [move("s0"), move(f"s{SECTIONS - 1}", "s0")]:
        refused = call(editor, "GET", draft(editor, course, change) + "/preview", status=409)
        assert refused["error"] == "prerequisite_comes_later"
    return course, reader, first, others


def fill_timetables(editor, learners):
    """Gives each learner the longest queue, and the timetables that take longest to plan."""
    course = "/courses/" + call(editor, "POST", "/courses", {"title": "Timetables"}, 201)["id"]
    enrollment = f"{course}/enrollment"
    for number in range(SECTIONS):
        publish(editor, course, section(f"s{number}", [{"text": "x", "minutes": 2}] * PARTS))
    for token in learners:
        call(token, "PUT", enrollment, {"minutes": 2, "time_zone": "America/New_York"}, 201)
        date = call(token, "POST", f"{course}/installments", status=201)["date"]
        call(token, "DELETE", enrollment, status=204)
    for _ in range(CATCH_UPS):
        publish(editor, course, {**correction(0), "catch_up": {"text": "x", "minutes": 2}})

    # In the first, each stretch waits for up to seven rides. The second takes 57 years, and summer
    # time skips a ride of each every year.
    waiting = [{"days": [day], "at": at, "minutes": 2 if at == "23:00" and index % 2 == 0 else 1}
               for index, day in enumerate(WEEK) for at in ["02:00", "02:30", "03:00", "23:00"]]
    weekly = [{"days": ["sun"], "at": at, "minutes": 2 if at == "03:00" else 1}
              for at in ["02:00", "02:20", "02:40", "03:00"]]
    for name, rides in [("waiting", waiting), ("weekly", weekly)]:
        for token in learners:
            plan = call(token, "PUT", enrollment, {"rides": rides}, label=f"enroll, {name}")
        assert plan["rides"] == rides and plan["finishing_date"] == plan["upcoming"][-1]["date"]
        assert len(plan["upcoming"]) == SECTIONS * PARTS - 1 + CATCH_UPS
        publish(editor, course, {**correction(0), "catch_up": None}, f", {name}")

        # Everyone has begun s0, so at the end it makes a catch-up of every other section.
        assert len(publish(editor, course, move("s0"), f" move, {name}")["needs_catch_up"]) == LEARNERS
        publish(editor, course, {**correction(0), "catch_up": None}, f" when all are behind, {name}")
        assert publish(editor, course, move("s0", "s1"), f" move, {name}")["needs_catch_up"] == []
    assert call(token, "GET", f"{course}/installments/{date}/1", label="show ride")["ride"] == 1

    # This withdraws all 1,000 catch-ups from everyone, which makes room for its own.
    edition = call(editor, "GET", f"{course}/sections/s0", label="show section")["edition"]
    change = {**correction(0), "written_from": edition, "withdraws_catch_ups": True}
    preview = publish(editor, course, change, " withdrawal")
    assert len(preview["needs_catch_up"]) == len(preview["finishing_date_moves"]) == LEARNERS
    items = [item for ride in call(token, "GET", enrollment)["upcoming"] for item in ride["items"]]
    assert sum(item["kind"] == "correction" for item in items) == 1


def fill_invitations(editor, course):
    """Invites as many as there may be, none of whom is taking the full course."""
    def invite(number):
        sign_up(f"guest{number}", f"127.0.0.{6 + number % 4}")
        call(editor, "PUT", f"{course}/learners/guest{number}", status=204, label="invite")

    call(editor, "PUT", f"{course}/admission", {"by_invitation": True}, 204, "admission")
    with ThreadPoolExecutor(4) as pool:
        list(pool.map(invite, range(INVITATIONS)))
    assert call(editor, "PUT", f"{course}/learners/reader", status=409)["error"] == "too_many_invitations"


def list_learners(editor, course):
    names, cursor = [], ""
    while cursor is not None:
        page = call(editor, "GET", f"{course}/learners?limit=200&from={cursor}", label="list learners")
        names += [line["name"] for line in page["items"]]
        cursor = page["next"]
    return names


server = start()
try:
    editor = sign_up("editor")
    fill_drafts(editor)
    course, reader, first, others = fill_course(editor)
    fill_timetables(editor, [reader] + others)
    fill_invitations(editor, course)

    server.kill()
    server.wait()
    began = time.monotonic()
    server = start()
    slowest["restart"] = time.monotonic() - began

    again = call(reader, "GET", f"{course}/installments/{first['date']}", label="show installment")
    assert again["items"] == first["items"] and len(again["corrections"]) == CATCH_UPS
    listed = call(reader, "GET", f"{course}/installments", label="list installments")
    assert listed["items"][0]["corrections"] == CATCH_UPS
    assert len(call(reader, "GET", f"{course}/enrollment", label="plan")["upcoming"]) == 2
    assert len(call(reader, "GET", course, label="outline")["sections"]) == SECTIONS
    names = list_learners(editor, course)
    assert names == sorted(set(names)) and len(names) == LEARNERS + INVITATIONS
    call(editor, "DELETE", f"{course}/learners/reader", status=204, label="remove")
    assert call(reader, "GET", f"{course}/installments/{first['date']}") == again
    for label, seconds in slowest.items():
        print(f"{label}: {seconds:.3f} s")
finally:
    server.kill()
    server.wait()
