#!/usr/bin/env python3
"""Runs two copies of the built server on one database, and fills mandates to their limits."""
import datetime
import json
import os
import subprocess
import time
import urllib.error
import urllib.request
from concurrent.futures import ThreadPoolExecutor

TOKEN = "a token for this script only"
PORTS = [int(os.environ["PORT"]), int(os.environ["PORT"]) + 1]
MAX_COLLECTIONS = 2000
MAX_SCHEDULES = 20
TODAY = datetime.datetime.now(datetime.timezone.utc).date()
# Both copies save these as they start.
HOLIDAYS = ",".join(f"{year:04}-12-25" for year in range(9999))
MANDATE = {"payer_name": "é" * 140, "email": "ann@example.com", "currency": "EUR",
           "notice_days": 365, "tolerance_percent": 100}


def call(copy, method, path, body=None, expected=200):
    request = urllib.request.Request(
        f"http://127.0.0.1:{PORTS[copy % 2]}{path}", method=method,
        data=None if body is None else json.dumps(body).encode(),
        headers={"authorization": f"Bearer {TOKEN}", "content-type": "application/json"})
    try:
        reply = urllib.request.urlopen(request, timeout=60)
    except urllib.error.HTTPError as refusal:
        reply = refusal
    text = reply.read()
    assert reply.status == expected, (method, path, reply.status, text)
    return json.loads(text)


def wait_for(what, is_done):
    deadline = time.monotonic() + 120
    while not is_done():
        assert time.monotonic() < deadline, f"gave up waiting for {what}"
        time.sleep(0.2)


def is_up(port):
    try:
        return urllib.request.urlopen(f"http://127.0.0.1:{port}/healthz", timeout=5).status == 200
    except OSError:
        return False


def add_mandate():
    return call(0, "POST", "/mandates", MANDATE, 201)["id"]


def add_collection(copy, mandate, date, expected=201):
    body = {"amount_cents": 99_999_999_999, "requested_date": str(date)}
    return call(copy, "POST", f"/mandates/{mandate}/collections", body, expected)


def add_monthly(mandate, first):
    terms = {"amount_cents": 100, "first_date": str(first), "every": "month"}
    return call(0, "POST", f"/mandates/{mandate}/schedules", terms, 201)["id"]


def set_day(schedule, day):
    return call(day, "PUT", f"/schedules/{schedule}/day", {"day": day})


def with_status(status):
    return call(0, "GET", f"/collections?status={status}")["items"]


def read_logs():
    return "".join(open(f"{port}.log").read() for port in PORTS)


def each_notice_is_mailed_once(pool):
    soon = TODAY + datetime.timedelta(days=7)
    ids = list(pool.map(lambda i: add_collection(i, add_mandate(), soon)["id"], range(50)))
    wait_for("the notices", lambda: len(with_status("noticed")) == len(ids))
    log = read_logs()
    for id in ids:
        notices = call(id, "GET", f"/collections/{id}/notices")["items"]
        assert [notice["delivery"] for notice in notices] == ["delivered"], notices
        assert log.count(f"notice of collection {id}.") == 1, id


def revisions_race_the_mailing_job(pool):
    mandate = add_mandate()
    ids = [add_collection(0, mandate, TODAY + datetime.timedelta(days=7))["id"] for _ in range(4)]

    def keep_moving(id):
        for turn in range(150):
            date = TODAY + datetime.timedelta(days=7 + turn)
            call(turn, "PATCH", f"/collections/{id}", {"requested_date": str(date)})

    list(pool.map(keep_moving, ids))
    wait_for("the last notices", lambda: with_status("awaiting_notice") == [])
    assert "40P01" not in read_logs(), "a route and a job deadlocked"


def a_full_mandate_still_works(pool):
    mandate = add_mandate()
    schedule = add_monthly(mandate, "9000-01-01")
    ids = list(pool.map(lambda i: add_collection(i, mandate, "9999-12-31")["id"],
                        range(MAX_COLLECTIONS)))
    add_collection(0, mandate, "9999-12-31", expected=409)
    assert set_day(schedule, 31)["is_blocked"]

    path = f"/collections/{ids[-1]}"
    call(1, "PATCH", path, {"requested_date": str(TODAY + datetime.timedelta(days=7))})
    wait_for("its notice", lambda: call(0, "GET", path)["status"] == "noticed")
    call(0, "PUT", f"/mandates/{mandate}/email", {"email": "ann@example.org"})
    call(1, "POST", f"/mandates/{mandate}/cancel", {})
    assert with_status("awaiting_notice") == []


def count(query):
    total, after = 0, ""
    while True:
        page = call(0, "GET", f"/collections?{query}{after}")
        total += len(page["items"])
        if "next" not in page:
            return total
        after = f"&after={page['next']}"


def schedules_fill_a_mandate(pool):
    """With a year's notice, each weekly schedule begins with some 78 collections."""
    mandate = add_mandate()
    list(pool.map(lambda i: add_collection(i, mandate, "9999-12-31"), range(470)))
    first = str(TODAY + datetime.timedelta(days=1))
    terms = {"amount_cents": 100, "first_date": first, "every": "week"}
    path = f"/mandates/{mandate}/schedules"
    ids = list(pool.map(lambda i: call(i, "POST", path, terms, 201)["id"], range(MAX_SCHEDULES)))
    call(0, "POST", path, terms, 409)
    assert count(f"mandate_id={mandate}") == MAX_COLLECTIONS
    schedules = call(1, "GET", f"/schedules?mandate_id={mandate}")["items"]
    assert [schedule["is_blocked"] for schedule in schedules] == [True] * MAX_SCHEDULES

    # These race each other, and the job that's mailing the notices.
    def reprice_and_end(id):
        price = {"amount_cents": 99_999_999_999, "from_date": first}
        call(id, "PUT", f"/schedules/{id}/amount", price)
        call(id + 1, "POST", f"/schedules/{id}/end", {"last_date": first})
        made = call(id, "GET", f"/collections?schedule_id={id}")["items"]
        assert {item["amount_cents"] for item in made} == {99_999_999_999}
        assert [item["scheduled_date"] for item in made if item["status"] != "cancelled"] == [first]

    list(pool.map(reprice_and_end, ids))
    assert "40P01" not in read_logs(), "a route and a job deadlocked"


def days_change_on_both_copies(pool):
    """With a year's notice, each monthly schedule begins with some 18 collections."""
    mandate = add_mandate()
    first = str(TODAY + datetime.timedelta(days=1))
    ids = [add_monthly(mandate, first) for _ in range(3)]

    # Each schedule's three changes race each other, and the job that's mailing the notices.
    list(pool.map(lambda change: set_day(*change), [(id, day) for id in ids for day in (2, 15, 26)]))
    for id in ids:
        day = call(id, "GET", f"/schedules/{id}")["day"]
        made = call(id, "GET", f"/collections?schedule_id={id}")["items"]
        months = [int(item["scheduled_date"][:4]) * 12 + int(item["scheduled_date"][5:7]) for item in made]
        assert months == list(range(months[0], months[0] + len(made))), made
        assert made[0]["requested_date"] == first, made
        assert all(item["requested_date"] == f"{item['scheduled_date'][:8]}{day:02}" for item in made[1:]), made
    assert "40P01" not in read_logs(), "a route and a job deadlocked"


def start(port):
    settings = {"PORT": str(port), "API_TOKEN": TOKEN, "SMTP": "log", "HOLIDAYS": HOLIDAYS,
                "CREDITOR_NAME": "Acme Water", "MAIL_FROM": "billing@acme.example"}
    with open(f"{port}.log", "w") as log:
        return subprocess.Popen([os.environ["PROGRAM"]], env={**os.environ, **settings},
                                stdout=log, stderr=log)


servers = [start(port) for port in PORTS]
try:
    wait_for("the servers", lambda: all(map(is_up, PORTS)))
    with ThreadPoolExecutor(4) as pool:
        each_notice_is_mailed_once(pool)
        revisions_race_the_mailing_job(pool)
        a_full_mandate_still_works(pool)
        days_change_on_both_copies(pool)
        schedules_fill_a_mandate(pool)
finally:
    for server in servers:
        server.terminate()
    for server in servers:
        server.wait()
