#!/usr/bin/env python3
"""Fills the built server with a large forum, and checks its answers before and after a restart.

The forum has 10,000 queries, a research list at its limit, and a long thread of the longest
replies. Then a duplicate is flooded with more than a request usually has the memory to hold, and
its replies are moved. A newcomer marks thousands of matches as seen, and last, one author's flood is
removed at once. Each timing is printed, and none is judged, since machines differ.
"""
import contextlib
import json
import os
import re
import subprocess
import time
import urllib.error
import urllib.request
import uuid
from concurrent.futures import ThreadPoolExecutor

ADMIN = {"email": "admin@example.com", "password": "a-long-password"}
COUNTIES = ["Kent, England", "Yorkshire, England", "Cork, Ireland", "Ross, Ohio"]

# No two of these 125 surnames share a code.
SURNAMES = [f"{a}a{b}e{c}" for a in "BCDFG" for b in "bdlmr" for c in "bdlmr"]

browser = urllib.request.build_opener(
    urllib.request.ProxyHandler({}), urllib.request.HTTPCookieProcessor()
)


def call(name, /, **arguments):
    request = urllib.request.Request(
        f"{os.environ['URL']}/_calls/{name}",
        json.dumps(arguments).encode(),
        {
            "content-type": "application/json",
            "origin": os.environ["URL"],
            "idempotency-key": str(uuid.uuid4()),
        },
    )
    with browser.open(request, timeout=60) as reply:
        return json.loads(reply.read() or "null")


def timed(name, **arguments):
    start = time.monotonic()
    result = call(name, **arguments)
    print(f"{(time.monotonic() - start) * 1000:5.0f} ms  {name} {arguments!s:.100}")
    return result


@contextlib.contextmanager
def running_server():
    settings = {
        "ADMIN_EMAIL": ADMIN["email"],
        "ADMIN_PASSWORD": ADMIN["password"],
        "DATA": "data",
        "SMTP": "log",
    }
    with open("server.log", "a") as log:
        server = subprocess.Popen([os.environ["PROGRAM"]], env=os.environ | settings, stderr=log)
    try:
        wait_until_healthy()
        call("account/sign_in", **ADMIN)
        yield
    finally:
        server.terminate()
        server.wait()


def wait_until_healthy():
    for _ in range(600):
        with contextlib.suppress(urllib.error.URLError, ConnectionError):
            return browser.open(f"{os.environ['URL']}/healthz").close()
        time.sleep(0.1)
    raise SystemExit("The server didn't start.")


def join(name):
    details = {"name": name, "email": f"{name}@example.com", "password": "a-long-password"}
    call("account/join", code=None, **details)
    for _ in range(600):
        with open("server.log") as log:
            if mailed := re.search(r"mail: +(\w{4}-\w{4}-\w{4})", log.read()):
                return call("account/join", code=mailed[1], **details)
        time.sleep(0.1)
    raise SystemExit("No code was mailed.")


def line(number, first_year, last_year):
    return {
        "surname": SURNAMES[number % 125],
        "county": COUNTIES[number // 125 % 4],
        "first_year": first_year,
        "last_year": last_year,
    }


def ask(number):
    """Each of the 500 families has 20 queries, one for each decade from 1700."""
    decade = 1700 + number // 500 * 10
    body = "Baptized at the parish church. " * 30 + f"Folio {number:05}"
    question = {"line": line(number, decade, decade + 9), "title": "Who?", "body": body}
    call("threads/ask", question=question)


def fill():
    with ThreadPoolExecutor(16) as pool:
        list(pool.map(ask, range(10_000)))
    for number in range(200):
        call("research/add", line=line(number, 1759, 1850))
    for _ in range(100):
        call("replies/add", thread=1, body="𝔄" * 10_000)


def check():
    # Each of the 200 lines touches the eleven decades from 1750 to 1850.
    front = timed("front_page/get", shelf="waiting", line=None, page=1)
    assert (front["waiting_count"], len(front["cards"])) == (2200, 20)
    for surname, words, total in [
        ("", "", 10_000),
        ("Bobbibb", "", 80),
        ("", "folio 00042", 1),
        ("", "County Cork", 2500),
        ("", "- " * 96 + "Co. Cork", 2500),  # as long as a search can be
    ]:
        found = timed("browse/search", scope="everything", surname=surname, words=words, page=1)
        assert found["paging"]["total"] == total, found["paging"]
    assert timed("browse/search", scope="mine", surname="", words="", page=1)["threads"]
    assert timed("replies/list", thread=1, page=1)["paging"]["total"] == 100


def check_flooded_thread():
    """Its 7,000 replies come to 280 MB. They can still be moved, answered, read and removed."""
    question = {"line": line(0, 2000, 2000), "title": "Who?", "body": "Asked twice"}
    duplicate = call("threads/ask", question=question)
    with ThreadPoolExecutor(16) as pool:
        body = "𝔄" * 10_000
        list(pool.map(lambda _: call("replies/add", thread=duplicate, body=body), range(7000)))
    plan = timed("duplicates/plan", duplicate=duplicate, kept=2)
    assert plan["reply_count"] == 7000
    timed("duplicates/remove", seen=plan["duplicate"], kept=2)
    join("ann")
    timed("replies/add", thread=2, body="Try Wye.")
    assert timed("replies/list", thread=2, page=351)["replies"][-1]["body"] == "Try Wye."
    call("account/sign_in", **ADMIN)
    call("threads/remove", seen=timed("threads/one", number=2)["thread"])


def mark_all_as_seen():
    """Ann's 200 lines match all 20 queries of each family, but for any that has been removed."""
    call("account/sign_in", email="ann@example.com", password="a-long-password")
    for number in range(200):
        call("research/add", line=line(number, 1700, 1899))
    front = timed("front_page/get", shelf="new", line=None, page=1)
    waiting = front["waiting_count"]
    assert 3999 <= waiting == front["new_count"] == len(front["to_mark"])

    # This is nearly as long a list as a request can hold.
    timed("sightings/mark", threads=front["to_mark"] + list(range(100_000, 340_000)))
    front = timed("front_page/get", shelf="new", line=None, page=1)
    assert (front["waiting_count"], front["new_count"], front["cards"]) == (waiting, 0, [])
    call("account/sign_in", **ADMIN)


def remove_a_flood():
    """Ann is made a moderator, so that she can post as much as anyone could before the allowance.

    Her replies are in 80 MB of someone else's queries, and each of those has to be saved again.
    """
    question = {"line": line(0, 2000, 2000), "title": "Who?", "body": "𝔄" * 10_000}
    ann = next(person["id"] for person in call("people/list") if person["name"] == "ann")
    call("people/set_role", id=ann, role="moderator")
    with ThreadPoolExecutor(16) as pool:
        threads = list(pool.map(lambda _: call("threads/ask", question=question), range(2000)))
        call("account/sign_in", email="ann@example.com", password="a-long-password")
        list(pool.map(lambda number: call("replies/add", thread=number, body="Buy"), threads))
        list(pool.map(ask, range(3000)))
    call("account/sign_in", **ADMIN)
    call("people/set_disabled", id=ann, is_disabled=True)
    plan = timed("bulk_removal/plan", post={"thread": threads[0], "reply": 1})
    assert (plan["queries_to_go"], plan["replies_to_go"], plan["queries_to_stay"]) == (3000, 2000, 0)
    timed("bulk_removal/remove", seen=plan)


with running_server():
    fill()
    check()
with running_server():
    check()
    check_flooded_thread()
    mark_all_as_seen()
    remove_a_flood()
with running_server():
    # Of the first 10,000 queries, one has replies and one was removed.
    found = timed("browse/search", scope="unanswered", surname="", words="", page=1)
    assert found["paging"]["total"] == 9998 + 2000, found["paging"]
