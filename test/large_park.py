#!/usr/bin/env python3
"""Fills the built server with a very large park, and checks that it still gives the right answers."""
import datetime
import http.client
import json
import os
import subprocess
import time
import uuid

CAMPS, TRAILS, ROUNDS = 200, 20, 5
PORT = int(os.environ["PORT"])
cookie = ""


def call(name, /, **arguments):
    """Makes a call as the page would, and returns its status and its result."""
    global cookie
    connection = http.client.HTTPConnection("127.0.0.1", PORT, timeout=60)
    headers = {
        "content-type": "application/json",
        "origin": f"http://127.0.0.1:{PORT}",
        "idempotency-key": str(uuid.uuid4()),
        "cookie": cookie,
    }
    connection.request("POST", f"/_calls/{name}", json.dumps(arguments), headers)
    reply = connection.getresponse()
    cookie = (reply.getheader("set-cookie") or cookie).split(";")[0]
    return reply.status, json.loads(reply.read() or "null")


def send(name, /, **arguments):
    status, result = call(name, **arguments)
    assert status == 200, (name, status, result)
    return result


def wait_for_server():
    for _ in range(300):
        try:
            return call("account/me")
        except ConnectionError:
            time.sleep(0.1)


def add_trail(name, camps):
    """Any one camp on this trail can close, but no two neighbors."""
    legs = [{"id": i, "distance": "5.0", "camp_id": camp} for i, camp in enumerate(camps)]
    ends = {"start": "West", "finish": "East", "last_leg": "5.0"}
    send("trails/add", entered={"name": name, "unit": "miles", "day_limit": "12.0", "legs": legs, **ends})


def week(number):
    first = datetime.date.today() + datetime.timedelta(weeks=number + 1)
    return {"first": str(first), "last": str(first + datetime.timedelta(days=6)), "reason": "Resting"}


def check_large_park():
    send("account/sign_in", email="admin@example.com", password="a-long-password")
    district = send("places/add_district", name="Everywhere")
    send("people/post", id=send("people/list")[0]["id"], district_id=district)
    camps = [send("places/add_camp", district_id=district, name=f"Camp {i}") for i in range(CAMPS)]
    add_trail("The longest trail allowed", camps)
    for number in range(1, TRAILS):
        add_trail(f"Trail {number}", camps[number * 9 : number * 9 + 15])

    # Neighbors close in different weeks, so none of these leaves a gap.
    for round_number in range(ROUNDS):
        for i, camp in enumerate(camps):
            send("plans/add", camp_id=camp, warned_of=[], terms=week(round_number * 50 + i % 20))

    started = time.monotonic()
    status, refusal = call("plans/add", camp_id=camps[1], warned_of=[], terms=week(0))
    assert status == 400 and "The longest trail allowed unusable" in refusal["message"], refusal
    assert len(send("calendar/board", as_visitor=False)["closures"]) == CAMPS * ROUNDS
    assert send("calendar/board", as_visitor=True)["closures"] == []
    print(f"A refusal and two calendars took {time.monotonic() - started:.2f} s.")


def check_season():
    """Plans a whole year for eight camps, each of which has a week planned, as its neighbors do."""
    ids = {camp["name"]: camp["id"] for camp in send("seasons/camps")}
    first = datetime.date.fromisoformat(week(0)["first"])
    season = {"first": str(first), "last": str(first + datetime.timedelta(days=365)), "reason": "Season"}

    def propose(numbers, nights):
        needs = [{"camp_id": ids[f"Camp {number}"], "nights": nights} for number in numbers]
        started = time.monotonic()
        proposal = send("seasons/propose", wish={**season, "needs": needs})
        print(f"Proposing rests of {nights} nights took {time.monotonic() - started:.2f} s.")
        return proposal

    # Neighbors can't overlap, and a camp has room for only one rest this long.
    in_a_row = propose(range(1, 9), 200)
    assert [it["camp_id"] for it in in_a_row["left_out"]] == [ids[f"Camp {i}"] for i in (2, 4, 6, 8)], in_a_row

    # These are far apart, so they fit in every order. Each starts after its next neighbor's week.
    rests = propose(range(1, 160, 20), 300)["rests"]
    start = day_number(week(3)["first"])
    assert [it["span"] for it in rests] == [{"first": start, "last": start + 299}] * 8, rests

    started = time.monotonic()
    send("seasons/save", rests=rests, reason="Season")
    print(f"Saving them took {time.monotonic() - started:.2f} s.")
    assert len(send("calendar/board", as_visitor=False)["closures"]) == CAMPS * ROUNDS + 8


def check_publishing():
    """Publishes 200 closures with one press, 200 by their own buttons, and the rest with one more."""
    board = send("calendar/board", as_visitor=False)
    names = {camp["id"]: camp["name"] for camp in board["park"]["camps"]}
    cards = [{"closure": it, "camp_name": names[it["camp_id"]]} for it in board["closures"]]

    def press(ticked):
        started = time.monotonic()
        send("publishing/publish_ticked", seen=ticked, warned_of=[])
        took = time.monotonic() - started
        print(f"Publishing {len(ticked)} with one press took {took:.2f} s.")
        return took

    assert press(cards[:200]) < 3
    published = send("calendar/board", as_visitor=True)["closures"]
    assert {it["id"] for it in published} == {card["closure"]["id"] for card in cards[:200]}

    for card in cards[200:400]:
        send("publishing/publish", seen=card["closure"], warned_of=[])

    press(cards[400:])
    assert send("publishing/waiting") == []


def check_shorter_day():
    """With a shorter day, every one of the closures would break the longest trail."""
    board = send("calendar/board", as_visitor=False)
    trail = max(board["park"]["trails"], key=lambda it: len(it["route"]["legs"]))
    change = {"id": trail["id"], "edited": {"was": trail["route"], "now": {**trail["route"], "day_limit": "9.0"}}}
    dates = [{end: day_number(it["planned"][end]) for end in ("first", "last")} for it in board["closures"]]
    too_few = [span for span in dates if span != dates[-1]]

    started = time.monotonic()
    status, refusal = call("trails/change", **change, warned={"dates": dates, "for_visitors": too_few})
    assert status == 400 and "The longest trail allowed unusable" in refusal["message"], refusal
    send("trails/change", **change, warned={"dates": dates, "for_visitors": dates})
    print(f"Refusing a shorter day and then saving it took {time.monotonic() - started:.2f} s.")


def day_number(date):
    return (datetime.date.fromisoformat(date) - datetime.date(1970, 1, 1)).days


settings = {"ADMIN_EMAIL": "admin@example.com", "ADMIN_PASSWORD": "a-long-password", "DATA": "data"}
server = subprocess.Popen([os.environ["PROGRAM"]], env={**os.environ, **settings}, stderr=subprocess.DEVNULL)
try:
    wait_for_server()
    check_large_park()
    check_season()
    check_publishing()
    check_shorter_day()
finally:
    server.terminate()
    server.wait()
