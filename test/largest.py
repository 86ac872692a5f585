#!/usr/bin/env python3
"""Fills a handover to its limits in the built server, restarts it, and reads the forecast back."""
import datetime
import http.client
import json
import os
import socket
import subprocess
import tempfile
import time
import uuid
from contextlib import contextmanager

MOST_TASKS = 300
MOST_DATES = 600
MOST_STRETCHES = 100
ADMIN = {"email": "admin@example.com", "password": "a-long-password"}


class Client:
    def __init__(self, port):
        self.port = port
        self.cookie = ""

    def call(self, name, /, **arguments):
        connection = http.client.HTTPConnection("127.0.0.1", self.port, timeout=60)
        connection.request("POST", f"/_calls/{name}", json.dumps(arguments), {
            "content-type": "application/json",
            "origin": f"http://127.0.0.1:{self.port}",
            "idempotency-key": str(uuid.uuid4()),
            "cookie": self.cookie,
        })
        reply = connection.getresponse()
        self.cookie = reply.getheader("set-cookie", self.cookie).split(";")[0]
        body = reply.read()
        if reply.status >= 300:
            raise RuntimeError(f"{name}: {reply.status} {body.decode()}")
        return json.loads(body) if body else None


def wait_for(port):
    for _ in range(600):
        try:
            return socket.create_connection(("127.0.0.1", port)).close()
        except ConnectionRefusedError:
            time.sleep(0.05)
    raise RuntimeError("the server didn't start")


@contextmanager
def signed_in(data):
    port = int(os.environ["PORT"])
    settings = {"DATA": data, "SMTP": "log",
                "ADMIN_EMAIL": ADMIN["email"], "ADMIN_PASSWORD": ADMIN["password"]}
    server = subprocess.Popen([os.environ["PROGRAM"]], env=os.environ | settings,
                              stdout=subprocess.DEVNULL, stderr=subprocess.DEVNULL)
    try:
        wait_for(port)
        client = Client(port)
        client.call("account/sign_in", **ADMIN)
        yield client
    finally:
        server.terminate()
        server.wait()


def fill(client, first):
    client.call("handovers/start", last_day=str(first + datetime.timedelta(weeks=259)), zone="UTC")
    client.call("people/invite", name="Sam", email="sam@example.com", role="successor")
    details = {"title": "R" * 100, "know_how": "x" * 10_000,
               "successor_id": client.call("tasks/candidates")[0]["id"]}
    weekly = {"details": details, "first": str(first), "repeat": "weekly"}
    for _ in range(MOST_TASKS):
        client.call("tasks/add", **weekly)
    try:
        client.call("tasks/add", **weekly)
    except RuntimeError as refusal:
        assert "up to 300 tasks" in str(refusal), refusal
    else:
        raise AssertionError("one task too many was accepted")


def bring_last_day_forward(client, was, now):
    """This is the one change that reads every task, to look for a record after the new day."""
    began = time.monotonic()
    client.call("handovers/move_last_day", change={"was": was, "now": now})
    print(f"Moving the last day took {time.monotonic() - began:.2f} s.")
    [totals] = client.call("handovers/all")
    assert (totals["short"], totals["missing"]) == (MOST_TASKS, 2 * MOST_TASKS), totals


def timed(client, name, /, **arguments):
    began = time.monotonic()
    reply = client.call(name, **arguments)
    print(f"{name} took {time.monotonic() - began:.2f} s.")
    return reply


def go_away(client, overview, first):
    """Between them, she and Sam miss all 260 weekly dates, and every day of the last 60 weeks."""
    people = [overview["engineer_id"], overview["tasks"][0]["successor_id"]]
    for week in range(2 * MOST_STRETCHES):
        last_week = 259 if week == 2 * MOST_STRETCHES - 1 else week
        client.call("days_away/add", person_id=people[week % 2], stretch={
            "first": str(first + datetime.timedelta(weeks=week)),
            "last": str(first + datetime.timedelta(weeks=last_week))})
    tasks = timed(client, "handovers/overview", engineer_id=people[0])["tasks"]
    assert [task["outlook"] for task in tasks] == [{"short": 3}] * MOST_TASKS, tasks[0]["outlook"]


def rehearse_all(client, first):
    shortfalls = timed(client, "rehearsals/suggest_all")
    suggested = [date for task in shortfalls for date in task["dates"]]
    free_weekdays = (2 * MOST_STRETCHES - 1) * (4 if first.weekday() < 5 else 5)
    assert len(suggested) == 3 * MOST_TASKS
    assert len(set(suggested)) >= min(len(suggested), free_weekdays)
    assert len(timed(client, "rehearsals/suggest", task_id=shortfalls[0]["task_id"])) == 3
    timed(client, "rehearsals/add_all", choices=[
        {field: task[field] for field in ["task_id", "title", "dates"]} for task in shortfalls])
    [totals] = timed(client, "handovers/all")
    assert totals["missing"] == 0, totals


def record_on_other_days(client, task_id):
    """Fills a task with past dates, and then records one of those late and its next date early."""
    page = client.call("tasks/one", id=task_id)
    today = datetime.date.fromisoformat(page["today"])
    past = [str(today - datetime.timedelta(days=count)) for count in range(360, 0, -1)]
    for date in past[:MOST_DATES - len(page["progress"]["entries"])]:
        client.call("dates/add", task_id=task_id, first=date, repeat="once", replaces=False)
    expected = {entry["date"] for entry in client.call("tasks/one", id=task_id)["progress"]["entries"]}
    for stage, listed, done_on in [("watch", past[0], past[-2]),
                                   ("supervised", page["early_dates"][0], past[-1])]:
        attempt = {"task_id": task_id, "date": listed, "kind": "routine", "stage": stage,
                   "learner_id": page["progress"]["successor_id"]}
        timed(client, "records/record", seen=attempt, outcome="passed", remark="x" * 1_000,
              done_on=done_on)
        expected = expected - {listed} | {done_on}
    after = timed(client, "tasks/one", id=task_id)["progress"]
    assert after["stages_passed"] == 2 and len(expected) == MOST_DATES
    assert [entry["date"] for entry in after["entries"]] == sorted(expected)
    return after, page["early_dates"][0]


def undo_early_record(client, task, listed):
    """In that full task, enters its schedule again, gives it to Priya, and undoes the early record."""
    timed(client, "dates/add", task_id=task["id"], first=listed, repeat="weekly", replaces=True)
    client.call("people/invite", name="Priya", email="priya@example.com", role="successor")
    priya = client.call("tasks/candidates")[0]["id"]
    details = client.call("tasks/one", id=task["id"])["details"]
    timed(client, "tasks/change", id=task["id"],
          change={"was": details, "now": details | {"successor_id": priya}})
    entries = client.call("tasks/one", id=task["id"])["progress"]["entries"]
    assert listed not in [entry["date"] for entry in entries]
    assert entries[0]["standing"] == {"before_takeover": "Priya"}, entries[0]
    client.call("tasks/change", id=task["id"],
                change={"was": details | {"successor_id": priya}, "now": details})

    early = [entry for entry in task["entries"] if entry["can_undo"]][-1]
    shown = {"task_id": task["id"], "date": early["date"]}
    told = timed(client, "records/preview_undo", **shown)
    assert told == {"date": listed, "again": "possible"}, told
    timed(client, "records/undo", seen=shown | {"result": early["standing"]["recorded"]}, told=told)
    after = client.call("tasks/one", id=task["id"])["progress"]
    assert [entry["date"] for entry in after["entries"]] == sorted(
        {entry["date"] for entry in entries} - {early["date"]} | {listed})


def main():
    first = datetime.date.today() + datetime.timedelta(days=3)
    with tempfile.TemporaryDirectory() as folder:
        with signed_in(f"{folder}/data") as client:
            fill(client, first)
        with signed_in(f"{folder}/data") as client:
            began = time.monotonic()
            overview = client.call("handovers/overview", engineer_id=client.call("account/me")["id"])
            print(f"The overview took {time.monotonic() - began:.2f} s.")
            bring_last_day_forward(client, overview["last_day"], str(first))
            client.call("handovers/move_last_day",
                        change={"was": str(first), "now": overview["last_day"]})
            go_away(client, overview, first)
            listed = timed(client, "days_away/list")
            assert [len(person["stretches"]) for person in listed] == [MOST_STRETCHES] * 2
            rehearse_all(client, first)
            undo_early_record(client, *record_on_other_days(client, overview["tasks"][0]["id"]))

    expected = {"on_track": [str(first + datetime.timedelta(weeks=2)), 257]}
    outlooks = [task["outlook"] for task in overview["tasks"]]
    assert outlooks == [expected] * MOST_TASKS, outlooks[0]


main()
