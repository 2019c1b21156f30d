#!/usr/bin/env python3
"""Runs a whole reshuffle of 500 people through the built server, and checks every move."""
import concurrent.futures
import datetime
import http.client
import json
import os
import random
import re
import subprocess
import time

PEOPLE = 500
CHOICES = 8
PASSWORD = "a-long-password"
PORT = int(os.environ["PORT"])


class Client:
    def __init__(self):
        self.cookie = ""

    def call(self, export, **arguments):
        connection = http.client.HTTPConnection("127.0.0.1", PORT, timeout=60)
        headers = {"content-type": "application/json", "cookie": self.cookie}
        connection.request("POST", f"/_calls/{export}", json.dumps(arguments), headers)
        reply = connection.getresponse()
        body = reply.read()
        connection.close()
        assert reply.status == 200, (export, reply.status, body)
        for cookie in reply.headers.get_all("set-cookie", []):
            self.cookie += cookie.split(";")[0] + "; "
        return json.loads(body)


def signed_in(name):
    client = Client()
    client.call("account/sign_in", email=f"{name}@example.com", password=PASSWORD)
    return client


def find_in_log(pattern, count):
    deadline = time.monotonic() + 120
    while time.monotonic() < deadline:
        with open("server.log") as log:
            found = re.findall(pattern, log.read())
        if len(found) >= count:
            return found
        time.sleep(0.2)
    raise TimeoutError(f"the log has {len(found)} of {count} matches for {pattern}")


def for_each(work, items):
    with concurrent.futures.ThreadPoolExecutor(4) as pool:
        return list(pool.map(work, items))


def set_up_office(admin):
    """Seats each person at the desk that has their name, and returns the desks' ids by name."""
    for first in range(0, PEOPLE, 100):
        admin.call("desks/add", names=f"d{first} to d{first + 99}", area="Hall", features=[])
    admin.call("desks/add", names="spare", area="Hall", features=[])
    ids = {desk["details"]["name"]: desk["id"] for desk in admin.call("desks/list")}

    def invite(name):
        email = f"{name}@example.com"
        admin.call("people/invite", name=name, email=email, role="employee", desk_id=ids[name])

    for_each(invite, [name for name in ids if name != "spare"])
    codes = find_in_log(r"/reset#(\w+)", PEOPLE)
    for_each(lambda code: Client().call("reset/set_password", code=code, password=PASSWORD), codes)
    return ids


def textbook_trades(rankings):
    gets = {}
    while len(gets) < len(rankings):
        path = [next(name for name in rankings if name not in gets)]
        while path[-1] not in path[:-1]:
            path.append(next(desk for desk in rankings[path[-1]] + [path[-1]] if desk not in gets))
        loop = path[path.index(path[-1]):]
        gets.update(zip(loop, loop[1:]))
    return gets


def reshuffle(admin, ids):
    tomorrow = datetime.datetime.now(datetime.timezone.utc) + datetime.timedelta(days=1)
    schedule = {"title": "The big one", "closes_at": tomorrow.strftime("%Y-%m-%dT%H:%M:%SZ")}
    admin.call("reshuffles/open", schedule=schedule, spare_id=ids["spare"])
    reshuffle_id = admin.call("reshuffles/latest")["id"]

    names, rng = [name for name in ids if name != "spare"], random.Random(1)
    rankings = {name: rng.sample([it for it in names if it != name], CHOICES) for name in names}

    def rank(name):
        person = signed_in(name)
        basis = {"reshuffle_id": reshuffle_id, "own_desk_id": ids[name]}
        for choice in rankings[name]:
            person.call("rankings/change", step={"add": ids[choice]}, **basis)

    for_each(rank, names)
    started = time.monotonic()
    admin.call("closing/close_now", id=reshuffle_id)
    print(f"Closing took {time.monotonic() - started:.2f} s.")

    seats = {name: name for name in names}
    for loop in admin.call("results/latest")["loops"]:
        for step in loop["steps"]:
            assert seats.pop(step["from"]) == step["person"] and step["to"] not in seats, step
            seats[step["to"]] = step["person"]
            admin.call("moving/tick", id=reshuffle_id, seen=step["number"])

    listed = [desk for desk in admin.call("desks/list") if desk.get("owner")]
    assert seats == {desk["details"]["name"]: desk["owner"]["name"] for desk in listed}
    assert seats == {desk: name for name, desk in textbook_trades(rankings).items()}


def main():
    settings = {"SMTP": "log", "ADMIN_EMAIL": "admin@example.com", "ADMIN_PASSWORD": PASSWORD}
    with open("server.log", "w") as log:
        server = subprocess.Popen(
            [os.environ["PROGRAM"]], env=os.environ | settings, stdout=log, stderr=log
        )
    try:
        find_in_log(r"listening on", 1)
        admin = signed_in("admin")
        reshuffle(admin, set_up_office(admin))
    finally:
        server.terminate()
        server.wait()


main()
