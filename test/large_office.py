#!/usr/bin/env python3
"""Runs two whole reshuffles of 500 people through the built server, and checks every move.

The first has nothing on offer, and the second has 100 empty desks. Newcomers start during both.
"""
import concurrent.futures
import datetime
import http.client
import json
import os
import random
import re
import subprocess
import time

PEOPLE = 500
CHOICES = 8
OFFERED = 100
MOVES_PER_NEWCOMER = 100
PASSWORD = "a-long-password"
PORT = int(os.environ["PORT"])


class Client:
    def __init__(self):
        self.cookie = ""

    def call(self, export, **arguments):
        connection = http.client.HTTPConnection("127.0.0.1", PORT, timeout=60)
        headers = {"content-type": "application/json", "cookie": self.cookie}
        connection.request("POST", f"/_calls/{export}", json.dumps(arguments), headers)
        reply = connection.getresponse()
        body = reply.read()
        connection.close()
        assert reply.status == 200, (export, reply.status, body)
        for cookie in reply.headers.get_all("set-cookie", []):
            self.cookie += cookie.split(";")[0] + "; "
        return json.loads(body)


def signed_in(name):
    client = Client()
    client.call("account/sign_in", email=f"{name}@example.com", password=PASSWORD)
    return client


def find_in_log(pattern, count):
    deadline = time.monotonic() + 120
    while time.monotonic() < deadline:
        with open("server.log") as log:
            found = re.findall(pattern, log.read())
        if len(found) >= count:
            return found
        time.sleep(0.2)
    raise TimeoutError(f"the log has {len(found)} of {count} matches for {pattern}")


def for_each(work, items):
    with concurrent.futures.ThreadPoolExecutor(4) as pool:
        return list(pool.map(work, items))


def desk_ids(admin):
    return {desk["details"]["name"]: desk["id"] for desk in admin.call("desks/list")}


def set_up_office(admin):
    """Seats each person at the desk that has their name, and returns the desks' ids by name."""
    for first in range(0, PEOPLE, 100):
        admin.call("desks/add", names=f"d{first} to d{first + 99}", area="Hall", features=[])
    admin.call("desks/add", names="spare", area="Hall", features=[])
    ids = desk_ids(admin)

    def invite(name):
        email = f"{name}@example.com"
        admin.call("people/invite", name=name, email=email, role="employee", desk_id=ids[name])

    for_each(invite, [name for name in ids if name != "spare"])
    codes = find_in_log(r"/reset#(\w+)", PEOPLE)
    for_each(lambda code: Client().call("reset/set_password", code=code, password=PASSWORD), codes)
    return ids


def textbook_trades(rankings):
    gets = {}
    while len(gets) < len(rankings):
        path = [next(name for name in rankings if name not in gets)]
        while path[-1] not in path[:-1]:
            path.append(next(desk for desk in rankings[path[-1]] + [path[-1]] if desk not in gets))
        loop = path[path.index(path[-1]):]
        gets.update(zip(loop, loop[1:]))
    return gets


def reshuffle(admin, ids, offered):
    """Returns each person's ranking and new desk, by the name of their old desk."""
    tomorrow = datetime.datetime.now(datetime.timezone.utc) + datetime.timedelta(days=1)
    schedule = {"title": "The big one", "closes_at": tomorrow.strftime("%Y-%m-%dT%H:%M:%SZ")}
    offered_ids = [ids[desk] for desk in offered]
    admin.call("reshuffles/open", schedule=schedule, spare_id=ids["spare"], offered_ids=offered_ids)
    reshuffle_id = admin.call("reshuffles/latest")["id"]

    before, rng = seating(admin), random.Random(1)
    desks = list(before) + offered
    rankings = {own: rng.sample([it for it in desks if it != own], CHOICES) for own in before}

    def rank(own):
        person = signed_in(before[own])
        basis = {"reshuffle_id": reshuffle_id, "own_desk_id": ids[own]}
        for choice in rankings[own]:
            person.call("rankings/change", step={"add": ids[choice]}, **basis)

    for_each(rank, before)
    started = time.monotonic()
    admin.call("closing/close_now", id=reshuffle_id)
    print(f"Closing took {time.monotonic() - started:.2f} s.")

    results, seats = admin.call("results/latest"), dict(before)
    assert all(chain["steps"][0]["to"] in offered for chain in results["chains"])
    steps = [step for group in results["loops"] + results["chains"] for step in group["steps"]]
    for step in steps:
        assert seats.pop(step["from"]) == step["person"] and step["to"] not in seats, step
        seats[step["to"]] = step["person"]
        admin.call("moving/tick", id=reshuffle_id, seen=step["number"])
        if step["number"] % MOVES_PER_NEWCOMER == 0:
            name = f"new{len(seats)}"
            invite_newcomer(admin, name)
            seats[name] = name

    admin.call("moving/wrap_up", id=reshuffle_id, moves_made=len(steps))
    assert seats == seating(admin)
    desk_of = {person: desk for desk, person in seats.items()}
    return rankings, {own: desk_of[person] for own, person in before.items()}


def invite_newcomer(admin, name):
    """Adds a desk that has their name, and invites them to it."""
    admin.call("desks/add", names=name, area="Lobby", features=[])
    desk_id, email = desk_ids(admin)[name], f"{name}@example.com"
    invited = len(find_in_log(r"/reset#(\w+)", PEOPLE))
    admin.call("people/invite", name=name, email=email, role="employee", desk_id=desk_id)
    code = find_in_log(r"/reset#(\w+)", invited + 1)[-1]
    Client().call("reset/set_password", code=code, password=PASSWORD)


def seating(admin):
    listed = [desk for desk in admin.call("desks/list") if desk.get("owner")]
    return {desk["details"]["name"]: desk["owner"]["name"] for desk in listed}


def reshuffle_with_no_offer(admin, ids):
    rankings, gets = reshuffle(admin, ids, [])
    assert gets == textbook_trades(rankings)


def reshuffle_with_an_offer(admin):
    """The draw can't be seen, so this checks that nobody is worse off and no desk is wasted."""
    offered = [f"e{number}" for number in range(OFFERED)]
    admin.call("desks/add", names=", ".join(offered), area="Annex", features=[])
    rankings, gets = reshuffle(admin, desk_ids(admin), offered)
    taken = set(gets.values())
    assert taken & set(offered)
    for own, ranking in rankings.items():
        order = ranking + [own]
        assert gets[own] in order and taken.issuperset(order[:order.index(gets[own])]), own


def main():
    settings = {"SMTP": "log", "ADMIN_EMAIL": "admin@example.com", "ADMIN_PASSWORD": PASSWORD}
    with open("server.log", "w") as log:
        server = subprocess.Popen(
            [os.environ["PROGRAM"]], env=os.environ | settings, stdout=log, stderr=log
        )
    try:
        find_in_log(r"listening on", 1)
        admin = signed_in("admin")
        reshuffle_with_no_offer(admin, set_up_office(admin))
        reshuffle_with_an_offer(admin)
    finally:
        server.terminate()
        server.wait()


main()
