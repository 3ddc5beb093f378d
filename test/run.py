#!/usr/bin/env python3
"""Takes the largest application that the limits allow through the built server, and a crash."""
import http.client
import json
import os
import subprocess

PASSWORD = "a long password"
MOST_FOUNDERS, MOST_LINES, MOST_ANCESTORS, LONGEST_NAME = 200, 40, 64, 160
LONGEST_TEXT = "ā" * 2000


def start():
    settings = {**os.environ, "REGISTRAR_NAME": "registrar", "REGISTRAR_PASSWORD": PASSWORD}
    server = subprocess.Popen([os.environ["PROGRAM"]], env=settings, stdout=subprocess.PIPE)
    assert server.stdout.readline(), "the server didn't start"
    return server


def call(token, method, path, body=None, status=200):
    headers = {"content-type": "application/json"}
    if token:
        headers["authorization"] = f"Bearer {token}"
    connection = http.client.HTTPConnection("127.0.0.1", int(os.environ["PORT"]), timeout=60)
    connection.request(method, path, None if body is None else json.dumps(body), headers)
    reply = connection.getresponse()
    text = reply.read()
    connection.close()
    assert reply.status == status, f"{method} {path}: {reply.status} {text[:300]}"
    return json.loads(text) if text else None


def join(name):
    return call(None, "POST", "/join", {"name": name, "password": PASSWORD})["token"]


def person(label, born=1990):
    return {"name": label + "ā" * ((LONGEST_NAME - len(label)) // 2), "born": born}


def move(action):
    motion = call(elder, "POST", "/motions", {"action": action, "reason": LONGEST_TEXT}, 201)
    assert motion["stage"] == "carried", motion["stage"]


def status():
    return call(ana, "GET", "/application")["status"]


server = start()
try:
    registrar = call(None, "POST", "/login", {"name": "registrar", "password": PASSWORD})["token"]
    founders = [person(f"founder {number} ", 1000) for number in range(MOST_FOUNDERS)]
    call(registrar, "PUT", "/hapu/kereru", {"name": "Ngāti Kererū", "founders": founders})
    elder, ana = join("rangi"), join("ana")
    call(registrar, "PUT", "/hapu/kereru/elders/rangi", status=204)
    call(registrar, "PUT", "/committee/rangi", status=204)

    # The lines share nobody but the applicant, so each gives another account of her mother.
    call(ana, "PUT", "/application", person("Ana "))
    applicant = call(ana, "GET", "/me")["id"]
    offers = []
    for line in range(1, MOST_LINES + 1):
        people = [founders[-line]]
        people += [person(f"{line} {at} ", 1000 + 15 * at) for at in range(1, MOST_ANCESTORS)]
        ancestors = [{**someone, "relation": "mother"} for someone in people]
        offer = {"hapu": "kereru", "ancestors": ancestors, "evidence": LONGEST_TEXT}
        call(ana, "POST", "/application/lines", offer, 201)
        offers.append(offer)

        path = f"/applications/{applicant}/lines/{line}"
        call(elder, "POST", f"{path}/vouch", status=204)
        call(elder, "POST", f"{path}/requests", {"text": LONGEST_TEXT}, 201)
        call(ana, "POST", f"/application/lines/{line}/requests/1/answer", {"text": LONGEST_TEXT}, 204)

    # Every vouch is taken back, and then given again.
    for method, needs_vouch in (("DELETE", True), ("POST", False)):
        for line in range(1, MOST_LINES + 1):
            call(elder, method, f"/applications/{applicant}/lines/{line}/vouch", status=204)

        [waiting] = call(elder, "GET", "/hapu/kereru/queue")["items"]
        assert [task["needs_vouch"] for task in waiting["lines"]] == [needs_vouch] * MOST_LINES

    # With no elder, every link is referred. The last in each line is in dispute.
    call(registrar, "DELETE", "/hapu/kereru/elders/rangi", status=204)
    [referral] = call(elder, "GET", "/referrals")["items"]
    obstacles = [link["obstacle"] for link in referral["links"]]
    assert obstacles == (["no_elder"] * (MOST_ANCESTORS - 1) + ["disputed"]) * MOST_LINES
    call(registrar, "PUT", "/hapu/kereru/elders/rangi", status=204)

    for link in range(1, MOST_ANCESTORS + 1):
        statement = {"finding": "confirm", "note": LONGEST_TEXT}
        call(elder, "POST", f"{path}/links/{link}/testimony", statement)

    assert len(call(elder, "GET", path)["links"]) == MOST_ANCESTORS
    [dispute] = call(elder, "GET", "/disputes")["items"]
    [referral] = call(elder, "GET", "/referrals")["items"]
    assert len(dispute["accounts"]) == len(referral["links"]) == MOST_LINES
    move({"type": "adopt_policy", "whangai": "counts", "wording": LONGEST_TEXT})
    assert status() == "pending"
    move({"type": "uphold", "applicant": applicant, "line": MOST_LINES, "link": MOST_ANCESTORS})

    server.kill()
    server.wait()
    server = start()
    call(elder, "DELETE", f"{path}/vouch", status=409)
    assert status() == "member"

    # She's removed, and offers it all again on a second account.
    move({"type": "remove", "applicant": applicant})
    ana = join("ana-again")
    call(ana, "PUT", "/application", person("Ana "))
    for offer in offers:
        call(ana, "POST", "/application/lines", offer, 201)

    [referral] = call(elder, "GET", "/referrals")["items"]
    assert referral["earlier"] == [applicant]
    vouch = f"/applications/{referral['applicant']}/lines/{MOST_LINES}/vouch"
    call(elder, "POST", vouch, status=409)
    move({"type": "clear", "applicant": referral["applicant"]})
    call(elder, "POST", vouch, status=204)
    assert status() == "member"

    # All her mothers turn out to be one woman, and so do the founders of her lines.
    for at in (-1, 0):
        names = [{key: offer["ancestors"][at][key] for key in ("name", "born")} for offer in offers]
        for name in names[1:]:
            move({"type": "same_person", "person": name, "same_as": names[0]})

    people = call(elder, "GET", "/people")["items"]
    assert [len(joined["names"]) for joined in people] == [MOST_LINES, MOST_LINES]
    [dispute] = call(elder, "GET", "/disputes")["items"]
    assert [account["status"] for account in dispute["accounts"]].count("disputed") == MOST_LINES - 1
    for line in range(1, MOST_LINES + 1):
        path = f"/applications/{referral['applicant']}/lines/{line}"
        call(elder, "POST", f"{path}/vouch", status=204)
        last = call(elder, "GET", path)["links"][-1]
        assert last["status"] == "upheld" and len(last["testimony"]) == 1

    assert status() == "member"

    server.terminate()
    assert server.wait(10) == 0, "the server didn't stop cleanly"
finally:
    server.kill()
