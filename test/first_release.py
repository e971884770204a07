#!/usr/bin/env python3
# Starts the built server on data that the first release saved, before there were second signatures.
# In election 1 the secretary alone declined for Gregory, and then dissolved it. Election 2 was frozen
# while Egbert and Wilfrid were only invited, and has elected Gregory, who has no account.
import os, tarfile
from harness import folder, log, signed_in, start

WON = {"election": 2, "number": 1}


def refusal(person, path, **arguments):
    try:
        person.call(path, **arguments)
    except RuntimeError as refused:
        return str(refused)
    raise AssertionError(f"{path} wasn't refused")


with tarfile.open(os.path.join(os.path.dirname(__file__), "first_release.tar.xz")) as saved:
    saved.extractall(folder.name)

server = start(1)
try:
    secretary, teller = signed_in("secretary@example.com"), signed_in("cuthbert@example.com")
    ended = teller.call("records/one", id=1)
    assert ended["outcome"] == "Dissolved with no abbot" and ended["results"][0]["was_declined"], ended
    assert ended["held_under"][0] == {
        "number": 1,
        "place": 1,
        "rule": {"majority": "two_thirds", "narrowing": "everyone"},
    }, ended
    assert [line["text"] for line in ended["minutes"][-2:]] == [
        "The secretary recorded that Gregory declined.",
        "The secretary dissolved the election: The notice was late.",
    ], ended

    # An invitation that was frozen into the election can't be withdrawn, or ended by a new address.
    accounts = {person["email"]: person["id"] for person in secretary.call("people/list")}
    monks = {entry["particulars"]["name"]: entry["id"] for entry in secretary.call("roll/list")}
    invitations = [accounts["egbert@example.com"], accounts["wilfrid@example.com"]]
    for name, account in zip(["Egbert", "Wilfrid"], invitations):
        assert "has a part" in refusal(secretary, "people/withdraw", id=account)
        secretary.call("roll/give_account", id=monks[name], email=f"{name}@example.org")
    assert set(invitations) <= {person["id"] for person in secretary.call("people/list")}

    assert "can't answer" in refusal(secretary, "answering/decline", id=WON)
    secretary.call("answering/record", id=WON, answer="declined")
    teller.call("answering/witness", seen=teller.call("room/latest")["status"]["awaiting"]["recorded"]["shown"])
    stalls = teller.call("room/latest")["status"]["sitting"]["stalls"]
    assert [stall["name"] for stall in stalls] == ["Aelred", "Bede", "Cuthbert", "Dunstan", "Egbert"], stalls

    dissolving = {"seen": {"election": 2, "results": 1}, "reason": "Egbert has no vote."}
    assert "only propose" in refusal(secretary, "presiding/dissolve", **dissolving)
    secretary.call("motions/propose", **dissolving)
    teller.call("motions/agree", seen=teller.call("room/latest")["motion"]["shown"])
    assert teller.call("records/one", id=2)["outcome"] == "Dissolved with no abbot"
    for account in invitations:
        secretary.call("people/withdraw", id=account)
except Exception:
    print(log()[-4000:])
    raise
finally:
    server.kill()
    server.wait()
