#!/usr/bin/env python3
# Elects an abbot through the built server, in a house of 60 with accounts, 6 who vote before the
# tellers and 4 who are away. Every ballot is sent twice at once, and the server is killed before the
# count. Its log must never say whom anyone chose.
import concurrent.futures, re
from harness import PASSWORD, Person, log, signed_in, start, wait_for

SIZE = 60
NAMED = 6
AWAY = [f"Monk {SIZE + NAMED + i}" for i in range(4)]
FIRST = {"election": 1, "number": 1}


# A mail may be sent twice, and the log may be read halfway through a line. So this goes by the
# address, and waits for the link's closing quote.
def mailed_code(email):
    link = re.compile(rf'to "{re.escape(email)}".*?/reset#(\w+)"', re.DOTALL)
    return wait_for(lambda: link.search(log())).group(1)


def enroll(secretary):
    for i in range(SIZE + NAMED + len(AWAY)):
        monk = {"name": f"Monk {i}", "born": "1960-01-01", "professed": "1990-01-01", "is_priest": True}
        secretary.call("roll/add", particulars=monk)
    ids = [entry["id"] for entry in secretary.call("roll/list")]
    monks = []
    for i, monk_id in enumerate(ids[:SIZE]):
        email = f"monk{i}@example.com"
        secretary.call("roll/give_account", id=monk_id, email=email)
        Person().call("reset/set_password", code=mailed_code(email), password=PASSWORD)
        monks.append(signed_in(email))
    return ids, monks


def open_first_scrutiny(secretary, tellers, named):
    setup = secretary.call("preparing/setup")
    secretary.call("preparing/save", change={"was": setup, "now": setup | {"tellers": tellers, "before_tellers": named}})
    secretary.call("presiding/freeze", seen=secretary.call("preparing/proposed"))
    secretary.call("presiding/open", id=FIRST)


def send_out(first, second, name):
    first.call("carrying/offer", id=FIRST, name=name)
    paper = second.call("room/latest")["status"]["sitting"]["paper"]["shown"]
    second.call("carrying/join", seen=paper)
    return paper["id"]


def is_cast(monk, candidate, **carried):
    try:
        monk.call("voting/cast", id=FIRST, candidate=candidate, **carried)
        return True
    except RuntimeError as refusal:
        assert ("has been cast" if carried else "already voted") in str(refusal), refusal
        return False


server = start(1)
try:
    secretary = signed_in("secretary@example.com")
    ids, monks = enroll(secretary)
    open_first_scrutiny(secretary, ids[:2], ids[SIZE:])

    # Exactly two thirds choose the last monk with an account, and the rest choose the first.
    choices = [ids[SIZE - 1]] * 40 + [ids[0]] * 20
    before_voting = len(log())
    with concurrent.futures.ThreadPoolExecutor(16) as pool:
        for i, choice in enumerate(choices[::10]):
            paper_id = send_out(monks[0], monks[1], f"Monk {SIZE + i}")
            assert sum(pool.map(lambda _: is_cast(monks[0], choice, paper_id=paper_id), range(2))) == 1
            monks[0].call("carrying/take_back", seen=monks[0].call("room/latest")["hand_back"])
        cast = pool.map(lambda n: is_cast(monks[n // 2], choices[n // 2]), range(2 * SIZE))
        for name in AWAY:
            secretary.call("absences/mark_away", election_id=1, name=name)
        assert sum(cast) == SIZE

    server.kill()
    server.wait()
    server = start(2)
    for teller in monks[:2]:
        teller.call("tellers/confirm", id=FIRST)
    record = secretary.call("records/one", id=1)
    assert (record["attendance"][0]["away"], record["attendance"][0]["absent"]) == (AWAY, []), record
    count = record["results"][0]["count"]
    assert count["lines"][:2] == [{"name": "Monk 59", "votes": 44}, {"name": "Monk 0", "votes": 22}], count
    assert (count["needed"], count["winner"]) == (44, "Monk 59"), count
    assert not any(choice in log()[before_voting:] for choice in choices)
except Exception:
    print(log()[-4000:])
    raise
finally:
    server.kill()
    server.wait()
