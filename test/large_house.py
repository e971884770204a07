#!/usr/bin/env python3
# Elects an abbot in a house of 60 through the built server. Every elector sends his ballot twice at
# once, and the server is killed before the count. Its log must never say whom anyone chose.
import concurrent.futures, re
from harness import PASSWORD, Person, log, signed_in, start, wait_for

SIZE = 60
FIRST = {"election": 1, "number": 1}


# A mail may be sent twice, and the log may be read halfway through a line. So this goes by the
# address, and waits for the link's closing quote.
def mailed_code(email):
    link = re.compile(rf'to "{re.escape(email)}".*?/reset#(\w+)"', re.DOTALL)
    return wait_for(lambda: link.search(log())).group(1)


def enroll(secretary):
    for i in range(SIZE):
        monk = {"name": f"Monk {i}", "born": "1960-01-01", "professed": "1990-01-01", "is_priest": True}
        secretary.call("roll/add", particulars=monk)
    ids = [entry["id"] for entry in secretary.call("roll/list")]
    monks = []
    for i, monk_id in enumerate(ids):
        email = f"monk{i}@example.com"
        secretary.call("roll/give_account", id=monk_id, email=email)
        Person().call("reset/set_password", code=mailed_code(email), password=PASSWORD)
        monks.append(signed_in(email))
    return ids, monks


def open_first_scrutiny(secretary, tellers):
    setup = secretary.call("preparing/setup")
    secretary.call("preparing/save", change={"was": setup, "now": setup | {"tellers": tellers}})
    secretary.call("presiding/freeze", seen=secretary.call("preparing/proposed"))
    secretary.call("presiding/open", id=FIRST)


def is_cast(monk, candidate):
    try:
        monk.call("voting/cast", id=FIRST, candidate=candidate)
        return True
    except RuntimeError as refusal:
        assert "already voted" in str(refusal), refusal
        return False


server = start(1)
try:
    secretary = signed_in("secretary@example.com")
    ids, monks = enroll(secretary)
    open_first_scrutiny(secretary, ids[:2])

    # Exactly two thirds choose the last monk, and the rest choose the first.
    choices = [ids[-1]] * 40 + [ids[0]] * 20
    before_voting = len(log())
    with concurrent.futures.ThreadPoolExecutor(16) as pool:
        cast = pool.map(lambda n: is_cast(monks[n // 2], choices[n // 2]), range(2 * SIZE))
        assert sum(cast) == SIZE

    server.kill()
    server.wait()
    server = start(2)
    for teller in monks[:2]:
        teller.call("tellers/confirm", id=FIRST)
    count = secretary.call("records/one", id=1)["results"][0]["count"]
    assert count["lines"][:2] == [{"name": "Monk 59", "votes": 40}, {"name": "Monk 0", "votes": 20}], count
    assert (count["needed"], count["winner"]) == (40, "Monk 59"), count
    assert not any(choice in log()[before_voting:] for choice in choices)
except Exception:
    print(log()[-4000:])
    raise
finally:
    server.kill()
    server.wait()
