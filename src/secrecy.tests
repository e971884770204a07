// Each of these plays a scene twice, changing only how someone voted. The outsiders then try every
// route, including any that's added later, and the test fails if they're sent anything different.
import server/scenarios { Reply, TestClient, anonymous }
import server/two_worlds
import ./account { signed_in }
import ./house { at_first_scrutiny }
import ./main { play }
import ./tellers

// `two_worlds` checks that the secret's owner can tell the worlds apart, and not even a voter can
// read his vote back. So in one world he signs out of his tablet.
fn sign_out(tablet: TestClient) -> Reply { tablet.post("/_calls/sign_out", "") }

test "while a scrutiny is open, neither the secretary nor a teller can tell how a vote went"
    with scenarios {
  set_time_limit(5m)
  two_worlds.run(play, worlds => {
    (abbey, tablet) = (at_first_scrutiny(), signed_in("anselm"))
    _ = worlds.secretly_either(
      owner: tablet,
      outsiders: [copy abbey.secretary, copy abbey.dunstan, anonymous()],
      () => tablet.post_call(abbey.ballot("Bede")),
      () => {
        tablet.send(abbey.ballot(""))
        sign_out(tablet)
      },
    )
  })
}

test "until two tellers have confirmed a count, another elector can't tell what it is"
    with scenarios {
  set_time_limit(5m)
  two_worlds.run(play, worlds => {
    abbey = at_first_scrutiny()
    _ = worlds.secretly_either(
      owner: abbey.dunstan,
      outsiders: [copy abbey.bede],
      () => abbey.dunstan.post_call(abbey.ballot("Bede")),
      () => abbey.dunstan.post_call(abbey.ballot("")),
    )

    abbey.vote(["Bede", "", "Bede", "Bede"])
    abbey.dunstan.send(Server.tellers.confirm(abbey.sitting().id))
  })
}

test "once a count is announced, nobody can tell which of two voters chose which name"
    with scenarios {
  set_time_limit(5m)
  two_worlds.run(play, worlds => {
    (abbey, tablet) = (at_first_scrutiny(), signed_in("anselm"))
    _ = worlds.secretly_either(
      owner: tablet,
      outsiders: [copy abbey.secretary, copy abbey.dunstan],
      () => {
        abbey.bede.send(abbey.ballot("Egbert"))
        tablet.post_call(abbey.ballot("Cuthbert"))
      },
      () => {
        abbey.bede.send(abbey.ballot("Cuthbert"))
        tablet.send(abbey.ballot("Egbert"))
        sign_out(tablet)
      },
    )

    abbey.vote(["Bede", "Bede", ""])
    abbey.confirm()
  })
}
