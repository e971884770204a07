import server/access_test { Customer }
import server/scenarios { anonymous }
import server/two_worlds
import ./account { signed_in }
import ./main { play }
import ./people { invited }

// This fails if a user can see or change what's another's, or use what's only for staff. It finds
// each export by itself. What the whole house is meant to see is listed as `:shared`.
test "each route keeps users apart" with scenarios {
  set_time_limit(5m)
  access_test.run(play, set_up_users, [
    :shared("/_calls/account/join"),
    :shared("/_calls/reset/*"),
    :shared("/_calls/records/*"),
    :shared("/_calls/roll/list"),
    :shared("/_calls/room/*"),
    :shared("/_calls/preparing/proposed"),

    // These take a part in an election, and not a role, so their own scenes try everyone else.
    :untested("POST /_calls/answering/accept"),
    :untested("POST /_calls/answering/decline"),
    :untested("POST /_calls/answering/witness"),
    :untested("POST /_calls/carrying/call_off"),
    :untested("POST /_calls/carrying/join"),
    :untested("POST /_calls/carrying/offer"),
    :untested("POST /_calls/motions/agree"),
    :untested("POST /_calls/tellers/confirm"),
    :untested("POST /_calls/tellers/object"),
    :untested("POST /_calls/voting/cast"),
  ])
}

// The test above lets a `:shared` route send anything. This one plays a scene twice, changing only
// a secret, and fails if any route then sends an outsider something different. secrecy.tests does
// the same for the votes.
test "only the secretary can tell what a member's email address is" with scenarios {
  set_time_limit(5m)
  two_worlds.run(play, worlds => {
    (admin, (bo, _)) = (signed_in("admin"), invited("bo"))
    _ = worlds.secretly_either(
      owner: admin,
      outsiders: [bo, anonymous()],
      () => admin.post_call(Server.people.invite("Ann", "ann@example.com", :member)),
      () => admin.post_call(Server.people.invite("Ann", "amy@example.com", :member)),
    )
  })
}

// This is called for each of two users, on one server. If the test can't make an export work, it
// prints a line to add here, and a release waits for that.
fn set_up_users(name: Str) -> Customer {
  (user, signed_out, admin) = (invited(name).0, invited("old-{name}").0, signed_in("admin"))
  expect signed_out.post("/_calls/sign_out", "").status() == 204
  (leaver, leaver_id) = invited("left-{name}", :secretary)
  Customer {
    people: [user],
    staff: [copy admin],  // They may see every user's data.
    staff_only: [
      "/_calls/people/*", "/_calls/presiding/*", "/_calls/preparing/setup",
      "/_calls/preparing/save", "/_calls/preparing/discard", "/_calls/roll/add",
      "/_calls/roll/update", "/_calls/roll/remove", "/_calls/roll/give_account",
      "/_calls/motions/propose", "/_calls/motions/withdraw", "/_calls/answering/record",
      "/_calls/answering/withdraw", "/_calls/absences/*",
    ],
    refused: [(signed_out, "/_calls/account/my_name")],
    leavers: [(leaver, admin.new_call(Server.people.set_disabled(leaver_id, true)))],
  }
}
