import server/access_test { Customer }
import server/scenarios { anonymous }
import server/two_worlds
import ./account { joined, signed_in }
import ./main { play }
import ./people { Appointment, invited }
import ./providers

// This fails if a user can see or change what's another's, or use what's above their role. It finds
// each export by itself.
test "each route keeps users apart" with scenarios {
  set_time_limit(5m)
  access_test.run(play, set_up_users, [
    :shared("/_calls/account/join"),
    :shared("/_calls/reset/*"),
    :shared("/_calls/providers/*"),
    :shared("/_calls/courses/*"),
    :shared("/_calls/book/list"),
    :shared("/_calls/evaluation/check"),
  ])
}

// The test above lets a `:shared` route send anything. Each of these plays a scene twice, changing
// only a secret, and fails if any route then sends an outsider something different.
test "only a registrar can tell what someone's email address is" with scenarios {
  set_time_limit(5m)
  two_worlds.run(play, worlds => {
    (registrar, (bo, _)) = (signed_in("registrar"), invited("bo"))
    _ = worlds.secretly_either(
      owner: registrar,
      outsiders: [bo, anonymous()],
      () => registrar.post_call(Server.people.invite("Ann", "ann@example.com", Appointment {
        role: :visitor,
      })),
      () => registrar.post_call(Server.people.invite("Ann", "amy@example.com", Appointment {
        role: :visitor,
      })),
    )
  })
}

// These list what a role may use after `except`, so that a route that's added later is refused too.
const not_for_advisers = "/_calls/people/* /_calls/decisions/* /_calls/priority/*"

// This is called for each of two visitors, on one server.
fn set_up_users(name: Str) -> Customer {
  (visitor, signed_out, registrar) = (joined(name), joined("old-{name}"), signed_in("registrar"))
  expect signed_out.post("/_calls/sign_out", "").status() == 204
  department_id = registrar.send(Server.providers.add(:department, "Studies {name.size}"))
  (adviser, _) = invited("adviser-{name}", :adviser, department_id)
  (leaver, leaver_id) = invited("left-{name}", :registrar)
  Customer {
    people: [visitor],
    staff: [copy registrar, copy adviser],
    staff_only: [
      "/_calls/people/*", "/_calls/rulings/*", "/_calls/proposals/*", "/_calls/decisions/*",
      "/_calls/priority/*",
    ],
    refused: [(signed_out, "/_calls/account/profile"), (adviser, not_for_advisers)],
    leavers: [(leaver, registrar.new_call(Server.people.set_disabled(leaver_id, true)))],
  }
}
