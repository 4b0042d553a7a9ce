import server/access_test { Customer }
import server/scenarios { Reply, TestClient, anonymous }
import server/two_worlds
import ./account { joined, signed_in }
import ./group { add_core, add_marker, at, dated, propose, proposing, save_samples, set_year }
import ./main { play }
import ./people { invited, invited_by }
import ./revisions { Suggestion }
import ./state { CoreDetails, Name }
import ./cores

// This fails if a user can see or change what's another's, or use what's only for curators. It
// finds each export by itself. What the whole group is meant to share is listed here.
test "each route keeps users apart" with scenarios {
  set_time_limit(5m)
  access_test.run(play, set_up_users, [
    :shared("/_calls/account/join"),
    :shared("/_calls/reset/*"),
    :shared("/_calls/markers/list"),
    :shared("/_calls/markers/one"),
    :shared("/_calls/cores/list"),
    :shared("/_calls/cores/one"),
    :shared("/_calls/handover/candidates"),
    :shared("/_calls/handover/waits_until"),
    :shared_input("/_calls/handover/hand_over", "new_owner_id"),
    :shared("/_calls/history/of_core"),
    :shared("/_calls/revisions/propose"),
    :shared("/_calls/revisions/one"),
    :shared("/_calls/revision_lists/*"),
    :shared("/_calls/shifting/samples"),
    :shared_input("/_calls/cores/set_depths", "marker_id"),  // Any core may cite any marker.
  ])
}

// The test above lets a `:shared` route send anything. This one plays a scene twice, changing only
// a secret, and fails if any route then sends an outsider something different.
test "only curators can tell what a researcher's email address is" with scenarios {
  set_time_limit(5m)
  two_worlds.run(play, worlds => {
    (admin, (bo, _)) = (signed_in("admin"), invited("bo"))
    _ = worlds.secretly_either(
      owner: admin,
      outsiders: [bo, anonymous()],
      () => admin.post_call(Server.people.invite("Ann", "ann@example.com", :researcher)),
      () => admin.post_call(Server.people.invite("Ann", "amy@example.com", :researcher)),
    )
  })
}

// An invitee is in few replies. Here Ann has joined and worked, and Bo has a core to hand her.
test "nor can anyone else tell the address of a colleague who is at work" with scenarios {
  set_time_limit(5m)
  two_worlds.run(
    play,
    worlds => {
      (admin, (bo, _)) = (signed_in("admin"), invited("bo"))
      _ = add_core(bo, "Pond", [])
      _ = worlds.secretly_either(
        owner: admin,
        outsiders: [bo, anonymous()],
        () => put_ann_to_work(admin, "ann"),
        () => put_ann_to_work(admin, "zoe"),
      )

      // The search knows Ann's password, and signing in with that has to work. A guess mustn't
      // tell.
      _ = bo.post_call(Server.account.sign_in("ann@example.com", "a-wrong-guess"))
    },
    except: ["POST /_calls/account/sign_in"],
  )
}

// The two mailboxes sort on either side of Bo's, in case a list is in the order of addresses.
fn put_ann_to_work(admin: TestClient, mailbox: Str) -> Reply {
  ann = invited_by(admin, "Ann", mailbox)
  marker = add_marker(ann, "Ash", 1_000)
  _ = add_core(ann, "Lake", [at(marker, 10)])
  ann.post_call(proposing(ann, marker, Suggestion { dating: dated(1_100) }))
}

// List what a lower role may use after `except`, so that a route that's added later is refused too.
const only_for_the_group = """
  /_calls/* except /_calls/account/join /_calls/account/sign_in /_calls/reset/* /_calls/sign_out
  """

const only_for_admins = """
  /_calls/people/* except /_calls/people/list /_calls/people/invite /_calls/people/withdraw
  /_calls/people/set_disabled
  """

// This is called for each of two users, on one server. If the test can't make an export work, it
// prints a line to add here, and a release waits for that.
fn set_up_users(name: Str) -> Customer {
  (user, signed_out, admin) = (joined(name), joined("old-{name}"), signed_in("admin"))
  expect signed_out.post("/_calls/sign_out", "").status() == 204
  ((clerk, _), (leaver, leaver_id)) =
    (invited("clerk-{name}", :curator), invited("left-{name}", :curator))
  marker = add_marker(user, "{name} ash", 1_000)
  lake = add_core(user, "{name} lake", [at(marker, 10)])
  set_year(user, lake, 2024)
  _ = user.send(Server.cores.add(CoreDetails { name: Name("{name} mire"), year: 2024 }))
  save_samples(user, lake, "{name} mud; 10")
  _ = propose(user, marker, 1_100)
  Customer {
    people: [user],
    staff: [copy admin, copy clerk],  // They may see every user's data.
    staff_only: [
      "/_calls/people/*", "/_calls/markers/describe", "/_calls/markers/remove",
      "/_calls/revisions/accept", "/_calls/revisions/decline",
    ],
    refused: [
      (signed_out, only_for_the_group),
      (anonymous(), only_for_the_group),
      (clerk, only_for_admins),
    ],
    leavers: [(leaver, admin.new_call(Server.people.set_disabled(leaver_id, true)))],
  }
}
