import calls { Edit }
import server/access_test { Customer }
import server/scenarios { anonymous }
import server/two_worlds
import ./account { joined, signed_in }
import ./exams { choose, started }
import ./main { play }
import ./people { invited }
import ./practice { next_turn }
import ./questions { add_group, labeled, wording }

// This fails if a user can see or change what's another's, or use what's only for staff. It finds
// each export by itself. Whatever the app means to share is listed here.
test "each route keeps users apart" with scenarios {
  set_time_limit(5m)
  access_test.run(play_with_pool, set_up_users, [
    :shared("/_calls/account/join"),
    :shared("/_calls/reset/*"),
    :shared_input("/_calls/exams/pick", "question_id"),
    :shared_input("/_calls/practice/answer", "question_id"),
    :shared_input("/_calls/practice/next", "chosen_group"),
  ])
}

// The test above lets a `:shared` route send anything. This one plays a scene twice, changing only
// a secret, and fails if any route then sends an outsider something different.
test "only staff can tell what a member's email address is" with scenarios {
  set_time_limit(5m)
  two_worlds.run(play, worlds => {
    (admin, (bo, _)) = (signed_in("admin"), invited("bo"))
    _ = worlds.secretly_either(
      owner: admin,
      outsiders: [bo, anonymous()],
      () => admin.post_call(Server.people.invite("Ann", "ann@example.com", :student)),
      () => admin.post_call(Server.people.invite("Ann", "amy@example.com", :student)),
    )
  })
}

test "a student can't tell how another has answered" with scenarios {
  set_time_limit(5m)
  two_worlds.run(play, worlds => {
    (ann, bo) = (joined("ann"), joined("bo"))
    _ = add_group(signed_in("admin"), "ORB", 2)
    answering = Server.practice.answer(next_turn(ann).ticket, :c)
    _ = worlds.secretly(owner: ann, outsiders: [bo, anonymous()], () => ann.post_call(answering))
  })
}

// Answering is meant to tell them, so that call is left out.
test "a student can't tell a question's answer or its explanation before answering" with scenarios {
  set_time_limit(5m)
  two_worlds.run(
    play,
    worlds => {
      (ida, ann) = (signed_in("admin"), joined("ann"))
      _ = add_group(ida, "ORB", 1)
      seen = labeled(ida, "ORB01")
      first = wording("Which?")
      var second = copy first
      second.right = :a
      second.explanation = "Because of chemistry."
      _ = worlds.secretly_either(
        owner: ida,
        outsiders: [ann, anonymous()],
        () => ida.post_call(Server.questions.change(seen.id, Edit.of(seen.wording, first))),
        () => ida.post_call(Server.questions.change(seen.id, Edit.of(seen.wording, second))),
      )
    },
    except: ["POST /_calls/practice/answer"],
  )
}

fn play_with_pool(scene: fn()) {
  play(() => {
    _ = add_group(signed_in("admin"), "ORB", 2)
    scene()
  })
}

// List what a lower role may use after `except`, so that a route that's added later is refused too.
const only_for_admins = """
  /_calls/people/* except /_calls/people/list /_calls/people/invite /_calls/people/withdraw
  /_calls/people/set_disabled
  """

// This is called for each of two users, on one server. If the test can't make an export work, it
// prints a line to add here, and a release waits for that.
fn set_up_users(name: Str) -> Customer {
  (user, signed_out, admin) = (joined(name), joined("old-{name}"), signed_in("admin"))
  expect signed_out.post("/_calls/sign_out", "").status() == 204
  _ = user.send(Server.practice.answer(next_turn(user).ticket, :c))
  user.send(Server.exams.hand_in(started(user).id))
  choose(user, started(user), 0, :c)
  ((clerk, _), (leaver, leaver_id)) =
    (invited("clerk-{name}", :instructor), invited("left-{name}", :instructor))
  Customer {
    people: [user],
    staff: [copy admin, copy clerk],  // They may see every user's data.
    staff_only: [
      "/_calls/people/*", "/_calls/groups/*", "/_calls/importing/*", "/_calls/questions/*",
      "/_calls/roster/*",
    ],
    refused: [(signed_out, "/_calls/account/me"), (clerk, only_for_admins)],
    leavers: [(leaver, admin.new_call(Server.people.set_disabled(leaver_id, true)))],
  }
}
