import calls { Edit }
import server/access_test { Customer }
import server/scenarios { Call, TestClient, anonymous, checkpoint }
import server/two_worlds
import ../share/choices { Letter }
import ./account
import ./exams
import ./helpers {
  add_group, choose, chosen, current, handed_in, invited, joined, labeled, mailed_code, next_turn,
  pasted_pool, signed_in, started, wording,
}
import ./importing
import ./main { play }
import ./paper { Draw }
import ./people
import ./practice { Ticket }
import ./questions
import ./reset

// This fails if a user can see or change what's another's, or use what's only for staff. It finds
// each export by itself. Whatever the app means to share is listed here.
test "each route keeps users apart" with scenarios {
  set_time_limit(5m)
  access_test.run(play_with_pool, set_up_users, [
    :shared("/_calls/account/join"),
    :shared("/_calls/reset/*"),
    :shared_input("/_calls/exams/pick", "question_id"),
    :shared_input("/_calls/practice/answer", "question_id"),
    :shared_input("/_calls/practice/next", "chosen_group"),
  ])
}

// The test above lets a `:shared` route send anything. These play a scene twice, changing only a
// secret, and fail if any route then sends an outsider something different.
test "only staff can tell what a member's email address is" with scenarios {
  set_time_limit(5m)
  two_worlds.run(play_with_pool, worlds => {
    (admin, (bo, _)) = (signed_in("admin"), invited("bo"))
    _ = worlds.secretly_either(
      owner: admin,
      outsiders: [bo, anonymous()],
      () => admin.post_call(Server.people.invite("Ann", "ann@example.com", :student)),
      () => admin.post_call(Server.people.invite("Ann", "amy@example.com", :student)),
    )
    send_hard_writes(bo)
  })
}

type Work = answer | start | pick | hand_in

test "a student can't tell what another has done, in practice or on an exam" with scenarios {
  set_time_limit(5m)
  work = each(Work.answer, :start, :pick, :hand_in)
  two_worlds.run(play_with_pool, worlds => {
    (ann, bo) = (joined("ann"), joined("bo"))
    secret = ready_to(ann, work)
    _ = worlds.secretly(owner: ann, outsiders: [bo, anonymous()], () => secret.send())
    send_hard_writes(bo)
  })
}

// Takes the steps that lead up to this work, and returns the call that does it.
fn ready_to(student: TestClient, work: Work) -> Call {
  if work is :answer {
    return student.new_call(Server.practice.answer(next_turn(student).ticket, :c))
  }

  if work is :start { return student.new_call(Server.exams.start(:unluckiest)) }
  exam = started(student)
  choose(student, exam, 0, :a)
  if work is :hand_in {
    return student.new_call(Server.exams.hand_in(exam.id, chosen(student)))
  }

  card = exam.questions[0].card
  student.new_call(Server.exams.pick(card.question_id, card.revision, :c, exam.id))
}

// An answer or a hand-in that's accepted is meant to tell them, so the test doesn't make those up.
// The scene sends the ones that are refused.
test "a student can't tell a question's answer or its explanation before answering" with scenarios {
  set_time_limit(5m)
  two_worlds.run(
    play,
    worlds => {
      (ida, ann, bo) = (signed_in("admin"), joined("ann"), joined("bo"))
      _ = add_group(ida, "ORB", 1)
      (old_ticket, old_exam) = (next_turn(ann).ticket, started(ann))
      choose(ann, old_exam, 0, :c)
      seen = labeled(ida, "ORB01")
      first = wording("Which?")
      var second = copy first
      second.right = :a
      second.explanation = "Because of chemistry."
      _ = worlds.secretly_either(
        owner: ida,
        outsiders: [ann, bo, anonymous()],
        () => ida.post_call(Server.questions.change(seen.id, Edit.of(seen.wording, first))),
        () => ida.post_call(Server.questions.change(seen.id, Edit.of(seen.wording, second))),
      )

      expect handed_in(ann, old_exam) fails e and e.kind is :invalid
      repeated_ticket = Ticket { ..next_turn(ann).ticket, answer_count: 1 }
      for letter in Letter.all {
        expect choose(ann, old_exam, 0, letter) fails e and e.kind is :invalid
        for ticket in [old_ticket, repeated_ticket] {
          expect ann.send(Server.practice.answer(ticket, letter)) fails e and e.kind is :invalid
        }

        choose(ann, current(ann), 0, letter)
        expect ann.send(Server.exams.hand_in(old_exam.id, [none])) fails e and e.kind is :invalid
      }

      choose(ann, current(ann), 0, :c)
      _ = add_group(ida, "DOP", 1)
      expect handed_in(ann, old_exam) fails e and e.message.contains("your exam is short")
      ann.send(Server.exams.top_up(old_exam.id))

      expect ann.send(Server.importing.add(pasted_pool(["ORB01"]))) fails e and e.kind is :forbidden
      send_hard_writes(bo)
    },
    except: ["POST /_calls/practice/answer", "POST /_calls/exams/hand_in"],
  )
}

// two_worlds can't make up arguments that work for these, so a student and a visitor send them.
fn send_hard_writes(student: TestClient) {
  for draw in Draw.all {
    exam = started(student, draw)
    student.send(Server.exams.top_up(exam.id))
    choose(student, exam, 0, :c)
    student.send(Server.exams.discard(exam.id))
  }

  importing = Server.importing.add(pasted_pool(["ORB01", "ANT01"]))
  expect student.send(importing) fails e and e.kind is :forbidden
  expect anonymous().send(importing) fails e and e.kind is :signed_out

  // A new password signs its owner out, so it's set for someone who isn't one of the outsiders.
  (_, since) = (joined("cy"), checkpoint())
  anonymous().send(Server.reset.send_link("cy@example.com"))
  anonymous().send(Server.reset.set_password(mailed_code("cy", since), "a-password"))
  signed_in("cy").send(Server.account.change_password("a-password", "a-new-password"))
  expect student.send(Server.account.me()) succeeds
}

fn play_with_pool(scene: fn()) {
  play(() => {
    _ = add_group(signed_in("admin"), "ORB", 2)
    scene()
  })
}

// List what a lower role may use after `except`, so that a route that's added later is refused too.
const only_for_admins = """
  /_calls/people/* except /_calls/people/list /_calls/people/invite /_calls/people/withdraw
  /_calls/people/set_disabled
  """

// This is called for each of two users, on one server. If the test can't make an export work, it
// prints a line to add here, and a release waits for that.
fn set_up_users(name: Str) -> Customer {
  (user, signed_out, admin) = (joined(name), joined("old-{name}"), signed_in("admin"))
  ((clerk, _), (leaver, leaver_id)) =
    (invited("clerk-{name}", :instructor), invited("left-{name}", :instructor))
  expect signed_out.post("/_calls/sign_out", "").status() == 204
  for letter in Letter.all {
    _ = user.send(Server.practice.answer(next_turn(user).ticket, letter))
  }

  _ = handed_in(user, started(user))
  choose(user, started(user), 0, :c)
  Customer {
    people: [user],
    staff: [copy admin, copy clerk],  // They may see every user's data.
    staff_only: [
      "/_calls/people/*", "/_calls/groups/*", "/_calls/importing/*", "/_calls/questions/*",
      "/_calls/roster/*",
    ],
    refused: [(signed_out, "/_calls/account/me"), (clerk, only_for_admins)],
    leavers: [(leaver, admin.new_call(Server.people.set_disabled(leaver_id, true)))],
  }
}
