import calls { Edit, ExportCall, Seen }
import time
import server/access_test { Customer }
import server/request_search
import server/scenarios { TestClient, anonymous, checkpoint, wait }
import server/two_worlds
import ./account { joined, signed_in }
import ./answers
import ./away
import ./company { Company, asks, friday, go_to, new_topic, seen_question }
import ./inbox
import ./main { play }
import ./people { id_of, invited }
import ./preferences
import ./questions
import ./rows/question { Wording }
import ./spread
import ./take_down

fn going_away() -> ExportCall<()> { Server.away.until("UTC", time.date(friday)) }

// This fails if a user can see or change what's another's, or use what's only for curators or
// admins. It finds each export by itself. What the app is meant to share is listed here.
test "each route keeps users apart" with scenarios {
  set_time_limit(10m)
  access_test.run(play, set_up_users, [
    :shared("/_calls/account/join"),
    :shared("/_calls/reset/*"),
    :shared("/_calls/topics/list /_calls/topics/choices /_calls/topics/get"),
    :shared("/_calls/board/list /_calls/similar/solved /_calls/questions/get"),
    :shared("/_calls/answers/list /_calls/answers/add /_calls/answers/comment"),
    :shared_input("/_calls/questions/ask /_calls/preferences/set_muted", "topic_id"),
    :shared_input("/_calls/questions/move", "topic_id"),
  ])
}

// This is called for each of two users, on one server. Each has a colleague who answers them.
fn set_up_users(name: Str) -> Customer {
  (user, colleague, signed_out) = (joined(name), joined("{name}-mate"), joined("old-{name}"))
  (admin, (leaver, leaver_id)) = (signed_in("admin"), invited("left-{name}", :curator))
  for person in [copy user, copy signed_out, copy leaver] {
    person.send(Server.preferences.set_limit(0))
  }

  expect signed_out.post("/_calls/sign_out", "").status() == 204

  topic_id = new_topic("About {name}")
  user.send(Server.questions.withdraw(seen_question(asks(user, topic_id, "Oops, {name}?"))))
  ids = List.filled_by(2, _ => asks(user, topic_id, "Who is {name}?"))

  // If the test has already given other people room, the question may have gone to them.
  if colleague.send(Server.questions.get(ids[0])).is_in_my_inbox {
    colleague.send(Server.inbox.pass(ids[0], "Not now, {name}."))
  }

  colleague.send(Server.answers.add(ids[0], "Who?"))
  _ = colleague.send(Server.answers.revise(ids[0], Edit.of("Who?", "That's {name}.")))

  // The search copies these, and so accepts an answer and takes down each kind of post.
  spare = asks(user, topic_id, "Is {name} the password?")
  colleague.send(Server.answers.add(spare, "It was, {name}."))
  offer = copy user.send(Server.answers.list(spare))[0].offer
  user.send(Server.answers.accept(spare, Seen.of(offer)))
  user.send(Server.answers.comment(spare, offer.author_id, "Oh, {name}."))
  comment_id = copy user.send(Server.answers.list(spare))[0].comments[0].id
  admin.send(Server.take_down.comment(spare, offer.author_id, comment_id))
  admin.send(Server.take_down.answer(spare, Seen.of(offer)))
  admin.send(Server.take_down.question(seen_question(spare)))

  // The test copies this move. Left open, the question would wait, and rightly go to the other
  // user.
  misfiled = asks(user, topic_id, "Does {name} belong here?")
  user.send(Server.questions.move(misfiled, new_topic("More about {name}")))
  user.send(Server.questions.withdraw(seen_question(misfiled)))

  // The test copies this, and so reads a spread that has something in it.
  _ = user.send(Server.spread.of(ids[0]))

  user.send(going_away())
  user.send(Server.away.come_back())

  // This leaves a question in the user's own inbox.
  user.send(Server.preferences.set_limit(1))
  _ = asks(colleague, topic_id, "Where is {name}?")

  // Nobody is left with room, since they would rightly be handed the other user's questions.
  for person in [copy user, copy colleague] { person.send(Server.preferences.set_limit(0)) }
  user.send(Server.preferences.set_muted(topic_id, true))

  // This works only once, so it comes last, where the test can have the others try it first.
  admin.send(Server.people.invite("no-{name}", "no-{name}@example.com", :member))
  admin.send(Server.people.withdraw(id_of(admin, "no-{name}")))
  Customer {
    people: [user, colleague],
    staff: [copy admin],
    staff_only: [
      "/_calls/people/*", "/_calls/topics/add", "/_calls/topics/relabel",
      "/_calls/topics/set_archived", "/_calls/take_down/*",
    ],
    refused: [(signed_out, "/_calls/account/me")],
    leavers: [(leaver, admin.new_call(Server.people.set_disabled(leaver_id, true)))],
  }
}

// ## Secrets
// Each of these plays a scene twice, changing only a secret, and fails if any route then sends an
// outsider something different.

// The outsiders copy this, since they couldn't guess a time zone.
fn go_away_and_back(person: TestClient) {
  person.send(going_away())
  person.send(Server.away.come_back())
}

test "only an admin can tell what a member's email address is" with scenarios {
  set_time_limit(5m)
  two_worlds.run(play, worlds => {
    (admin, (bo, _)) = (signed_in("admin"), invited("bo"))
    go_away_and_back(bo)
    _ = worlds.secretly_either(
      owner: admin,
      outsiders: [bo, anonymous()],
      () => admin.post_call(Server.people.invite("Ann", "ann@example.com", :member)),
      () => admin.post_call(Server.people.invite("Ann", "amy@example.com", :member)),
    )
  })
}

test "only the asker can tell who passed, or what they wrote" with scenarios {
  set_time_limit(5m)
  two_worlds.run(play, worlds => {
    (firm, (curator, _)) = (Company("ann bo cy di"), invited("ed", :curator))
    go_away_and_back(curator)
    id = firm.ask("ann")
    _ = worlds.secretly_either(
      owner: firm.of("ann"),
      outsiders: [firm.of("di"), curator, signed_in("admin"), anonymous()],
      () => firm.of("bo").post_call(Server.inbox.pass(id, "Try Pat.")),
      () => firm.of("cy").post_call(Server.inbox.pass(id, "Too busy.")),
    )
  })
}

test "only the asker can tell who didn't reply, or left it by being away" with scenarios {
  set_time_limit(5m)
  two_worlds.run(play, worlds => {
    (firm, (curator, _)) = (Company("ann bo cy di"), invited("ed", :curator))
    curator.send(Server.preferences.set_limit(0))
    _ = firm.ask("ann")
    _ = worlds.secretly_either(
      owner: firm.of("ann"),
      outsiders: [firm.of("di"), curator, signed_in("admin"), anonymous()],
      () => firm.of("bo").post_call(going_away()),
      () => firm.of("cy").post_call(going_away()),
    )

    go_to(friday + 9h)
  })
}

// An asker can always see that their question didn't reach someone, but not why.
test "nobody else can tell someone who is away from someone whose limit is 0" with scenarios {
  set_time_limit(5m)
  two_worlds.run(play, worlds => {
    firm = Company("ann bo")
    _ = firm.solved_by("bo", asker: "ann")
    _ = worlds.secretly_either(
      owner: firm.of("bo"),
      outsiders: [firm.of("ann"), signed_in("admin"), anonymous()],
      () => firm.of("bo").post_call(going_away()),
      () => firm.of("bo").post_call(Server.preferences.set_limit(0)),
    )
  })
}

test "only the asker can tell whom a question went to" with scenarios {
  set_time_limit(5m)
  two_worlds.run(play, worlds => {
    (firm, (curator, _)) = (Company("ann bo cy di"), invited("ed", :curator))
    go_away_and_back(curator)
    asking = Server.questions.ask(firm.travel, Wording { title: "Trains?", details: "" })
    _ = worlds.secretly_either(
      owner: firm.of("ann"),
      outsiders: [firm.of("di"), curator, signed_in("admin"), anonymous()],
      () => {
        firm.set_limit("bo", 0)
        firm.of("ann").post_call(asking)
      },
      () => {
        firm.set_limit("cy", 0)
        firm.of("ann").post_call(asking)
      },
    )
  })
}

test "only the asker can tell whether a question was sent on" with scenarios {
  set_time_limit(5m)
  two_worlds.run(play, worlds => {
    (firm, (curator, _)) = (Company("ann bo cy di ed"), invited("fay", :curator))
    go_away_and_back(curator)
    curator.send(Server.preferences.set_limit(0))
    (ann, id) = (firm.of("ann"), firm.ask("ann"))
    firm.answer("bo", id)
    _ = worlds.secretly_either(
      owner: ann,
      outsiders: [firm.of("di"), curator, signed_in("admin"), anonymous()],
      () => ann.post_call(Server.spread.widen(id, Seen.of(1))),
      () => ann.post_call(Server.preferences.set_limit(3)),
    )
  })
}

test "only the asker can tell whom a move sent a question to" with scenarios {
  set_time_limit(5m)
  two_worlds.run(play, worlds => {
    (firm, (curator, _)) = (Company("ann bo cy di ed flo"), invited("gus", :curator))
    go_away_and_back(curator)
    moving = Server.questions.move(firm.ask("ann"), new_topic("Payroll"))
    _ = worlds.secretly_either(
      owner: firm.of("ann"),
      outsiders: [firm.of("di"), curator, signed_in("admin"), anonymous()],
      () => {
        firm.set_limit("ed", 0)
        firm.of("ann").post_call(moving)
      },
      () => {
        firm.set_limit("flo", 0)
        firm.of("ann").post_call(moving)
      },
    )
  })
}

test "a colleague can't tell what a withdrawn question said" with scenarios {
  set_time_limit(5m)
  two_worlds.run(play, worlds => {
    (firm, (cy, _)) = (Company("ann bo"), invited("cy"))
    go_away_and_back(cy)
    ann = firm.of("ann")
    _ = worlds.secretly_either(
      owner: ann,
      outsiders: [firm.of("bo"), cy, anonymous()],
      () => ann.post_call(Server.questions.withdraw(seen_question(firm.ask("ann", "Severance?")))),
      () => ann.post_call(Server.questions.withdraw(seen_question(firm.ask("ann", "Promotion?")))),
    )
  })
}

// Those compare only replies, so this looks at the mail and the log.
test "a pass is mailed to nobody, and its note isn't logged" with scenarios {
  play(() => {
    firm = Company("ann bo cy di ed")
    id = firm.ask("ann", "Who books ferries?")
    wait(10s)
    since = checkpoint()
    for name in ["bo", "cy", "di"] { firm.of(name).send(Server.inbox.pass(id, "I get seasick.")) }
    wait(10s)
    expect since.places_reached("I get seasick.").is_empty()
    expect since.places_reached("Who books ferries?") == [:mail("ed@example.com")]
    expect since.outgoing_calls("MAIL").size == 1
  })
}

test "no request breaks a rule or causes a panic" (seed: request_search.Seed) with scenarios {
  set_time_limit(30m)
  request_search.run(play, seed, set_up_users, requests: 100)
}
