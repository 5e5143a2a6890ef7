// Rows that earlier releases could save, and that no route of this one does.
import settings
import server/members
import server/password_reset
import server/rules
import server/saved_state
import server/scenarios { anonymous, checkpoint, day, kill, start, wait }
import server/store
import ./account { mailed_code, signed_in }
import ./company { Company, friday, go_to, mailed, reminder, saturday, thursday, wednesday }
import ./main { settings_for_scenes }
import ./people { disables, invited, link_works }
import ./reset
import ./roles { Role }
import ./rows/handoff { Outcome }
import ./rows/helper { Helper }
import ./rows/question { Question, Wording }
import ./rows/topic { Label, Topic }
import ./state { database, store_options }

// Saves the first admin, who has invited Wes with no record of the sender, and the account ann+2.
fn save_earlier_rows() {
  with saved_state.Store = database.open(store_options) {
    (rank, password) = (Role.admin.rank(), members.hash_password("a-password", database))
    members.add_admin_from_env_with(
      "ADMIN_EMAIL",
      "ADMIN_PASSWORD",
      database,
      rank,
      (draft, admin) => {
        draft.state.names.insert(admin.id, "Admin")
        draft.state.helpers.insert(admin.id, Helper {})
        wes = password_reset.invite(
          edit draft.tx,
          "wes@example.com",
          members.allowed_by_app(),
          database,
        )
        draft.state.names.insert(wes.id, "wes")

        ann = members.add_account(edit draft.tx, "ann+2@example.com", password, database)
        members.confirm_address(edit draft.tx, ann.id, ann.name, members.allowed_by_app(), database)
        draft.state.names.insert(ann.id, "Ann")
        draft.state.helpers.insert(ann.id, Helper {})
      },
    )
  }
}

fn start_on_earlier_rows() -> u8 {
  save_earlier_rows() catch e { panic("{e}") }
  main.main()
}

fn play_upgraded(scene: fn()) {
  scenarios.run(start_on_earlier_rows, settings: settings_for_scenes(), scene)
}

test "an invitation whose sender isn't known stays when its sender is disabled" with scenarios {
  play_upgraded(() => {
    code = mailed_code("wes", scenarios.Checkpoint {})
    (bo, _) = invited("bo", :admin)
    disables(bo, "admin")
    expect link_works(code)
  })
}

test "an account with a + still signs in, and can reset its password" with scenarios {
  play_upgraded(() => {
    expect signed_in("ann+2").send(Server.account.me()).name == "Ann"
    since = checkpoint()
    anonymous().send(Server.reset.send_link("ann+2@example.com"))
    anonymous().send(Server.reset.set_password(mailed_code("ann+2", since), "another-password"))
    anonymous().send(Server.account.sign_in("ann+2@example.com", "another-password"))
  })
}

// ## Questions that were held before there were deadlines

// Today's rules would refuse such a handoff, so this has just the tables that it needs, and no
// rules.
type EarlierState {
  names: store.Table<Text, state.UserName> = store.Table(),
  helpers: store.Table<Text, Helper> = store.Table(),
  topics: store.Table<Text, Topic> = store.Table(),
  questions: store.Table<Text, Question> = store.Table(),
  handoffs: store.Table<(Text, Text), EarlierHandoff> = store.Table(),
}

data EarlierHandoff { circle: Int, handed_at: Moment, outcome: Outcome = :holding }

EarlierState is store.Tables

EarlierState is saved_state.Stored {
  keeps_members = true

  fn rules(_before: EarlierState, _after: EarlierState, edit _tx: saved_state.Tx) {}
}

const earlier_database = saved_state.Database<EarlierState>.new()

// Saves Ann's question "q", which Bo has held for a month.
fn save_a_held_question() {
  with saved_state.Store = earlier_database.open(store_options) {
    password = members.hash_password("a-password", earlier_database)
    earlier_database.change(rules.no_caller(), (db, tx) => {
      var ids = List<Text>()
      for name in ["ann", "bo"] {
        member = members.add_account(edit tx, "{name}@example.com", password, earlier_database)
        members.confirm_address(
          edit tx,
          member.id,
          member.name,
          members.allowed_by_app(),
          earlier_database,
        )
        db.names.insert(member.id, name)
        db.helpers.insert(member.id, Helper {})
        ids.push(member.id)
      }

      asked_at = tx.now - day * 30
      db.topics.insert("travel", Topic { label: Label { name: "Travel", about: "" } })
      db.questions.insert("q", Question {
        asker_id: ids[0],
        topic_id: "travel",
        wording: Wording { title: "Trains?", details: "" },
        asked_at,
        circles: 1,
      })

      db.handoffs.insert(("q", ids[1]), EarlierHandoff { circle: 1, handed_at: asked_at })
    })
  }
}

fn start_on_a_held_question() -> u8 {
  if not settings.has("IS_A_RESTART") {
    save_a_held_question() catch e { panic("{e}") }
  }

  main.main()
}

fn play_with_a_held_question(scene: fn(Company)) {
  scenarios.run(start_on_a_held_question, settings: settings_for_scenes(), () => {
    scene(Company {
      people: Map.of(["ann", "bo"], name => (Text(name), signed_in(name))),
      travel: "travel",
    })
  })
}

test "a question that's held at the upgrade has 96 hours from the first start" with scenarios {
  play_with_a_held_question(firm => {
    since = checkpoint()
    go_to(wednesday + 9h)
    start(["IS_A_RESTART=1"])
    go_to(thursday + 8h + 59m)
    expect mailed(since, reminder) == ""
    go_to(thursday + 9h)
    expect mailed(since, reminder) == "bo"
    go_to(friday + 8h + 59m)
    expect firm.inbox("bo") == ["q"] and mailed(since, reminder) == "bo"
    go_to(friday + 9h)
    expect firm.inbox("bo").is_empty() and firm.outcomes("ann", "q") == "bo no_reply"
  })
}

test "it leaves at the next start, with no reminder, if the server is off when its time is up"
    with scenarios {
  play_with_a_held_question(firm => {
    since = checkpoint()
    go_to(wednesday + 9h)
    kill()
    go_to(saturday + 9h)
    start(["IS_A_RESTART=1"])
    wait(1s)
    expect firm.inbox("bo").is_empty() and firm.outcomes("ann", "q") == "bo no_reply"
    wait(1m)
    expect since.outgoing_calls("MAIL").is_empty()
  })
}
