// Accounts that earlier releases could save, and that no route of this one does.
import server/members
import server/password_reset
import server/saved_state
import server/scenarios { anonymous, checkpoint }
import ./account { mailed_code, signed_in }
import ./main { settings_for_scenes }
import ./people { id_of, invited, link_works }
import ./reset
import ./roles { Role }
import ./rows/helper { Helper }
import ./state { database, store_options }

// Saves the first admin, who has invited Wes with no record of the sender, and the account ann+2.
fn save_earlier_rows() {
  with saved_state.Store = database.open(store_options) {
    (rank, password) = (Role.admin.rank(), members.hash_password("a-password", database))
    members.add_admin_from_env_with(
      "ADMIN_EMAIL",
      "ADMIN_PASSWORD",
      database,
      rank,
      (draft, admin) => {
        draft.state.names.insert(admin.id, "Admin")
        draft.state.helpers.insert(admin.id, Helper {})
        wes = password_reset.invite(
          edit draft.tx,
          "wes@example.com",
          members.allowed_by_app(),
          database,
        )
        draft.state.names.insert(wes.id, "wes")

        ann = members.add_account(edit draft.tx, "ann+2@example.com", password, database)
        members.confirm_address(edit draft.tx, ann.id, ann.name, members.allowed_by_app(), database)
        draft.state.names.insert(ann.id, "Ann")
        draft.state.helpers.insert(ann.id, Helper {})
      },
    )
  }
}

fn start_on_earlier_rows() -> u8 {
  save_earlier_rows() catch e { panic("{e}") }
  main.main()
}

fn play_upgraded(scene: fn()) {
  scenarios.run(start_on_earlier_rows, settings: settings_for_scenes(), scene)
}

test "an invitation whose sender isn't known stays when its sender is disabled" with scenarios {
  play_upgraded(() => {
    code = mailed_code("wes", scenarios.Checkpoint {})
    (bo, _) = invited("bo", :admin)
    bo.send(Server.people.set_disabled(id_of(bo, "admin"), true))
    expect link_works(code)
  })
}

test "an account with a + still signs in, and can reset its password" with scenarios {
  play_upgraded(() => {
    expect signed_in("ann+2").send(Server.account.me()).name == "Ann"
    since = checkpoint()
    anonymous().send(Server.reset.send_link("ann+2@example.com"))
    anonymous().send(Server.reset.set_password(mailed_code("ann+2", since), "another-password"))
    anonymous().send(Server.account.sign_in("ann+2@example.com", "another-password"))
  })
}
