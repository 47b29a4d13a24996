// These tests break each rule about sign-ins on purpose, as state.tests does for the others.

// The fake transaction knows no accounts, so this one doesn't have the family's role.
test "not even a supervisor can give a family an account that isn't a family's" {
  sign_in = SignIn { family_id: "haddad" }
  role = each(Role.all)
  expect not is_allowed("cam", role.rank, current => {
    current.sign_ins.put("cam", sign_in)
    current.sign_in_records.put("cam", given_by(["cam"]))
  })
}

test "only a supervisor changes a family's sign-ins" {
  role = each(Role.all)
  is_removed = is_allowed("cam", role.rank, current => current.sign_ins.remove("amal"))
  expect is_removed == (role is :supervisor | :admin)
}

test "not even an admin can change a sign-in's address, or take a giver off its record" {
  admin = Role.admin.rank
  expect is_allowed("ali", admin, it => it.sign_in_records.put("amal", given_by(["sue", "ali"])))
  expect not is_allowed("ali", admin, it => it.sign_in_records.remove("amal"))

  changed = each(given_by(["ali"]), given_by(["sue"], email: "other@example.com"))
  expect not is_allowed("ali", admin, it => it.sign_in_records.put("amal", changed))
}

// Returns the rule that an admin breaks by adding an account, with a role or a sign-in or both.
fn rule_broken_by_account(role: Role?, has_sign_in: Bool, giver_id: Str) -> Text? {
  var after = State {}, tx = saved_state.fake_tx("ali", Moment.epoch(), Role.admin.rank)
  id = members.add_account(edit tx, "ann@example.com", members.no_password(), database).id
  if role is some(given) {
    members.set_role(edit tx, id, given.rank, members.allowed_by_app(), database)
  }

  if has_sign_in {
    after.sign_ins.put(id, SignIn { family_id: "haddad" })
    after.sign_in_records.put(id, given_by([Text(giver_id)]))
  }

  saved_state.run_rules(State {}, after, edit tx)
  tx.broken_rule.map(rule => "{rule.text()}")
}

test rule_broken_by_account {
  none, true, "ali"         => none
  none, true, "sue"         => "whoever gives a sign-in is recorded"
  :caseworker, false, "ali" => none
  :caseworker, true, "ali"  => "no account moves between a family and the staff"
  :family, false, "ali"     => "no account moves between a family and the staff"
}
