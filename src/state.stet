// What the server saves, and the rules that it follows. Rows are held in memory, and each change is
// synced to a log on disk before the reply is sent.
part bill_rules
part family_rows
part line_rules
part money_proofs
part move_rules
part sign_in_rules

import time
import server/members
import server/private_rows { Private }
import server/saved_state
import server/store
import ../share/entries { Entry, Goods }
import ../share/money { Amount, Money }
import ../share/needs { Essential, Household, Need }
import ../share/roles { Role }
import ../share/steps { Step }
import ./bill { Bill, SheetBill }
import ./line { Line, Place, Review, max_steps_in_a_row }
import ./sheet { Sheet }
import ./sheet_spec { filled_by, taken_by }

// A form shows the message that follows each `where`.
pub type UserName = Text
  where not it.is_blank() and it.char_count() <= 100, "Enter a name of up to 100 characters."

// A row of the agency's list.
pub data Listing { essential: Essential }

// An essential that has been taken off the list, and hasn't been added again.
pub data Removal { essential_id: Text, name: Text }

// What a supervisor says about a family.
pub data Details {
  name: UserName,
  household: Household,
  arrived: time.Date,
  caseworker_id: Text,
  allowance: Amount,
}

// `needs` is a copy of the agency's list, so that a new price doesn't move their figures unnoticed.
pub data Family { details: Details, needs: List<Need> }

pub fn Family.sheet(self, lines: List<Line>, bills: List<SheetBill>) -> Sheet {
  Sheet {
    allowance: @details.allowance,
    household: @details.household,
    needs: @needs,
    lines,
    bills,
  }
}

// Says that an account is a family's.
pub data SignIn { family_id: Text }

pub data SignInIndexes { family: store.Index<Text> }

pub SignInIndexes is store.Indexes<Text, SignIn> {
  fn add_keys(edit self, _user_id: Text, sign_in: SignIn) { @family.add(sign_in.family_id) }
}

// What's kept of a family's sign-in, even once it's removed. `giver_ids` has whoever gave it or
// sent it a new link, if they did so since these records began.
pub data SignInRecord { email: Text, giver_ids: List<Text> = [] }

// A private row's owner is its family's id.
pub type State {
  // By user id. Show these to others, and not email addresses.
  pub names: store.Table<Text, UserName> = store.Table(),
  pub essentials: store.Table<Text, Listing> = store.Table(),           // by id
  pub removals: store.Table<Text, Removal> = store.Table(),             // oldest first
  pub families: store.Table<Text, Private<Family>> = store.Table(),     // by id
  pub lines: store.Table<(Text, Text), Private<Line>> = store.Table(),  // by family and id
  pub bills: store.Table<(Text, Text), Private<Bill>> = store.Table(),  // by family and id

  // By user id.
  pub sign_ins: store.Table<Text, SignIn, store.InMemory, SignInIndexes> = store.Table(),
  pub sign_in_records: store.Table<Text, SignInRecord> = store.Table(),
}

pub State is store.Tables

pub fn State.family_of(self, user_id: Str) -> Text? {
  // The rules and access.stet both call this, so only this claim would notice a mistake in it.
  claim result == @sign_ins.row(user_id)?.family_id

  @sign_ins.get(user_id)?.family_id
}

pub const database = saved_state.Database<State>.new()

// Users sign in with an email address that they've shown is theirs. Their session is in a cookie.
pub const store_options: saved_state.Options = saved_state.Options {
  members: members.Options {
    token_transport: :cookie,
    names: :confirmed_emails,
    // So that an admin who leaves can be removed by another. Any admin can then demote or disable
    // the rest.
    top_role: Role.admin.rank,
  },
}

pub State is saved_state.Stored {
  keeps_members = true
  keeps_jobs = true
  keeps_files = true
  staff_role = Role.caseworker.rank  // The lowest rank for an export that takes `Staff`.

  // This runs after every change, whichever mutation or job made it. If a rule is broken, nothing
  // is saved.
  fn rules(before: State, after: State, edit tx: saved_state.Tx) {
    // A new table won't compile until it's listed here. The last four have files of rules.
    State {
      names,
      essentials,
      removals,
      families,
      sign_ins: _,
      sign_in_records: _,
      lines: _,
      bills: _,
    } = after

    is_supervisor = tx.role >= Role.supervisor.rank

    only_own_name = names.all_changes(before.names, (member_id, _, _) => member_id == tx.user_id)
    tx.guard_rule("only a supervisor can set someone else's name", only_own_name or is_supervisor)

    same_list = essentials.all_changes(before.essentials, (_, _, _) => false)
      and removals.all_changes(before.removals, (_, _, _) => false)
    kept_list =
      tx.keeps_rule("only a supervisor changes the list of essentials", same_list or is_supervisor)
    proved require kept_list

    same_families = families.all_changes(before.families, (_, _, _) => false)
    kept_families =
      tx.keeps_rule("only a supervisor opens or changes a sheet", same_families or is_supervisor)
    proved require kept_families

    check_sign_ins(before, after, edit tx)
    check_answers(before, after, edit tx)
    check_caseworker(before, after, edit tx)
    check_who_accepts(before, after, edit tx)
    check_record(before, after, edit tx)
    check_moves(before, after, edit tx)
    check_bills(before, after, edit tx)
    check_money(before, after, edit tx)
  }

  // These run after every change too, and on all the rows when a new release first starts.
  fn invariants(before: State, after: State, edit checks: saved_state.Checks) {
    is_own =
      after.families.all_changes(before.families, (id, _, now) => now is none or now?.owner == id)
    kept_own = checks.keeps_rule("a sheet belongs to its own family", is_own)
    proved require kept_own

    has_owner = after.lines.all_changes(before.lines, (key, _, now) => {
      now is none or (now?.owner == key.0 and after.families.has(key.0))
    })

    kept_owner = checks.keeps_rule("a line belongs to the family whose sheet it's on", has_owner)
    proved require kept_owner

    has_payer = after.bills.all_changes(before.bills, (key, _, now) => {
      now is none or (now?.owner == key.0 and after.families.has(key.0))
    })

    kept_payer = checks.keeps_rule("a bill belongs to the family whose sheet it's on", has_payer)
    proved require kept_payer

    // At a start every row counts as new, so this adds up each sheet once, and not for each line.
    all_fit = if before.families.size() == 0 {
      after.every_sheet_fits()
    } else {
      changed_sheets_fit(before, after)
    }

    checks.guard_rule("a sheet never comes to more than its allowance", all_fit)

    // That guard misses nothing, so a release only starts on rows that keep the rule.
    proved require if before.is_within_allowances() and checks.have_passed() and all_fit {
      after.is_within_allowances()
    }
  }
}
