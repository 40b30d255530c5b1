// What the server saves, and the rules that it follows. Rows are held in memory, and each change is
// synced to a log on disk before the reply is sent.
import server/members
import server/saved_state
import server/store
import ../share/dates { StartDate }
import ../share/instructions { Instruction }
import ./roles { Role }
import ./timeline { Amendment, Citation }

// A form shows the message that follows each `where`.
pub type UserName = Text
  where not it.is_blank() and it.char_count() <= 100, "Enter a name of up to 100 characters."

pub type Title = Text
  where not it.is_blank() and it.char_count() <= 200, "Enter a title of up to 200 characters."

pub type Purpose = Text where it.char_count() <= 2_000, "Use up to 2,000 characters."

pub data Details { title: Title, purpose: Purpose, starts_on: StartDate }

// Who did something, and when.
pub data Stamp { user_id: Text, at: Moment }

pub data Published { number: Int, details: Details, instructions: List<Instruction>, stamp: Stamp }

pub fn Published.citation(self) -> Citation {
  Citation { reference: :published(@number), title: @details.title, starts_on: @details.starts_on }
}

pub fn Published.amendment(self) -> Amendment {
  Amendment { citation: @citation(), instructions: @instructions }
}

pub type State {
  // By user id. Show these to others, and not email addresses.
  pub names: store.Table<Text, UserName> = store.Table(),
  pub published: store.Table<Int, Published> = store.Table(),  // by number
}

pub State is store.Tables

pub const database = saved_state.Database<State>.new()

// Users sign in with an email address that they've shown is theirs. Their session is in a cookie.
pub const store_options: saved_state.Options = saved_state.Options {
  members: members.Options {
    token_transport: :cookie,
    names: :confirmed_emails,
    // So that an admin who leaves can be removed by another.
    top_role: Role.admin.rank(),
  },
}

pub State is saved_state.Stored {
  keeps_members = true
  keeps_jobs = true
  staff_role = Role.admin.rank()  // The lowest rank for an export that takes `Staff`.

  // This runs after every change, whichever mutation, job or sign-up made it. If a rule is broken,
  // nothing is saved.
  fn rules(before: State, after: State, edit tx: saved_state.Tx) {
    State { names, published } = after

    only_own_name = names.all_changes(before.names, (member_id, _, _) => member_id == tx.user_id)
    tx.guard_rule(
      "only an admin can set someone else's name",
      only_own_name or tx.role >= Role.admin.rank(),
    )

    is_officer = tx.role == Role.legal_officer.rank()
    by_officer = published.all_changes(before.published, (_, _, _) => is_officer)
    tx.guard_rule("only a legal officer publishes or postpones", by_officer)
  }

  fn invariants(before: State, after: State, edit checks: saved_state.Checks) {
    is_unchanged = after.published.all_changes(before.published, (_, _, _) => false)
    if is_unchanged { return }

    amendments = after.published.all().values().map(published => published.amendment())
    checks.guard_rule("no section number is used twice", has_distinct_numbers(amendments))
    checks.guard_rule("every published instruction applies", timeline.all_apply(amendments))
  }
}

// This follows from every instruction's applying, but doesn't rely on the code that applies them.
fn has_distinct_numbers(amendments: [Amendment]) -> Bool {
  inserted = amendments
    .flat_map(amendment => amendment.instructions.filter(it => it.change is :insert(_)))
    .map(instruction => Text(instruction.section))
  Set.of(inserted).size == inserted.size
}
