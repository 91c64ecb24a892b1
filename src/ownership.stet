// Settles who owns the cellar, as the server starts.
import settings
import unicode
import server/members { Member }
import server/rules
import ./access { owner_role }
import ./state { database }

// Makes the account that OWNER_NAME names, if it's new, and removes every owner that it replaces.
// It fails if they can't be removed, so that the server never answers them.
pub fn settle() {
  name = settings.text("OWNER_NAME") else return

  // The library also refuses a name that it has used, but takes "élise" for new after "Élise".
  if database.state().former_owners.has(unicode.name_key(name)) {
    Log.line("WARNING: OWNER_NAME names an owner who was replaced, so no account is changed")
    return
  }

  // The library would use up a staff member's name as it refused it. `by_name` won't do here, since
  // it doesn't find staff whose name is an email address.
  if database.members().any_by_name(name) is some(holder) and holder.role < owner_role {
    Log.line("WARNING: OWNER_NAME names a staff member, so no account is changed")
    return
  }

  members.add_admin_from_env("OWNER_NAME", "OWNER_PASSWORD", database, role: owner_role)
  named = database.members().by_name(name) else return
  replaced = replaced_by(named, database.members().list().items)

  // A full disk can leave the store read-only, and then even an empty change fails.
  if replaced.is_empty() { return }
  database.change(rules.no_caller(), (state, tx) => {
    for former in replaced {
      members.remove_account(edit tx, former.id, members.allowed_by_app(), database)
      state.former_owners.add(unicode.name_key(former.name))
      tx.log_after_commit("removed the former owner {former.id}")
    }
  })
}

fn replaced_by(named: Member, everyone: [Member]) -> List<Member> {
  // An owner replaces every other.
  claim if named.role >= owner_role {
    every member in everyone {
      member.role < owner_role or member.id == named.id or result.has(member)
    }
  }

  // Staff are never replaced, and nobody is unless an owner stays.
  claim every former in result {
    former.role >= owner_role and named.role >= owner_role and former.id != named.id
  }

  if named.role < owner_role { return [] }
  everyone.filter(member => member.role >= owner_role and member.id != named.id)
}
