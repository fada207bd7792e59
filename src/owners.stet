// The owner's account, which only a start of the server can add or shut out.
import server/members
import server/saved_state { Draft }
import ./state { database, owner_role }

// Adds the owner that the environment names, unless that name has been used. Every earlier owner
// is shut out in the same change, since a thief may have their account.
pub fn add_from_env() {
  members.add_admin_from_env_with(
    "OWNER_NAME",
    "OWNER_PASSWORD",
    database,
    owner_role,
    (Draft { tx, .. }, added) => {
      tx.allow_when_full()
      for member in tx.members.list().items {
        if member.role >= owner_role and member.id != added.id {
          members.disable(edit tx, member.id, members.allowed_by_app(), database)
        }
      }
    },
  )
}
