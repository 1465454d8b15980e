// What editors and admins do to other people's accounts. Each can change those of a lower rank, and
// admins can also demote or disable each other. Nobody can change their own, so an admin is always
// left.
//
// Nothing here sets a password or an address, since whoever can do that can sign in as anyone, and
// read what's private to them. People choose their own passwords, by a link that's mailed to them.
import calls
import server/backend { After, Staff, Tx }
import server/members
import server/password_reset
import ./access
import ./account
import ./account { UserName }
import ./account_mail
import ./roles
import ./roles { Role }
import ./state { database, State }

// If the role went to whoever joined first, a stranger could take over a new server. If no admin
// can sign in, a new ADMIN_EMAIL adds another, who can then disable the old ones.
pub fn add_first_admin() {
  members.add_admin_from_env_with(
    "ADMIN_EMAIL",
    "ADMIN_PASSWORD",
    database,
    Role.admin.rank(),
    (draft, admin) => {
      draft.state.names.insert(admin.id, free_admin_name(draft.state))
    },
  )
}

fn free_admin_name(db: State) -> UserName {
  var name: UserName = "Admin", number = 1
  while db.people_called(name) > 0 {
    number += 1
    name = "Admin {number}"
  }

  name
}

pub data Person {
  key id: Text,
  name: Text,
  email: Text,
  role: Role,
  is_invited: Bool,
  is_disabled: Bool,
  are_posts_hidden: Bool,
  may_change: Bool,
}

export query list(staff: Staff) -> List<Person> {
  database.members().list().items.map(member => Person {
    id: member.id,
    name: account.name_of(database.state(), member.id),
    email: member.name,
    role: roles.with_rank(member.role),
    is_invited: member.invited,
    is_disabled: member.disabled,
    are_posts_hidden: database.state().hidden_authors.has(member.id),
    may_change: access.may_manage(staff, member),
  })
}

// Adds a member, and mails them a link. Until they've used it, inviting them again sends a new one.
// Checking the mail settings needs a port, which a transaction can't use. So this returns `After`,
// and Invitation's `save` is the transaction.
export mutation invite(_: Staff, name: UserName, email: Text, role: Role) -> After<Invitation, ()> {
  account_mail.check_can_send()
  After(Invitation { name, email, role })
}

data Invitation { name: UserName, email: Text, role: Role }

Invitation is backend.Change {
  fn save(self, staff: Staff, edit db: State, edit tx: Tx) {
    if @role is not :member { roles.check_at_least(staff.role, :admin) }
    member = password_reset.invite(edit tx, @email, members.as_staff(staff), database)
    members.set_role(edit tx, member.id, @role.rank(), members.as_staff(staff), database)
    account.give_name(edit db, member.id, @name)
  }
}

// Removes someone who hasn't accepted, which ends their link and frees their address and name.
export mutation withdraw(staff: Staff, edit db: State, edit tx: Tx, id: Text) {
  members.withdraw_invitation(edit tx, id, members.as_staff(staff), database)
  db.names.remove(id)
  db.hidden_authors.remove(id)
}

export mutation set_role(staff: Staff, edit _db: State, edit tx: Tx, id: Text, role: Role) {
  roles.check_at_least(staff.role, :admin)
  members.set_role(edit tx, id, role.rank(), members.as_staff(staff), database)
}

// For someone who has left. They're signed out and can't sign in, and their rows stay.
export mutation set_disabled(
  staff: Staff,
  edit db: State,
  edit tx: Tx,
  id: Text,
  is_disabled: Bool,
) {
  claim db.differs_only_in_hiding(old db, id)
  claim if succeeds {
    db.hidden_authors.has(id) == (is_disabled and (old db).hidden_authors.has(id))
  }

  if is_disabled {
    members.disable(edit tx, id, members.as_staff(staff), database)
  } else {
    members.enable(edit tx, id, members.as_staff(staff), database)
    db.hidden_authors.remove(id)
  }
}

// Disabling someone doesn't do this, since a member who has simply left may have posted good jigs.
export mutation set_posts_hidden(
  staff: Staff,
  edit db: State,
  edit tx: Tx,
  id: Text,
  are_hidden: Bool,
) {
  spec person = (old tx).members.get(id)
  claim succeeds
    == (person is some(them)
      and access.may_manage(staff, them)
      and (them.disabled or not are_hidden))
  claim if succeeds { db.hidden_authors.has(id) == are_hidden }
  claim db.differs_only_in_hiding(old db, id)

  member = tx.members.get(id) else fail calls.not_found("That person is no longer here.")
  if not access.may_manage(staff, member) { fail calls.forbidden("You aren't allowed to do that.") }
  if are_hidden and not member.disabled {
    fail calls.invalid("Only a disabled person's posts can be hidden.")
  }

  if are_hidden { db.hidden_authors.put(id, ()) } else { db.hidden_authors.remove(id) }
}
