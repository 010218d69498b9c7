// What officers and admins do to other people's accounts. Each can change those of a lower rank,
// and admins can also demote or disable each other. Nobody can change their own, so an admin is
// always left.
//
// Nothing here sets a password or an address, since whoever can do that can sign in as anyone, and
// read what's private to them. People choose their own passwords, by a link that's mailed to them.
import calls
import fields
import server/backend { After, Staff, Tx }
import server/members { Member }
import server/password_reset
import ./account
import ./account_mail
import ./names
import ./roles { Role }
import ./roster
import ./rows { Event, Profile, Seat, UserName }
import ./state { database, State }

// If the role went to whoever joined first, a stranger could take over a new server. If no admin
// can sign in, a new ADMIN_EMAIL adds another, who can then disable the old ones.
pub fn add_first_admin() {
  members.add_admin_from_env_with(
    "ADMIN_EMAIL",
    "ADMIN_PASSWORD",
    database,
    Role.admin.rank(),
    (draft, admin) => {
      name = admin_name(draft.state, admin.id)
      draft.state.profiles.insert(admin.id, Profile { name })
      roster.refresh(edit draft.state, draft.tx, admin.id)
    },
  )
}

// The first of "Admin", "Admin 2" and so on that nobody has.
fn admin_name(db: State, id: Str) -> UserName {
  var name = "Admin", number = 1
  while db.has_namesake(id, name) {
    number += 1
    name = "Admin {number}"
  }

  UserName.of(name) else panic("that's short enough")
}

pub data Person {
  key id: Text,
  name: Text,
  email: Text,
  role: Role,
  is_invited: Bool,
  is_disabled: Bool,
  may_change: Bool,
  workload: Int?,  // Only a practicing lawyer has one.
}

pub Person is fields.Fields

export query list(staff: Staff) -> List<Person> {
  db = database.state()
  database.members().list().items.map(member => Person {
    id: member.id,
    name: account.name_of(db, member.id),
    email: member.name,
    role: roles.with_rank(member.role),
    is_invited: member.invited,
    is_disabled: member.disabled,
    may_change: member.role < staff.role
      or (member.role == staff.role and staff.role >= Role.admin.rank() and member.id != staff.id),
    workload: if roster.is_practicing(db, member.id) {
      roster.workload(db, member.id)
    } else {
      none
    },
  })
}

// Adds a member, and mails them a link. Until they've used it, inviting them again sends a new one.
// Checking the mail settings needs a port, which a transaction can't use. So this returns `After`,
// and Invitation's `save` is the transaction.
export mutation invite(_: Staff, name: UserName, email: Text, role: Role) -> After<Invitation, ()> {
  account_mail.check_can_send()
  After(Invitation { name, email, role })
}

data Invitation { name: UserName, email: Text, role: Role }

Invitation is backend.Change {
  fn save(self, staff: Staff, edit db: State, edit tx: Tx) {
    claim if succeeds and (last password_reset.invite returned invitee) {
      db.mirrors_account(tx, invitee.id)
        and if (old db).profiles.has(invitee.id) {
          has_logged_changes(old db, db, tx, invitee.id, invitee)
        }
    }

    if @role is not :lawyer { roles.check_is_admin(staff.role) }
    member = password_reset.invite(edit tx, @email, members.as_staff(staff), database)
    members.set_role(edit tx, member.id, @role.rank(), members.as_staff(staff), database)
    admit(edit db, tx, member, @name)
  }
}

// All that an invitation does to the firm's own tables. `was` is its account before it got its
// role.
pub fn admit(edit db: State, tx: Tx, was: Member, name: UserName) {
  pending = db.profiles.get(was.id) else {
    enroll(edit db, tx, was.id, name)
    member = existing(tx.members.get(was.id))
    return db.log(tx, :invited(was.id, name, member.name, member.role))
  }

  // The account's assignments were previewed for the person who was first invited.
  if names.key(name) != names.key(pending.name) {
    fail calls.invalid(
      "{pending.name} has already been invited at that address. To invite someone else there, cancel that invitation first.",
      field: "email",
    )
  }

  record_change(edit db, tx, was.id, was)
}

// Gives a newly invited account its profile.
pub fn enroll(edit db: State, tx: Tx, id: Text, name: UserName) {
  check_name_is_free(db, id, name)
  db.profiles.put(id, Profile { name })
  roster.refresh(edit db, tx, id)
}

fn check_name_is_free(db: State, id: Text, name: Str) {
  if db.has_namesake(id, name) {
    fail calls.invalid(
      "Someone with that name already has an account. If this is someone else, add a middle name.",
      field: "name",
    )
  }
}

// Stet's accounts already refuse anyone who has accepted their invitation. The walls and the trail
// name their readers, so this keeps them from depending on that, which no proof can see. Outside
// knowledge can be recorded before someone accepts.
fn check_is_newcomer(db: State, id: Text) {
  if not db.has_read_nothing(id) {
    fail calls.forbidden("They've read a matter's notes, so their account has to stay as it is.")
  }

  if not db.knows_nothing(id) {
    fail calls.forbidden(
      "They have outside knowledge of a matter, and a new invitation would shed its wall. Disable them instead."
    )
  }
}

// Removes someone who hasn't accepted, which ends their link and frees their address.
export mutation withdraw(staff: Staff, edit db: State, edit tx: Tx, id: Text) {
  claim if succeeds { not db.profiles.has(id) }
  claim if succeeds
      and (old tx).members.get(id) is some(was)
      and (old db).profiles.row(id) is some(profile) {
    every event: Event {
      db.has_logged(old db, event) == (event == :canceled(id, profile.name, was.name))
    }
  }

  was = tx.members.get(id)
  members.withdraw_invitation(edit tx, id, members.as_staff(staff), database)
  check_is_newcomer(db, id)
  db.log(tx, :canceled(id, existing(db.profiles.get(id)).name, existing(was).name))
  db.profiles.remove(id)
  unassign(edit db, id)
}

fn unassign(edit db: State, id: Text) {
  claim every seat: Seat {
    identical(
      db.assignments.row(seat),
      if seat.0 == id { none } else { (old db).assignments.row(seat) },
    )
  }

  seats = db.assignments.all().under(id).keys()
  for done, removed in seats {
    invariant every seat: Seat {
      identical(
        db.assignments.row(seat),
        if seats[..done].has(seat) { none } else { (old db).assignments.row(seat) },
      )
    }

    db.assignments.remove(removed)
  }
}

export mutation set_role(staff: Staff, edit db: State, edit tx: Tx, id: Text, role: Role) {
  claim if succeeds { db.mirrors_account(tx, id) }
  claim if succeeds and (old tx).members.get(id) is some(was) {
    has_logged_changes(old db, db, tx, id, was)
  }

  roles.check_is_admin(staff.role)
  was = tx.members.get(id)
  members.set_role(edit tx, id, role.rank(), members.as_staff(staff), database)
  record_change(edit db, tx, id, existing(was))
}

// For someone who has left. They're signed out and can't sign in, and their rows stay.
export mutation set_disabled(
  staff: Staff,
  edit db: State,
  edit tx: Tx,
  id: Text,
  is_disabled: Bool,
) {
  claim if succeeds { db.mirrors_account(tx, id) }
  claim if succeeds and (old tx).members.get(id) is some(was) {
    has_logged_changes(old db, db, tx, id, was)
  }

  was = tx.members.get(id)
  if is_disabled {
    members.disable(edit tx, id, members.as_staff(staff), database)
  } else {
    members.enable(edit tx, id, members.as_staff(staff), database)
  }

  record_change(edit db, tx, id, existing(was))
}

// Brings someone's profile and the trail up to date with their account.
fn record_change(edit db: State, tx: Tx, id: Text, was: Member) {
  claim has_logged_changes(old db, db, tx, id, was) and db.extends_trail_of(old db, tx)

  (name, now) = (existing(db.profiles.get(id)).name, existing(tx.members.get(id)))
  roster.refresh(edit db, tx, id)
  if now.role != was.role { db.log(tx, :changed_role(id, name, was.role, now.role)) }
  if now.disabled != was.disabled {
    db.log(tx, if now.disabled { :disabled(id, name) } else { :enabled(id, name) })
  }

  prove if now.role != was.role {
    db.trail.row((old db).trail.size() + 1)?.event == :changed_role(id, name, was.role, now.role)
  }
}

// For the account or the profile of someone whose account Stet has just changed.
fn existing<T>(take found: T?) -> T { found else panic("everyone has an account and a profile") }

// The trail has gained an entry for each way that this account differs from what it `was`, and no
// others.
spec fn has_logged_changes(before: State, after: State, tx: Tx, id: Text, was: Member) -> Bool {
  after.profiles.row(id) is some(profile)
    and tx.members.get(id) is some(now)
    and every event: Event {
      after.has_logged(before, event)
        == ((event == :changed_role(id, profile.name, was.role, now.role) and now.role != was.role)
          or (event == :disabled(id, profile.name) and now.disabled and not was.disabled)
          or (event == :enabled(id, profile.name) and was.disabled and not now.disabled))
    }
}
