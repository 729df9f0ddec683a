// Joining, signing in, and a user's own account.
import calls { Edit }
import server/backend { Password, Session, Tx, User }
import server/members
import server/private_rows { Private }
import ./access
import ./mailing
import ./match_mail
import ./roles { Role }
import ./rules
import ./state { database, Frequency, MailChoice, State }

pub type UserName = state.UserName

pub fn name_of(db: State, user_id: Str) -> Text { db.names.get(user_id) else "" }

fn own_name(db: State, user: User) -> UserName {
  db.names.get(user.id) else panic("every account is saved with a name")
}

pub data Me {
  name: UserName,
  is_moderator: Bool,
  is_admin: Bool,
  wants_mail: Bool,  // about replies, as in `set_wants_mail`
  match_mail: Frequency,
  suggestions_to_settle: Int,
}

export query me(user: User, db: State) -> Me {
  Me {
    name: own_name(db, user),
    is_moderator: access.is_moderator(user),
    is_admin: user.role >= Role.admin.rank(),
    wants_mail: not db.reply_mail_opt_outs.has(user.id),
    match_mail: access.own_frequency(db, user),
    suggestions_to_settle: if access.is_moderator(user) { db.suggestions.size() } else { 0 },
  }
}

export mutation rename(user: User, edit db: State, change: Edit<UserName>) -> UserName {
  name = change.over(own_name(db, user))
  db.names.put(user.id, name)
  name
}

// This is only about replies. It keeps its names, since a page that's open calls it by them.
export mutation set_wants_mail(user: User, edit db: State, edit tx: Tx, wants_mail: Bool) {
  if wants_mail {
    db.reply_mail_opt_outs.remove(user.id)
  } else {
    db.reply_mail_opt_outs.put(user.id, tx.now)
  }
}

export mutation set_match_mail(user: User, edit db: State, frequency: Frequency) {
  claim if succeeds { access.own_frequency(db, user) == frequency }
  claim identical(db, State { ..old db, match_mail_choices: db.match_mail_choices })

  access.check_is_active(db, user)
  db.match_mail_choices.put(user.id, Private(user.id, MailChoice { frequency }))
}

// The page calls this twice: the first call mails a code, and the second brings it. Without that, a
// stranger could take someone's address, and pass for them with moderators who go by it.
export mutation join(
  edit session: Session,
  name: UserName,
  email: Text,
  password: Password,
  code: Text?,
) by anyone {
  safe to repeat

  mailing.check_can_send()
  backend.sign_up_with_code(edit session, email, password, code, database, (draft, user) => {
    draft.state.names.insert(user.id, name)
  })
}

export mutation sign_in(edit session: Session, email: Text, password: Password) by anyone {
  safe to repeat

  backend.sign_in(edit session, email, password, database)
}

export mutation change_password(
  edit session: Session,
  user: User,
  old_password: Password,
  new_password: Password,
) {
  backend.change_password(edit session, user, old_password, new_password, database, (_, _) => {})
}

// Closes the account, and erases what was private to it. Posts stay, since others rely on them.
export mutation leave(user: User, edit db: State, edit tx: Tx) {
  claim before members.remove_account(_, closed, _, _) { closed == user.id }
  claim if succeeds { rules.is_recorded(db, tx.members, user.id) }

  access.check_may_leave(user)
  members.remove_account(edit tx, user.id, members.as_self(), database)
  if tx.members.get(user.id) is not none { panic("the account has just been removed") }
  db.left_or_disabled.put(user.id, tx.now)
  db.reply_mail_opt_outs.remove(user.id)
  db.match_mail_choices.remove(user.id)
  _ = db.lines.remove_range(:under(user.id))
  _ = db.dismissals.remove_range(:under(user.id))
  _ = db.sightings.remove_range(:under(user.id))
  _ = db.told.remove_range(:under(user.id))
  _ = db.suggestions.remove_range(:under(user.id))
  match_mail.cancel_for(edit tx, user.id)
}
