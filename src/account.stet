// Signing in, and a user's own account.
import calls { Edit }
import server/backend { Password, Session, User }
import ../share/names
import ./readable
import ./roles { Role }
import ./state { database, State }

pub type UserName = state.Name

pub fn name_of(db: State, user_id: Str) -> Text { db.names.get(user_id) else "" }

fn own_name(db: State, user: User) -> UserName {
  db.names.get(user.id) else panic("every account has a name")
}

// How many people have a name that reads as this one does, whether active, invited or disabled.
pub fn count_named(db: State, name: Str) -> Int {
  db.names.count_by(it => it.name, names.key(name))
}

// Older data may have two people with one name, or a name that shows nothing, and each may keep it
// as it is. If this fails, so does the whole change.
pub fn set_name(edit db: State, user_id: Str, name: UserName) {
  if db.names.get(user_id) == name { return }
  readable.check_name(name)
  db.names.put(user_id, name)
  if count_named(db, name) > 1 {
    // A researcher sees this, so it mustn't give an address.
    fail calls.invalid("Someone else already has that name.", field: "name")
  }
}

export query my_name(user: User, db: State) -> UserName { own_name(db, user) }

// The name goes on a person's cores, proposals and decisions. The first admin's begins as "Admin".
export mutation rename(user: User, edit db: State, change: Edit<UserName>) -> UserName {
  name = change.over(own_name(db, user))
  set_name(edit db, user.id, name)
  name
}

pub data Me { name: Text, is_curator: Bool }

// Every screen shows this. A query that takes `db` is run again after a save, and not polled.
export query me(user: User, db: State) -> Me {
  Me { name: own_name(db, user), is_curator: user.role >= Role.curator.rank() }
}

export query is_admin(user: User) -> Bool { user.role >= Role.admin.rank() }

// People join only by invitation (people.stet). The page never calls this, but anyone who does is
// told why it can't work.
export mutation join(
  edit session: Session,
  name: UserName,
  email: Text,
  password: Password,
  code: Text?,
) by anyone {
  safe to repeat

  _ = (session, name, email, password, code)  // The call keeps its parameters, for older callers.
  fail calls.forbidden("You need an invitation to join.")
}

export mutation sign_in(edit session: Session, email: Text, password: Password) by anyone {
  safe to repeat

  backend.sign_in(edit session, email, password, database)
}

export mutation change_password(
  edit session: Session,
  user: User,
  old_password: Password,
  new_password: Password,
) {
  backend.change_password(edit session, user, old_password, new_password, database, (_, _) => {})
}
