// Who attends each lot. An operator posts them, and their word then outranks a driver's there.
import calls
import server/backend { Staff, Tx, User }
import ./access
import ./account
import ./state { State }

pub data Attendant { key id: Text, name: Text }

pub fn at_lot(db: State, lot_id: Str) -> List<Attendant> {
  posts = db.posts.all_with_key(it => it.lot, lot_id).keys()
  posts.map(((id, _)) => Attendant { id, name: account.name_of(db, id) })
}

// The ids of the lots where the user is an attendant.
export query my_lots(user: User, db: State) -> List<Text> {
  // The access test would miss another's posts here, since every lot's id is public.
  claim succeeds and every lot_id: Text {
    result.has(lot_id) == (db.posts.row((user.id, lot_id)) is not none)
  }

  db.posts.all().under(user.id).keys().map(((_, lot_id)) => copy lot_id)
}

export mutation post(_: Staff, edit db: State, edit tx: Tx, lot_id: Text, user_id: Text) {
  _ = access.lot(db, lot_id)
  if not db.names.has(user_id) {
    fail calls.not_found("That person no longer has an account.")
  }

  if not db.posts.has((user_id, lot_id)) { db.posts.insert((user_id, lot_id), tx.now) }
}

export mutation take_off(_: Staff, edit db: State, lot_id: Text, user_id: Text) {
  db.posts.remove((user_id, lot_id))
}

pub fn forget_lot(edit db: State, lot_id: Str) {
  claim identical(db, State { ..old db, posts: db.posts })
    and db.posts.has_same_origin((old db).posts)
  claim every post: (Text, Text) {
    db.posts.row(post) == if post.1 == lot_id { none } else { (old db).posts.row(post) }
  }

  claim db.posts.rows_with(it => it.lot, lot_id).is_empty()

  posts = db.posts.all_with_key(it => it.lot, lot_id).keys()
  prove every post: (Text, Text) {
    posts.has(post) == (post.1 == lot_id and db.posts.row(post) is not none)
  }

  for done, post in posts {
    invariant every other: (Text, Text) {
      db.posts.row(other) == if posts[..done].has(other) { none } else { (old db).posts.row(other) }
    }

    db.posts.remove(post)
  }
}

pub fn forget_person(edit db: State, user_id: Str) {
  for post in db.posts.all().under(user_id).keys() { db.posts.remove(post) }
}
