// What the server saves, and the rules that it follows. Rows are held in memory, and each change is
// synced to a log on disk before the reply is sent.
import server/members
import server/saved_state
import server/store
import ../share/headings { Heading }
import ./roles { Role }
import ./zones

// A form shows the message that follows each `where`.
pub type UserName = Text
  where not it.is_blank() and it.char_count() <= 100, "Enter a name of up to 100 characters."

pub type PlaceName = Text
  where not it.is_blank() and it.char_count() <= 60, "Enter a name of up to 60 characters."

pub type Note = Text where it.char_count() <= 120, "Keep this to 120 characters."

// `heading` is the way that the lots are listed, and that their markers rise.
pub data Highway { name: PlaceName = "The highway", heading: Heading = :east }

pub data Lot {
  name: PlaceName,
  note: Note,
  zone: Text,  // such as "America/Chicago"
  is_closed: Bool,

  // Where the lot stands, like a mile marker that counts driving minutes. The drive between two
  // lots is the difference of their markers.
  marker: Int,
}

pub data LotIndexes { marker: store.Index<Int> }

pub LotIndexes is store.Indexes<Text, Lot> {
  fn add_keys(edit self, _id: Text, lot: Lot) { @marker.add(lot.marker) }
}

pub data PostIndexes { lot: store.Index<Text> }

pub PostIndexes is store.Indexes<(Text, Text), Moment> {
  fn add_keys(edit self, post: (Text, Text), _since: Moment) { @lot.add(post.1) }
}

pub type State {
  // By user id. Show these to others, and not email addresses.
  pub names: store.Table<Text, UserName> = store.Table(),
  pub highway: Highway = Highway {},
  pub lots: store.Table<Text, Lot, store.InMemory, LotIndexes> = store.Table(),  // by id

  // When each attendant was posted at a lot, by their id and the lot's.
  pub posts: store.Table<(Text, Text), Moment, store.InMemory, PostIndexes> = store.Table(),
}

pub State is store.Tables

pub const database = saved_state.Database<State>.new()

// Users sign in with an email address that they've shown is theirs. Their session is in a cookie.
pub const store_options: saved_state.Options = saved_state.Options {
  members: members.Options {
    token_transport: :cookie,
    names: :confirmed_emails,
    // So that an admin who leaves can be removed by another.
    top_role: Role.admin.rank(),
  },
}

pub State is saved_state.Stored {
  keeps_members = true
  keeps_jobs = true
  staff_role = Role.operator.rank()  // The lowest rank for an export that takes `Staff`.

  // This runs after every change, whichever mutation, job or sign-up made it. If a rule is broken,
  // nothing is saved.
  fn rules(before: State, after: State, edit tx: saved_state.Tx) {
    State { names, highway, lots, posts } = after
    is_operator = tx.role >= Role.operator.rank()

    only_own_name = names.all_changes(before.names, (user_id, _, _) => user_id == tx.user_id)
    tx.guard_rule("only an operator sets someone else's name", is_operator or only_own_name)

    is_same_highway =
      highway == before.highway and lots.all_changes(before.lots, (_, _, _) => false)
    kept_highway =
      tx.keeps_rule("only an operator changes the highway", is_operator or is_same_highway)
    proved require kept_highway

    are_same_posts = posts.all_changes(before.posts, (_, _, _) => false)
    kept_posts = tx.keeps_rule("only an operator posts attendants", is_operator or are_same_posts)
    proved require kept_posts
  }

  // These are true of all the rows, and a release tests them on the rows that it starts with.
  fn invariants(before: State, after: State, edit checks: saved_state.Checks) {
    State { lots, posts, .. } = after

    stand_apart = lots.all_new_values(
      before.lots,
      lot => lot.marker,
      marker => lots.count_by(it => it.marker, marker) == 1,
    )
    checks.guard_rule("no two lots are in the same place", stand_apart)

    have_zones = lots.all_new_values(before.lots, lot => lot.zone, zone => zones.exists(zone))
    checks.guard_rule("a lot's time zone exists", have_zones)

    posts_have_lots = posts.all_changes(
      before.posts,
      (key, _, post) => post is none or lots.has(key.1),
    )
      and lots.all_changes(before.lots, (id, _, lot) => {
        lot is not none or posts.count_by(it => it.lot, id) == 0
      })

    checks.guard_rule("an attendant's lot exists", posts_have_lots)
  }
}
