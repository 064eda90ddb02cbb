// What the server saves, and the rules that it follows. Rows are held in memory, and each change is
// synced to a log on disk before the reply is sent.
import time { Date }
import server/members
import server/private_rows { Private }
import server/saved_state
import server/store
import ../share/headings { Heading }
import ../share/nights { Slot }
import ../share/verdicts { Sighting, Source, Verdict, Votes }
import ./roles { Role }
import ./zones

// A form shows the message that follows each `where`.
pub type UserName = Text
  where not it.is_blank() and it.char_count() <= 100, "Enter a name of up to 100 characters."

pub type PlaceName = Text
  where not it.is_blank() and it.char_count() <= 60, "Enter a name of up to 60 characters."

pub type Note = Text where it.char_count() <= 120, "Keep this to 120 characters."

// `heading` is the way that the lots are listed, and that their markers rise.
pub data Highway { name: PlaceName = "The highway", heading: Heading = :east }

pub data Lot {
  name: PlaceName,
  note: Note,
  zone: Text,  // such as "America/Chicago"
  is_closed: Bool,

  // Where the lot stands, like a mile marker that counts driving minutes. The drive between two
  // lots is the difference of their markers.
  marker: Int,
}

pub data LotIndexes { marker: store.Index<Int> }

pub LotIndexes is store.Indexes<Text, Lot> {
  fn add_keys(edit self, _id: Text, lot: Lot) { @marker.add(lot.marker) }
}

pub data PostIndexes { lot: store.Index<Text> }

pub PostIndexes is store.Indexes<(Text, Text), Moment> {
  fn add_keys(edit self, post: (Text, Text), _since: Moment) { @lot.add(post.1) }
}

// `slot` and `minute` are `seen_at` as the clock read at the lot.
pub data Report {
  lot_id: Text,
  seen_at: Moment,
  slot: Slot,
  minute: time.MinuteOrSecond,
  sighting: Sighting,
  source: Source,
}

// A lot's id, a night, and an hour of that night.
pub type HourKey = (Text, Date, Int)

pub fn Report.hour_key(self) -> HourKey { (@lot_id, @slot.night, @slot.hour) }

// What no two reports may share.
pub fn Report.say_key(self, author_id: Str) -> (Text, Text, Date, Int) {
  (author_id, @lot_id, @slot.night, @slot.hour)
}

pub data ReportIndexes {
  author: store.Index<Text>,
  lot: store.Index<Text>,
  say: store.Index<(Text, Text, Date, Int)>,
}

pub ReportIndexes is store.Indexes<Text, Private<Report>> {
  fn add_keys(edit self, _id: Text, stored: Private<Report>) {
    @author.add(stored.owner)
    @lot.add(stored.read_for_index(@lot).lot_id)
    @say.add_unique(stored.read_for_index(@say).say_key(stored.owner))
  }
}

// Both are by lot, hour and kind of night, so counting their rows counts nights.
pub data VoteIndexes {
  reported: store.Index<(Text, Int, Int)>,
  had_space: store.Index<(Text, Int, Int)>,
}

pub VoteIndexes is store.Indexes<HourKey, Votes> {
  fn add_keys(edit self, key: HourKey, votes: Votes) {
    (lot_id, night, hour) = key
    kind = Int(nights.kind_of(night))
    verdict = votes.verdict() else return
    @reported.add((lot_id, hour, kind))
    if verdict.sighting is :space { @had_space.add((lot_id, hour, kind)) }
  }
}

pub type State {
  // By user id. Show these to others, and not email addresses.
  pub names: store.Table<Text, UserName> = store.Table(),
  pub highway: Highway = Highway {},
  pub lots: store.Table<Text, Lot, store.InMemory, LotIndexes> = store.Table(),  // by id

  // When each attendant was posted at a lot, by their id and the lot's.
  pub posts: store.Table<(Text, Text), Moment, store.InMemory, PostIndexes> = store.Table(),

  // By id, which sorts them as they arrived. Each is private to its author.
  pub reports: store.Table<Text, Private<Report>, store.InMemory, ReportIndexes> = store.Table(),

  // The same reports, counted and without names. A night has one row for each hour at each lot.
  pub votes: store.Table<HourKey, Votes, store.InMemory, VoteIndexes> = store.Table(),
}

pub State is store.Tables

pub const database = saved_state.Database<State>.new()

// Users sign in with an email address that they've shown is theirs. Their session is in a cookie.
pub const store_options: saved_state.Options = saved_state.Options {
  members: members.Options {
    token_transport: :cookie,
    names: :confirmed_emails,
    // So that an admin who leaves can be removed by another.
    top_role: Role.admin.rank(),
  },
}

pub State is saved_state.Stored {
  keeps_members = true
  keeps_jobs = true
  staff_role = Role.operator.rank()  // The lowest rank for an export that takes `Staff`.

  // This runs after every change, whichever mutation, job or sign-up made it. If a rule is broken,
  // nothing is saved.
  fn rules(before: State, after: State, edit tx: saved_state.Tx) {
    State { names, highway, lots, posts, reports, votes: _ } = after
    is_operator = tx.role >= Role.operator.rank()

    only_own_name = names.all_changes(before.names, (user_id, _, _) => user_id == tx.user_id)
    kept_own_name =
      tx.keeps_rule("only an operator sets someone else's name", is_operator or only_own_name)
    proved require kept_own_name

    is_same_highway =
      highway == before.highway and lots.all_changes(before.lots, (_, _, _) => false)
    kept_highway =
      tx.keeps_rule("only an operator changes the highway", is_operator or is_same_highway)
    proved require kept_highway

    are_same_posts = posts.all_changes(before.posts, (_, _, _) => false)
    kept_posts = tx.keeps_rule("only an operator posts attendants", is_operator or are_same_posts)
    proved require kept_posts

    in_own_name = reports.all_changes(before.reports, (_, old_report, new_report) => {
      added = new_report else return true
      added.owner == tx.user_id and (old_report?.owner else tx.user_id) == tx.user_id
    })

    kept_names = tx.keeps_rule("nobody makes or alters a report in another's name", in_own_name)
    proved require kept_names

    removes_own = reports.all_old_rows(before.reports, stored => stored.owner == tx.user_id)
    kept_removals =
      tx.keeps_rule("only its author or an operator removes a report", is_operator or removes_own)
    proved require kept_removals

    have_true_ranks = all_new_reports(before, after, (author_id, report) => {
      (report.source is :attendant) == posts.has((author_id, report.lot_id))
    })

    kept_ranks = tx.keeps_rule("only a lot's attendants report as attendants", have_true_ranks)
    proved require kept_ranks

    are_past = all_new_reports(before, after, (_, report) => report.seen_at <= tx.now)
    kept_past = tx.keeps_rule("nobody reports on a time that hasn't come", are_past)
    proved require kept_past

    are_recent = all_new_reports(before, after, (author_id, report) => {
      report.seen_at >= tx.now - 24h or posts.has((author_id, report.lot_id))
    })

    kept_history = tx.keeps_rule(
      "only a lot's attendants and the operators report over 24 hours back",
      is_operator or are_recent,
    )
    proved require kept_history

    are_no_older = reports.all_old_rows(before.reports, stored => {
      replaced = opened(stored)
      (id, standing) = reports.find(it => it.say, replaced.say_key(stored.owner)) else return true
      if before.reports.get(id) == standing { return true }  // It was there already.
      replaced.seen_at.round_down(1m) <= opened(standing).seen_at
    })

    kept_newest =
      tx.keeps_rule("no report is replaced by one that was seen in an earlier minute", are_no_older)
    proved require kept_newest

    by_lots_clock = all_new_reports(before, after, (_, report) => {
      lot = lots.get(report.lot_id) else return false
      not lot.is_closed and report.slot == zones.slot_at(lot.zone, report.seen_at)
    })

    kept_clocks =
      tx.keeps_rule("a report is made at an open lot, by that lot's clock", by_lots_clock)
    proved require kept_clocks

    // No mutation puts the votes out of step with the reports.
    if not tx.skips_proof {
      proved require if before.has_true_votes() { after.has_true_votes() }
    }
  }

  // These are true of all the rows, and a release tests them on the rows that it starts with.
  fn invariants(before: State, after: State, edit checks: saved_state.Checks) {
    State { lots, posts, reports, .. } = after

    stand_apart = lots.all_new_values(
      before.lots,
      lot => lot.marker,
      marker => lots.count_by(it => it.marker, marker) == 1,
    )
    checks.guard_rule("no two lots are in the same place", stand_apart)

    have_zones = lots.all_new_values(before.lots, lot => lot.zone, zone => zones.exists(zone))
    checks.guard_rule("a lot's time zone exists", have_zones)

    posts_have_lots = posts.all_changes(
      before.posts,
      (key, _, post) => post is none or lots.has(key.1),
    )
      and lots.all_changes(before.lots, (id, _, lot) => {
        lot is not none or posts.count_by(it => it.lot, id) == 0
      })

    kept_post_lots = checks.keeps_rule("an attendant's lot exists", posts_have_lots)
    proved require kept_post_lots

    none_left_behind = lots.all_changes(before.lots, (id, _, lot) => {
      lot is not none or reports.count_by(it => it.lot, id) == 0
    })

    kept_report_lots = checks.keeps_rule("a lot's reports go with it", none_left_behind)
    proved require kept_report_lots

    votes_add_up = votes_match(before, after, :attendant, :space)
      and votes_match(before, after, :attendant, :full)
      and votes_match(before, after, :driver, :space)
      and votes_match(before, after, :driver, :full)
    checks.guard_rule("an hour's votes are just the reports that stand", votes_add_up)

    // Nor does a release start on rows whose votes are out of step, whatever saved them.
    proved require if before.has_true_votes() and checks.have_passed() { after.has_true_votes() }
  }
}

// ## What the proofs say of the saved rows

// All that's counted of a report.
pub data Vote { lot_id: Text, night: Date, hour: Int, source: Source, sighting: Sighting }

pub spec fn Report.vote(self) -> Vote {
  Vote {
    lot_id: @lot_id,
    night: @slot.night,
    hour: @slot.hour,
    source: @source,
    sighting: @sighting,
  }
}

pub spec fn inside(stored: Private<Report>) -> Report? {
  stored.read(private_rows.read_as(stored.owner))
}

pub spec fn State.report(self, id: Text) -> Report? { inside(try @reports.row(id)) }

// How many of the reports that stand say just that.
pub spec fn State.reports_for(self, vote: Vote) -> Int {
  @reports.sum(stored => if inside(stored)?.vote() == vote { 1 } else { 0 })
}

pub spec fn State.votes_for(self, vote: Vote) -> Int {
  @votes.row((vote.lot_id, vote.night, vote.hour))?.of_kind(vote.source, vote.sighting) else 0
}

spec fn State.miscount(self, vote: Vote) -> Int { @votes_for(vote) - @reports_for(vote) }

// Whether each hour's votes are just the reports that stand.
pub spec fn State.has_true_votes(self) -> Bool {
  every vote: Vote { @miscount(vote) == 0 }
}

pub proof fn a_new_state_has_true_votes() { claim State {}.has_true_votes() }

// The brief's rule for one hour of one night, in terms of the reports and not of the votes. It's
// none if nobody reported.
pub spec fn State.word_on(self, key: HourKey) -> Verdict? {
  @majority_of(:attendant, key) else try @majority_of(:driver, key)
}

spec fn State.majority_of(self, source: Source, key: HourKey) -> Verdict? {
  (lot_id, night, hour) = key
  space = @reports_for(Vote { lot_id, night, hour, source, sighting: :space })
  full = @reports_for(Vote { lot_id, night, hour, source, sighting: :full })
  if space + full == 0 { return none }
  Verdict { source, sighting: if space > full { :space } else { :full } }
}

// So whatever is read from the votes is what the reports say.
pub proof fn State.votes_speak_for_reports(self, key: HourKey) {
  require @has_true_votes()
  claim @votes.row(key)?.verdict() == @word_on(key)

  (lot_id, night, hour) = key
  prove @miscount(Vote { lot_id, night, hour, source: :attendant, sighting: :space }) == 0
  prove @miscount(Vote { lot_id, night, hour, source: :attendant, sighting: :full }) == 0
  prove @miscount(Vote { lot_id, night, hour, source: :driver, sighting: :space }) == 0
  prove @miscount(Vote { lot_id, night, hour, source: :driver, sighting: :full }) == 0
}

// What a loop that adds reports has to keep true, for the proofs of the rules about them.
pub spec fn State.adds_only_true_reports(
  self,
  before: State,
  author_id: Text,
  now: Moment,
) -> Bool {
  every id: Text {
    if not identical(@reports.row(id), before.reports.row(id)) {
      before.reports.row(id) is none
        and @reports.row(id) is some(stored)
        and stored.owner == author_id
        and inside(stored) is some(report)
        and report.seen_at <= now
        and (report.source is :attendant) == (@posts.row((stored.owner, report.lot_id)) is not none)
        and @lots.row(report.lot_id) is some(lot)
        and not lot.is_closed
        and report.slot == zones.slot_at(lot.zone, report.seen_at)
    }
  }
}

// This is private, so that only the rules can read everyone's reports.
fn opened(stored: Private<Report>) -> Report {
  copy (stored.read(private_rows.read_as(stored.owner)) else never)
}

// `rule` is given each added report, after its author's id.
fn all_new_reports(before: State, after: State, rule: fn(Str, Report) -> Bool) -> Bool {
  after.reports.all_changes(before.reports, (_, _, new_report) => {
    stored = new_report else return true
    rule(stored.owner, opened(stored))
  })
}

// A proof can't follow a closure here if that may panic or calls `opened`. So each opens its report
// itself, and has an answer for one that won't open, though all of them do.
fn votes_match(before: State, after: State, source: Source, sighting: Sighting) -> Bool {
  claim if after.reports.has_same_origin(before.reports)
      and after.votes.has_same_origin(before.votes)
      and result {
    every vote: Vote {
      if vote.source == source and vote.sighting == sighting {
        after.miscount(vote) == before.miscount(vote)
      }
    }
  }

  after.reports.totals_match(
    before.reports,
    key: stored => stored.read(private_rows.read_as(stored.owner))?.hour_key() else no_hour,
    amount: stored => {
      report = stored.read(private_rows.read_as(stored.owner))
      if report?.source == source and report?.sighting == sighting { 1 } else { 0 }
    },
    totals: after.votes,
    totals_before: before.votes,
    total: votes => votes.of_kind(source, sighting),
  )
}

const no_hour: HourKey = ("", Date.from_day_number(0), 0)
