// Plays random steps on the real server and on a plain model of the rules in SPEC.md and NOTES.md,
// and compares what a driver is then shown. The model has no markers, votes or indexes.
import calls { Edit, Seen }
import random { Rng }
import time { TimeOfDay }
import server/scenarios { TestClient, kill, move_clock, start }
import ../share/breaks { Break }
import ../share/odds { Tally }
import ../share/verdicts { Sighting }
import ./account { signed_in }
import ./attendants
import ./history
import ./main { play }
import ./people { invited }
import ./report_log
import ./reports { When }
import ./setup { Gap, LotDetails, NamedLot }
import ./spans { Stretch }
import ./state { PlaceName }
import ./stretches
import ./trips { Trip }

// Neither zone's clocks change in the days that a scene covers.
table Region | zone: Str         | hours_behind: Int {
  central    | "America/Chicago" | 6
  mountain   | "America/Denver"  | 7
}

// `drive` is the minutes from the lot before, and means nothing for the first.
data ModelLot { id: Text, name: PlaceName, region: Region, drive: Int, is_closed: Bool = false }

fn ModelLot.details(self) -> LotDetails {
  LotDetails { name: @name, zone: @region.zone, is_closed: @is_closed }
}

// `night` is a day of March, and `hour` is on the 24-hour clock.
data Said {
  id: Text,
  author: Int,
  lot_id: Text,
  night: Int,
  hour: Int,
  seen_at: Moment,
  has_space: Bool,
  outranks: Bool,
}

fn Said.is_same_say(self, other: Said) -> Bool {
  (@author, @lot_id, @night, @hour) == (other.author, other.lot_id, other.night, other.hour)
}

// From Wednesday to Saturday.
const nights = [3, 4, 5, 6]
const weeknights = [3, 4]
const weekend_nights = [5, 6]
const hours = [22, 23, 0]

// `tonight` is the last of the nights whose hours have gone by.
type Model {
  lots: List<ModelLot> = [],
  posts: List<(Int, Text)> = [],
  said: List<Said> = [],
  tonight: Int = 0,
}

// Returns none if nobody reported.
fn Model.had_space(self, lot_id: Str, night: Int, hour: Int) -> Bool? {
  all = @said.filter(it => it.lot_id == lot_id and it.night == night and it.hour == hour)
  heard = if all.any(it => it.outranks) { all.filter(it => it.outranks) } else { all }
  if heard.is_empty() { none } else { 2 * heard.count(it => it.has_space) > heard.size }
}

fn Model.tally(self, lot_id: Str, hour: Int, among: [Int]) -> Tally {
  reported = among.filter_map(night => @had_space(lot_id, night, hour))
  Tally { nights: reported.size, with_space: reported.count(had_space => had_space) }
}

// The night and the hour of a lot's latest word, and whether it had space. It's past midnight.
fn Model.latest(self, lot: ModelLot, now: Moment) -> (Int, Int, Bool)? {
  hour = try hours.last_where(it => @had_space(lot.id, @tonight, it) is not none)
  had_space = try @had_space(lot.id, @tonight, hour)
  hour_now = time.time_of_day(now).hour - lot.region.hours_behind
  is_fresh = (hour_now - hour + 24) % 24 <= 3
  if is_fresh or (not had_space and hour_now < 6) { (@tonight, hour, had_space) } else { none }
}

// The drive to each lot ahead and the arrival there, and the ids of those that may be suggested.
// Times of day are in minutes after midnight, and `leaving` is on the evening of `night`.
fn Model.drive(
  self,
  from: Int,
  step: Int,
  night: Int,
  leaving: Int,
  minutes_left: Int,
  pause: Break?,
) -> (List<(Int, Int)>, List<Text>) {
  var drives = List<(Int, Int)>(), promising = List<Text>(), here = from, minutes = 0
  while @lots.get(here + step) is some(lot) {
    minutes += @lots[max(here, here + step)].drive
    here += step
    var clock = leaving + minutes + 60 * (@lots[from].region.hours_behind - lot.region.hours_behind)
    if pause is some(taken) and minutes > taken.after { clock += taken.length }
    drives.push((minutes, clock % (24 * 60)))
    arrival_night = night + (clock - 12 * 60) / (24 * 60)
    tally = @tally(lot.id, clock / 60 % 24, nights)
    like = @tally(
      lot.id,
      clock / 60 % 24,
      if weeknights.has(arrival_night) { weeknights } else { weekend_nights },
    )
    had_space = 2 * tally.with_space > tally.nights
      and (like.nights == 0 or 2 * like.with_space > like.nights)
    if minutes <= minutes_left and not lot.is_closed and had_space { promising.push(lot.id) }
  }

  (drives, promising)
}

// Of the people, this one is an operator, and the rest are drivers.
const kim = 3

// `people` has each one's client and id.
type World {
  model: Model,
  rng: Rng,
  operator: TestClient,
  people: List<(TestClient, Text)>,
  lots_made: Int = 0,
}

// Moves on to 2 AM Central in that night, when its hours are past at every lot.
fn World.reach_night(edit self, night: Int) {
  @model.tonight = night
  move_clock(in_march(night + 1, 8, 0) - Clock.now())
}

// A moment by UTC. The hours and minutes may run over.
fn in_march(day: Int, hours_on: Int, minutes_on: Int) -> Moment {
  (time.parse("2027-03-01T00:00:00Z") else never)
    + 24h * (day - 1)
    + 1h * hours_on
    + 1m * minutes_on
}

fn World.add_lot(edit self) {
  place = @rng.below(@model.lots.size + 1)
  (before, after) = (@rng.between(1, 50), @rng.between(1, 50))
  @lots_made += 1
  name = PlaceName.of("Lot {@lots_made}") else never
  var lot = ModelLot { id: "", name, region: Region.all[@rng.below(2)], drive: before }
  gap = Gap { previous_id: @model.lots.get(place - 1)?.id, next_id: @model.lots.get(place)?.id }
  lot.id = @operator.send(Server.setup.add_lot(gap, lot.details(), before, after))
  if place < @model.lots.size { @model.lots[place].drive = after }
  @model.lots.insert(place, lot)
}

fn World.edit_drive(edit self, place: Int) {
  previous = @model.lots.get(place - 1) else return
  (lot, minutes) = (@model.lots[place], @rng.between(1, 90))
  _ = @operator.send(Server.setup.edit_drive(previous.id, lot.id, Edit.of(lot.drive, minutes)))
  @model.lots[place].drive = minutes
}

// Closes or reopens a lot, and may change its zone.
fn World.edit_lot(edit self, place: Int) {
  was = @model.lots[place]
  lot = ModelLot { ..was, region: Region.all[@rng.below(2)], is_closed: @rng.chance(0.3) }
  _ = @operator.send(Server.setup.edit_lot(lot.id, Edit.of(was.details(), lot.details())))
  @model.lots[place] = lot
}

fn World.remove_lot(edit self, place: Int) {
  lot = @model.lots.remove(place)
  @operator.send(Server.setup.remove_lot(Seen.of(NamedLot { id: lot.id, name: lot.name })))
  if place < @model.lots.size { @model.lots[place].drive += lot.drive }
  @model.said.retain(it => it.lot_id != lot.id)
}

fn World.post_or_take_off(edit self, person: Int, lot_id: Text) {
  if @model.posts.find((person, lot_id)) is some(i) {
    @operator.send(Server.attendants.take_off(lot_id, @people[person].1))
    _ = @model.posts.remove(i)
  } else {
    @operator.send(Server.attendants.post(lot_id, @people[person].1))
    @model.posts.push((person, lot_id))
  }
}

fn World.report(edit self, author: Int, place: Int) {
  lot = @model.lots[place]
  night = if @rng.chance(0.5) { @rng.between(nights[0], @model.tonight) } else { @model.tonight }
  (hour, has_space) = (hours[@rng.below(3)], @rng.chance(0.65))
  when = When {
    date: time.Date.of(2027, 3, if hour < 12 { night + 1 } else { night }) else never,
    time: TimeOfDay.of(hour, @rng.below(60), 0) else never,
  }

  sighting = if has_space { Sighting.space } else { :full }
  reply = @people[author].0.post_call(Server.reports.send(lot.id, sighting, when))
  outranks = @model.posts.has((author, lot.id))
  seen_at = in_march(when.date.day, hour + lot.region.hours_behind, when.time.minute)
  is_too_old = Clock.now() - seen_at > 24h and not outranks and author != kim
  own = @model.said.find_where(
    it => (it.author, it.lot_id, it.night, it.hour) == (author, lot.id, night, hour)
  )
  is_refused = lot.is_closed or is_too_old or (own is some(i) and @model.said[i].seen_at > seen_at)
  expect reply.status() == if is_refused { 400 } else { 200 }
  if is_refused { return }
  if own is some(i) { _ = @model.said.remove(i) }
  @model.said.push(Said {
    id: reply.text_at("id"),
    author,
    lot_id: lot.id,
    night,
    hour,
    seen_at,
    has_space,
    outranks,
  })
}

// The stretch is somewhere in `hours`, and its times are in minutes since `night`'s date began.
fn World.report_stretch(edit self, author: Int, place: Int) {
  (lot, client) = (@model.lots[place], @people[author].0)
  night = if @rng.chance(0.5) { @rng.between(nights[0], @model.tonight) } else { @model.tonight }
  first = @rng.between(22 * 60, 25 * 60 - 1)
  (until, has_space) = (@rng.between(first + 1, 25 * 60), @rng.chance(0.65))
  stretch = Stretch {
    start: When {
      date: time.Date.of(2027, 3, night + first / (24 * 60)) else never,
      time: TimeOfDay.of(first / 60 % 24, first % 60, 0) else never,
    },
    until: TimeOfDay.of(until / 60 % 24, until % 60, 0) else never,
  }

  sighting = if has_space { Sighting.space } else { :full }
  reply = client.post_call(Server.stretches.send(lot.id, sighting, stretch))
  outranks = @model.posts.has((author, lot.id))
  var touched = List<Said>()
  for hour in first / 60..=(until - 1) / 60 {
    seen_at = in_march(night, lot.region.hours_behind, min(hour * 60 + 59, until - 1))
    touched.push(Said {
      id: "",
      author,
      lot_id: lot.id,
      night,
      hour: hour % 24,
      seen_at,
      has_space,
      outranks,
    })
  }

  // The sender's later reports stand, and the stretch's other hours are saved.
  hour_count = touched.size
  touched.retain(it => not @model.said.any(own => it.is_same_say(own) and own.seen_at > it.seen_at))

  age = Clock.now() - in_march(night, lot.region.hours_behind, first)
  is_refused = lot.is_closed or (age > 24h and not outranks and author != kim) or touched.is_empty()
  expect reply.status() == if is_refused { 400 } else { 200 }
  if is_refused { return }

  replaced = @model.said.count(own => touched.any(it => it.is_same_say(own)))
  @model.said.retain(own => not touched.any(it => it.is_same_say(own)))
  for i, said in touched {
    @model.said.push(Said { ..said, id: reply.text_at("ids.{i}") })
  }

  disputed = touched.count(it => @model.had_space(lot.id, night, it.hour) != has_space)
  expect (reply.int_at("replaced"), reply.int_at("disputed")) == (replaced, disputed)
  expect (reply.int_at("ids.size"), reply.int_at("kept"))
    == (touched.size, hour_count - touched.size)

  if replaced == 0 and @rng.chance(0.2) {
    kept = @model.said.size - touched.size
    client.send(Server.stretches.undo(@model.said[kept..].map(it => it.id)))
    @model.said.truncate(kept)
  }
}

// `person` tries to withdraw a report, which the operator removes if it's someone else's.
fn World.take_back(edit self, person: Int) {
  if @model.said.is_empty() { return }
  said = @model.said.remove(@rng.below(@model.said.size))
  status = @people[person].0.post_call(Server.reports.withdraw(said.id)).status()
  expect status == if said.author == person { 200 } else { 404 }
  if said.author != person { @operator.send(Server.report_log.remove([said.id])) }
}

fn World.take_a_step(edit self) {
  if @model.lots.size < 4 { return @add_lot() }
  (person, place) = (@rng.below(@people.size), @rng.below(@model.lots.size))
  match @rng.below(70) {
    0 => @add_lot()
    1 => @remove_lot(place)
    2 | 3 => @edit_lot(place)
    4 | 5 => @edit_drive(place)
    6..=11 => @post_or_take_off(person, copy @model.lots[place].id)
    12..=16 => @take_back(person)
    17 => {
      kill()
      start([])
    }
    18..=27 => @report_stretch(person, place)
    else => @report(person, place)
  }
}

fn World.compare_charts(self) {
  fills = @people[0].0.send(Server.history.all_lots())
  expect fills.map(fill => fill.lot.id) == @model.lots.map(lot => lot.id)
  for fill in fills {
    expect fill.evening.size == 24
    for since_noon, counted in fill.evening {
      hour = (since_noon + 12) % 24
      expect counted.all_nights() == @model.tally(fill.lot.id, hour, nights)
      expect counted.weeknights == @model.tally(fill.lot.id, hour, weeknights)
      expect counted.weekends == @model.tally(fill.lot.id, hour, weekend_nights)
    }
  }
}

// Looks at each hour from 2 AM to 7 AM Central.
fn World.compare_latest_words(edit self) {
  for hours_on in 8..14 {
    move_clock(in_march(@model.tonight + 1, hours_on, @rng.below(59)) - Clock.now())
    shown = @people[0].0.send(Server.history.all_lots()).map(
      fill => fill.latest.map(
        it => (Int(it.slot.night.day), (it.slot.hour + 12) % 24, it.verdict.sighting is :space)
      )
    )

    expect shown == @model.lots.map(lot => @model.latest(lot, Clock.now()))
  }
}

// The trips were entered at 6 PM Central on that night.
fn World.compare_plans(edit self, night: Int) {
  for from in 0..@model.lots.size {
    for step in [1, -1] {
      (leaving, minutes_left) = (@rng.between(21 * 60, 24 * 60 - 1), @rng.between(0, 200))
      pause = Break { length: @rng.between(1, 90), after: @rng.between(1, 100) }
      trip = Trip {
        start_id: @model.lots[from].id,
        is_reversed: step < 0,
        leaving: TimeOfDay.of(leaving / 60, leaving % 60, 0),
        entered_at: in_march(night, 24, 0),
        minutes_left,
        pause: if @rng.chance(0.5) { pause } else { none },
      }

      plan = @people[0].0.send(Server.trips.plan(trip)) else panic("the lot exists")
      (drives, promising) = @model.drive(from, step, night, leaving, minutes_left, trip.pause)
      expect plan.ahead.map(
        it => (it.minutes, (it.arrival.slot.hour + 12) % 24 * 60 + it.arrival.minute)
      ) == drives
      expect plan.target_id == promising.last()
      expect plan.fallback_id == promising.get(promising.size - 2)
    }
  }
}

test "the charts, the plans and the latest words match a plain model, whatever people have done" (
  seed: u64,
) with scenarios {
  set_time_limit(2m)
  play(() => {
    people = [invited("ann"), invited("bo"), invited("cy"), invited("kim", :operator)]
    var world = World {
      model: Model {},
      rng: random.new(seed),
      operator: signed_in("admin"),
      people,
    }

    for night in nights {
      world.reach_night(night)
      for _ in 0..42 { world.take_a_step() }
      world.compare_charts()
      for evening in nights[0]..=night { world.compare_plans(evening) }
      world.compare_latest_words()
    }
  })
}
