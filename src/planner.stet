// Choosing where to stop. This knows nothing of the store or the clock.
import ../share/nights { NightKind }
import ../share/odds { Tallies }

// A lot as a driver would find it. `minutes` is the drive there, which is negative for a lot that's
// behind them. `tallies` is for the hour when they'd arrive, and `kind` is that night's.
pub data Prospect { lot_id: Text, minutes: Int, is_closed: Bool, tallies: Tallies, kind: NightKind }

pub data Choice { target: Prospect?, fallback: Prospect? }

// The rule in NOTES.md, written apart from the code that follows it.
pub spec fn may_suggest(prospect: Prospect, minutes_left: Int) -> Bool {
  (all, like) = (prospect.tallies.all_nights(), prospect.tallies.of_kind(prospect.kind))
  0 < prospect.minutes <= minutes_left
    and not prospect.is_closed
    and 2 * all.with_space > all.nights
    and (like.nights == 0 or 2 * like.with_space > like.nights)
}

// Whether no night had space at that hour, or it was full on every night like the driver's.
spec fn is_hopeless(prospect: Prospect) -> Bool {
  like = prospect.tallies.of_kind(prospect.kind)
  prospect.tallies.all_nights().with_space == 0 or (like.nights > 0 and like.with_space == 0)
}

// The lots may come in any order.
pub fn choose(prospects: [Prospect], minutes_left: Int) -> Choice {
  // The target is the farthest lot that may be suggested, and there is one if any may.
  claim if result.target is some(target) {
    prospects.has(target) and may_suggest(target, minutes_left)
  }

  claim every other in prospects {
    if may_suggest(other, minutes_left) {
      result.target is some(target) and other.minutes <= target.minutes
    }
  }

  // The fallback is the last such lot before the target, and there is one if any is.
  claim if result.fallback is some(fallback) {
    prospects.has(fallback)
      and may_suggest(fallback, minutes_left)
      and result.target is some(target)
      and fallback.minutes < target.minutes
  }

  claim every other in prospects {
    if may_suggest(other, minutes_left)
        and result.target is some(target)
        and other.minutes < target.minutes {
      result.fallback is some(fallback) and other.minutes <= fallback.minutes
    }
  }

  // Nobody is sent to a hopeless lot, or told to drive with no time left.
  claim if result.target is some(target) { not is_hopeless(target) }
  claim if result.fallback is some(fallback) { not is_hopeless(fallback) }
  claim if minutes_left <= 0 { result.target is none and result.fallback is none }

  target = farthest_within(prospects, minutes_left)
    else return Choice { target: none, fallback: none }
  Choice { target, fallback: farthest_within(prospects, target.minutes - 1) }
}

fn farthest_within(prospects: [Prospect], minutes: Int) -> Prospect? {
  prospects
    .filter(it => 0 < it.minutes <= minutes and not it.is_closed)
    .filter(it => it.tallies.outlook(it.kind) is :promising)
    .max_by(it => it.minutes)
}

// Having more time left never takes a suggestion away, or brings it nearer.
pub proof fn more_time_is_never_worse(prospects: [Prospect], less: Int, more: Int) {
  claim if less <= more and choose(prospects, less).target is some(nearer) {
    choose(prospects, more).target is some(farther) and farther.minutes >= nearer.minutes
  }
}
