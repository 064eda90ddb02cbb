// The highway as everyone sees it: its lots, in the order that they're passed.
import server/backend { User }
import ../share/headings { Heading }
import ./state { Lot, PlaceName, State }

pub data HighwayDetails { name: PlaceName, heading: Heading }

pub data ListedLot {
  key id: Text,
  name: Text,
  note: Text,
  zone: Text,
  is_closed: Bool,
  marker: Int,
}

// Returns each lot after its id.
pub fn lots_in_order(db: State) -> List<(Text, Lot)> { db.lots.all_by(it => it.marker).to_list() }

pub fn details_of(db: State) -> HighwayDetails {
  HighwayDetails { name: db.highway.name, heading: db.highway.heading }
}

pub fn listed(id: Str, lot: Lot) -> ListedLot {
  ListedLot {
    id,
    name: lot.name,
    note: lot.note,
    zone: lot.zone,
    is_closed: lot.is_closed,
    marker: lot.marker,
  }
}

export query details(_user: User, db: State) -> HighwayDetails { details_of(db) }

export query lots(_user: User, db: State) -> List<ListedLot> {
  lots_in_order(db).map(((id, lot)) => listed(id, lot))
}
