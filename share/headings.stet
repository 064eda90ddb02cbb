// The ways that a driver can go along the highway.

pub table Heading | label: Str {
  east            | "Eastbound"
  west            | "Westbound"
  north           | "Northbound"
  south           | "Southbound"
}

pub table Heading.opposite(self) -> Heading {
  :east  => :west
  :west  => :east
  :north => :south
  :south => :north
}
