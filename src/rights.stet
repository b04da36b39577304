// What a grant allows, and who holds it.
import json { Json }

pub type Level = hidden | see | change

// Any grant shows the passenger's name and the flight. Each other part is hidden unless it's named.
pub data Rights is Json {
  contact: Level = :hidden,
  document: Level = :hidden,
  seat: Level = :hidden,
  fare: Level = :hidden,
}

// `agency` stands for whichever agency manages the reservation.
pub type Holder = agency | employer(Text) | companion(Text) | partner(Text)
