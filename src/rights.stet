// What a grant allows, and who holds it.
import json { Json }

pub type Level = hidden | see | change

spec fn Level.is_within(self, most: Level) -> Bool {
  self is :hidden or self == most or most is :change
}

fn Level.read_only(self) -> Level {
  if self is :change { :see } else { self }
}

// Any grant shows the passenger's name and the flight. Each other part is hidden unless it's named.
pub data Rights is Json {
  contact: Level = :hidden,
  document: Level = :hidden,
  seat: Level = :hidden,
  fare: Level = :hidden,
}

pub spec fn Rights.is_within(self, most: Rights) -> Bool {
  @contact.is_within(most.contact)
    and @document.is_within(most.document)
    and @seat.is_within(most.seat)
    and @fare.is_within(most.fare)
}

pub fn Rights.read_only(self) -> Rights {
  Rights {
    contact: @contact.read_only(),
    document: @document.read_only(),
    seat: @seat.read_only(),
    fare: @fare.read_only(),
  }
}

// `agency` stands for whichever agency manages the reservation.
pub type Holder = agency | employer(Text) | companion(Text) | partner(Text)
