// Finding reservations by their indexes.
part of state

pub spec fn State.has_pairing(self, passenger: Str, flight: Str) -> Bool {
  any id: Text {
    @reservations.row(id) is some(booked) and booked.has_pairing(passenger, flight)
  }
}

pub fn State.is_booked(self, passenger: Str, flight: Str) -> Bool {
  claim result == @has_pairing(passenger, flight)

  @reservations.count_by(it => it.pairing, (passenger, flight)) > 0
}

// The ids of the reservations that have anyone on this flight, in order.
pub fn State.reservations_on(self, flight: Str) -> List<Text> {
  claim every id: Text {
    result.has(id) == (@reservations.row(id) is some(booked) and booked.has_flight(flight))
  }

  claim every at in 0..result.size {
    every earlier in 0..at { result[earlier] < result[at] }
  }

  @reservations.all_with_key(it => it.flight, flight).keys()
}

pub type IndexedReservations = store.Iter<Text, Reservation, store.InMemory, store.ByIndex<Text>>

// The reservations in which the party has a grant, even a faded one, in order.
pub fn State.reservations_granted_to(self, party: Text) -> IndexedReservations {
  @reservations.all_with_key(it => it.party, party)
}

// The reservations that a party of this kind manages or has a grant in, in order. One index has
// them all, since only an agency manages any, and it has grants only where it does.
pub fn State.reservations_of(self, party: Text, kind: Kind) -> IndexedReservations {
  claim not result.has_started
  claim if result.keys() returns ids {
    every id: Text {
      ids.has(id)
        == (@reservations.row(id) is some(booked)
          and if kind is :agency { booked.agency == party } else { booked.party_has_grant(party) })
    }
  }

  if kind is :agency {
    @reservations.all_with_key(it => it.agency, party)
  } else {
    @reservations_granted_to(party)
  }
}

// Whether the party manages any reservation or has any grant. It reads both indexes, and ignores
// the party's kind, since it decides whether that may change.
pub fn State.is_involved(self, party: Text) -> Bool {
  claim result == any id: Text {
    @reservations.row(id) is some(booked)
      and (booked.agency == party or booked.party_has_grant(party))
  }

  @reservations.count_by(it => it.agency, party) > 0
    or @reservations.count_by(it => it.party, party) > 0
}

pub fn State.indexed_reservation(self, id: Str) -> Reservation {
  @reservations.get(id) else panic("an index lists only rows that exist")
}
