// The tables' indexes. Their claims say which keys each row gets, which the queries' proofs rest
// on.
part of state

pub data PartyIndexes { key_hash: store.Index<Text> }

PartyIndexes is store.Indexes<Text, Party> {
  fn add_keys(edit self, _id: Text, party: Party) {
    if party.key_hash is some(hash) { @key_hash.add_unique(hash) }
  }
}

pub data ExpiryIndexes { expires: store.Due }

ExpiryIndexes is store.Indexes<(Text, Text), Moment> {
  fn add_keys(edit self, _key: (Text, Text), expires: Moment) { @expires.add(expires) }
}

pub data ReservationIndexes {
  pairing: store.Index<(Text, Text)>,
  party: store.Index<Text>,   // each party that has a grant
  agency: store.Index<Text>,  // the one that manages it, with or without a grant
  flight: store.Index<Text>,
  grant: store.Index<(Text, Text)>,  // a party, and a flight on which it has a grant
}

ReservationIndexes is store.Indexes<Text, Reservation> {
  fn add_keys(edit self, _id: Text, booked: Reservation) {
    claim every flight: Text {
      @flight.has(flight) == ((old @flight).has(flight) or booked.has_flight(flight))
    }

    claim every passenger: Text, flight: Text {
      @pairing.has((passenger, flight))
        == ((old @pairing).has((passenger, flight)) or booked.has_pairing(passenger, flight))
    }

    claim every holder: Holder, flight: Text {
      if booked.has_grant(holder, flight) { @grant.has((booked.party_of(holder), flight)) }
    }

    claim every party: Text {
      @party.has(party) == ((old @party).has(party) or booked.party_has_grant(party))
    }

    claim every party: Text {
      @agency.has(party) == ((old @agency).has(party) or booked.agency == party)
    }

    if booked.agency is some(agency) { @agency.add(agency) }
    flights = booked.holders_by_flight()
    for flight, holders in flights {
      invariant every key: Text {
        @flight.has(key) == ((old @flight).has(key) or (flights.has(key) and not _rest.has(key)))
      }

      invariant every key, held in flights {
        _rest.has(key) or every holder in held { @grant.has((booked.party_of(holder), key)) }
      }

      invariant every party: Text {
        @party.has(party)
          == ((old @party).has(party) or any key, held in flights {
            not _rest.has(key) and any holder in held { booked.is_same_party(holder, party) }
          })
      }

      @flight.add(flight)
      add_holders(edit @party, edit @grant, booked, flight, holders)
    }

    add_pairings(edit @pairing, booked)
  }
}

fn add_holders(
  edit parties: store.Index<Text>,
  edit grants: store.Index<(Text, Text)>,
  booked: Reservation,
  flight: Text,
  holders: Set<Holder>,
) {
  claim every holder in holders { grants.has((booked.party_of(holder), flight)) }
  claim every key: (Text, Text) {
    if (old grants).has(key) { grants.has(key) }
  }

  claim every party: Text {
    parties.has(party)
      == ((old parties).has(party) or any holder in holders { booked.is_same_party(holder, party) })
  }

  for holder in holders {
    party = booked.party_of(holder)
    parties.add(party)
    grants.add((party, flight))
  }
}

fn add_pairings(edit pairings: store.Index<(Text, Text)>, booked: Reservation) {
  claim every passenger: Text, flight: Text {
    pairings.has((passenger, flight))
      == ((old pairings).has((passenger, flight)) or booked.has_pairing(passenger, flight))
  }

  for done, traveler in booked.passengers {
    invariant every passenger: Text, flight: Text {
      pairings.has((passenger, flight))
        == ((old pairings).has((passenger, flight)) or any earlier in booked.passengers[..done] {
          earlier.id == passenger and any leg in earlier.segments { leg.flight == flight }
        })
    }

    spec before = pairings
    for at, segment in traveler.segments {
      invariant every passenger: Text, flight: Text {
        pairings.has((passenger, flight))
          == (before.has((passenger, flight))
            or (traveler.id == passenger
              and any leg in traveler.segments[..at] { leg.flight == flight }))
      }

      // The store refuses any change that would put a pairing in two reservations.
      pairings.add_unique((traveler.id, segment.flight))
    }
  }
}
