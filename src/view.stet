// What a caller is shown of a reservation.
import json { Json }
import ./flight { Flight }
import ./passenger { Fare, Passenger, Segment }
import ./reservation { Reservation }
import ./rights { Rights }
import ./timetable { Timetable }

pub data SegmentView is Json { id: Text, flight: Flight, seat: Text?, fare: Fare? }

pub data PassengerView is Json {
  id: Text,
  name: Text,
  contact: Text?,
  document: Text?,
  flights: List<SegmentView>,
}

pub data GrantView is Json { party: Text, passenger: Text, flight: Text, rights: Rights }

pub data ReservationView is Json {
  id: Text,
  agency: Text?,
  passengers: List<PassengerView>,
  grants: List<GrantView>,
}

fn of_segment(segment: Segment, times: Timetable) -> SegmentView {
  SegmentView {
    id: segment.flight,
    flight: times.flight(segment.flight),
    seat: segment.seat,
    fare: segment.fare,
  }
}

fn of_passenger(traveler: Passenger, times: Timetable) -> PassengerView {
  PassengerView {
    id: traveler.id,
    name: traveler.name,
    contact: traveler.contact,
    document: traveler.document,
    flights: traveler.segments.map(segment => of_segment(segment, times)),
  }
}

fn grants_of(booked: Reservation) -> List<GrantView> {
  booked.passengers.flat_map(traveler => traveler.segments.flat_map(segment => {
    segment.grants.map((holder, rights) => GrantView {
      party: booked.party_of(holder),
      passenger: traveler.id,
      flight: segment.flight,
      rights,
    })
  }))
}

pub fn of_reservation(id: Str, booked: Reservation, times: Timetable) -> ReservationView {
  ReservationView {
    id,
    agency: booked.agency,
    passengers: booked.passengers.map(traveler => of_passenger(traveler, times)),
    grants: grants_of(booked),
  }
}
