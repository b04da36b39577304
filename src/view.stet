// What a caller is shown of a reservation.
import json { Json }
import ./flight { Flight }
import ./passenger { Fare, Passenger, Segment }
import ./reservation { Reservation }
import ./timetable { Timetable }

pub data SegmentView is Json { id: Text, flight: Flight, seat: Text?, fare: Fare? }

pub data PassengerView is Json {
  id: Text,
  name: Text,
  contact: Text?,
  document: Text?,
  flights: List<SegmentView>,
}

pub data ReservationView is Json { id: Text, passengers: List<PassengerView> }

fn of_segment(segment: Segment, times: Timetable) -> SegmentView {
  SegmentView {
    id: segment.flight,
    flight: times.flight(segment.flight),
    seat: segment.seat,
    fare: segment.fare,
  }
}

fn of_passenger(traveler: Passenger, times: Timetable) -> PassengerView {
  PassengerView {
    id: traveler.id,
    name: traveler.name,
    contact: traveler.contact,
    document: traveler.document,
    flights: traveler.segments.map(segment => of_segment(segment, times)),
  }
}

pub fn of_reservation(id: Str, booked: Reservation, times: Timetable) -> ReservationView {
  ReservationView {
    id,
    passengers: booked.passengers.map(traveler => of_passenger(traveler, times)),
  }
}
