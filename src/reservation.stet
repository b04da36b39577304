// The travelers who are booked together.
import server/store
import ./passenger { Passenger }
import ./refusal

pub const max_passengers = 99

pub type Reservation { pub readonly passengers: List<Passenger> = [] }
  // Nobody is listed twice.
  // allow(slow-guard): there are at most max_passengers.
  claim every traveler in @passengers { @passengers.count(other => other.id == traveler.id) == 1 }

pub Reservation is store.Row

pub fn Reservation.new() -> Reservation { Reservation {} }

pub fn Reservation.has_passenger(self, id: Str) -> Bool {
  @passengers.any(traveler => traveler.id == id)
}

pub fn Reservation.add_passenger(edit self, take traveler: Passenger) {
  if @has_passenger(traveler.id) { fail refusal.repeated_passenger() }
  @passengers.push(traveler)
}
