// One departure on one day. Reservations refer to it by id, so a delay is reported only once.
import json { Json }
import ./ids { CarrierCode, is_capitals_and_digits }
import ./refusal

pub type FlightNumber = Text
  where 1 <= it.size <= 5 and is_capitals_and_digits(it), "must be 1 to 5 digits or capitals"

pub type Airport = Text
  where 3 <= it.size <= 4 and is_capitals_and_digits(it), "must be an airport's code, such as FRA"

pub data Flight is Json {
  carrier: CarrierCode,  // the airline that operates it
  number: FlightNumber,
  origin: Airport,
  destination: Airport,
  departs: Moment,
  arrives: Moment,
} where departs < arrives, "must arrive after it departs"

pub fn Flight.is_closed(self, now: Moment) -> Bool { now >= @arrives + 72h }

// Fails unless the report may replace this flight. A report can't show whether it's a delay or
// another flight under the same id, so it's taken for a delay only until the flight closes.
pub fn Flight.check_report(self, reported: Flight, is_cancelled: Bool, now: Moment) {
  // Staff can always repeat a report, and can retime a flight that's recent or still to fly.
  claim if reported == self { succeeds }
  claim if reported.carrier == @carrier and now < min(@arrives, reported.arrives) + 72h {
    succeeds or is_cancelled
  }

  if reported.carrier != @carrier { fail refusal.carrier_is_fixed() }
  if reported == self { return }
  if @is_closed(now) or reported.is_closed(now) { fail refusal.flight_closed() }
  if is_cancelled { fail refusal.flight_cancelled() }
}
