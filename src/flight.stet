// One departure on one day. Reservations refer to it by id, so a delay is reported only once.
import json { Json }
import ./ids { CarrierCode, is_capitals_and_digits }

pub type FlightNumber = Text
  where 1 <= it.size <= 5 and is_capitals_and_digits(it), "must be 1 to 5 digits or capitals"

pub type Airport = Text
  where 3 <= it.size <= 4 and is_capitals_and_digits(it), "must be an airport's code, such as FRA"

pub data Flight is Json {
  carrier: CarrierCode,  // the airline that operates it
  number: FlightNumber,
  origin: Airport,
  destination: Airport,
  departs: Moment,
  arrives: Moment,
} where departs < arrives, "must arrive after it departs"
