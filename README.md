# Access Through Booking Splits

An HTTP service that keeps agents', companions' and partner carriers' rights attached to the right passengers and flights as reservations are split and rerouted.
