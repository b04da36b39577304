# Notes

## Open questions for the owner
SPEC.md is a short brief. Each of these was decided on the cautious side.

- **Should those who stay keep their lookup code after a split?** They don't. Whoever moved knows the old code, and could go on watching the others with it, so both reservations get new codes.
- **How long do the stages last?** Changes stop when the flight arrives. Seats, contacts and documents are hidden 72 hours later, and names, flights and fares 90 days after arrival.
- **Does a companion keep a grant over a traveler who is split away?** Yes, since every grant follows its passenger. If the two have fallen out, staff have to revoke it as well.
- **Does a partner get rights just by operating a flight?** No, staff record them, even for a flight that replaces another airline's.
- **Does the old agency keep anything after a transfer, such as fares for its books?** No.

## Rules that must always hold
1. After a split, an old lookup code never reveals travelers who moved to the other reservation.
2. Every passenger and flight pairing belongs to exactly one reservation: none is booked twice, and a split loses none.
3. A partner airline loses access to a traveler when its last flight is removed from their trip.
4. Nobody sees or changes a part of my trip that they weren't granted.
5. A grant stays with its passengers and flights through splits and reroutes, and never spreads to others.
6. An agency that has been replaced has no way back in, not even by the lookup code.
7. Once my flight is over, others' rights to it only shrink, and in the end they're gone.
