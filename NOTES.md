# Notes

## Rules that must always hold
1. After a split, an old lookup code never reveals travelers who moved to the other reservation.
2. Every passenger and flight pairing belongs to exactly one reservation: none is booked twice, and a split loses none.
3. A partner airline loses access to a traveler when its last flight is removed from their trip.
4. Nobody sees or changes a part of my trip that they weren't granted. A flight's list tells a party nothing that its own views of the reservations don't.
5. A grant stays with its passengers and flights through splits and reroutes, and never spreads to others.
6. An agency that has been replaced keeps nothing of the reservation, not even its fares, and has no way back in, not even by the lookup code.
7. Once my flight is over, others' rights to it only shrink as time passes, and in the end they're gone. After 72 hours no report changes that flight, so none gives a right back.
8. Staff see every reservation and every traveler on it. Nobody else sees or changes a traveler who has no flights.
9. A refused request changes nothing, and a revocation never takes more than was asked for.
10. A reroute moves everyone that staff asked for or nobody, even across a crash, and changes no one else. That includes a traveler whom staff tried to leave out, and in a closed flight's reroute, anyone whom they didn't name.
11. Nobody is ever added to a cancelled flight. Cancelling is final, and no report changes that flight.
12. No code works once 24 hours have passed since it was replaced, or after it has been ended, and a lookup never gives away a newer one.
13. Staff's list for a party misses no reservation that the party can see.
14. A party that's registered again starts with no rights, and none of its earlier keys works.

## Other rules

### Travelers and grants
- Passengers and flights are known by the ids that staff give them, compared exactly. One person under two ids counts as two.
- A passenger whose flights have all been removed keeps their place on the reservation. Staff see them with `"flights": []`, and can split them off.
- A contact or a document belongs to the passenger, so a right to it on any one of their flights is enough.
- A hidden part looks the same as one that was never set.
- Seats aren't checked against each other, nor connections against their times.
- A companion needn't be a passenger on the reservation.
- A partner gets no rights just by operating a flight, even one that replaces another airline's. Staff record them.
- A direct booking can be transferred, and its new agency starts with no grants.

### Flights and reroutes
- To change a flight's carrier, staff record another flight and reroute to it. A report's 409s come in the order `carrier_is_fixed`, `flight_closed`, `flight_cancelled`.
- When a flight that's over is replaced or retimed, its grants go by the new arrival, even if they had faded.
- A flight that was recorded too far ahead, as with next year's date, can't be given its true arrival once that's 72 hours old. Its rights stay active until staff correct it by a reroute.
- Rights on a cancelled flight fade from the arrival that was last reported, as if it had flown.
- A flight's list says `cancelled` once, beside `flight`. Its entries don't repeat it, and nor does the reply to a report.
- Among a reroute's replacements, or one traveler's flights in a booking, an unrecorded flight is refused before a cancelled one, wherever each is listed.
- A traveler who is named twice in a flight's reroute moves once.
- A traveler who is blocked for both reasons is listed as `too_many_flights`, as their own reroute would be. Replacing a flight with itself, or naming a replacement twice, blocks everyone.

### Lookup codes
- A code has 12 characters, and is read without regard to case, spaces or hyphens. An address may make 600 lookups a minute.
- An old code's day is for whoever has it. So if a party that has lost its grants was told the code, staff replace that by hand as well.
- An old code's 24 hours are counted to the millisecond. The running server saves their end within seconds, and after that, setting its clock back doesn't revive the code.
- A party hasn't left, and so the code isn't replaced, if its rights only fade out, or if it loses its grants on one traveler and keeps others.

### Requests
- A grant, revocation, split or reroute that names something that isn't there is refused whole.
- A body may have 64 KiB, or 1 MiB for a booking or a flight's reroute, and a larger one gets 413. Even `{}` or a space counts as a revocation's or a cancellation's body.
- A list's `party` that's sent twice is a 400, and one that couldn't be an id is `unknown_party`. A `from` is only for the list that gave it.
- For a day, a retried write gets its first reply, whose code may since have been replaced. It gets 409 `already_done` instead if that reply had a party's key, or was over 1 MiB (2,000 bytes once memory is half full), or if the party that sent it has since been registered again.
- A caller may use 100,000 idempotency keys a day. After that, a write with a new one gets 429, even from staff.
- Once 70% of its memory is used, the server refuses new reservations, flights and parties with a 507. The rest is kept for changes to those that it has, so that staff can still shut someone out, correct a party's kind, cancel a flight or reroute it.
