# Notes

## Open questions for the owner
- Should a party's own list refuse an unknown name in its query too? It does, since I took the ticket's "this list" to be `GET /reservations`, whoever asks. So a party whose client adds one, as to get past a cache, gets 400.

## Rules that must always hold
1. After a split, an old lookup code never reveals travelers who moved to the other reservation.
2. Every passenger and flight pairing belongs to exactly one reservation: none is booked twice, and a split loses none.
3. A partner airline loses access to a traveler when its last flight is removed from their trip.
4. Nobody sees or changes a part of my trip that they weren't granted.
5. A grant stays with its passengers and flights through splits and reroutes, and never spreads to others.
6. An agency that has been replaced has no way back in, not even by the lookup code.
7. Once my flight is over, others' rights to it only shrink as time passes, and in the end they're gone.
8. Staff see every reservation and every traveler on it, with or without flights.
9. Nobody but staff sees or changes a traveler who has no flights.
10. A revocation never takes more than was asked for.
11. A reroute never changes a traveler whom staff tried to leave out, and a refused request changes nothing.
12. Once a flight has been over for 72 hours, no report changes it, and so none gives back a right on it.
13. Nobody is ever added to a cancelled flight. Cancelling is final, and no report changes that flight.
14. A flight's reroute moves everyone that staff asked for or nobody, even across a crash, and changes no one else.
15. A flight's list tells a party nothing that its own views of the reservations don't.
16. No code works once 24 hours have passed since it was replaced, and a code that has been ended never works again.
17. A lookup never gives away a newer code.
18. A closed flight's reroute moves nobody whom staff didn't name.
19. Staff's list for a party misses no reservation that the party can see.
20. A party that's registered again starts with no rights, and none of its earlier keys works.

## Other rules
- Passengers and flights are known by the ids that staff give them, compared exactly. One person under two ids counts as two.
- A companion is a party with a key of their own, and needn't be a passenger on the reservation.
- A new grant replaces the party's earlier one on the same pairings, and leaves its others alone.
- A grant, revocation, split or reroute that names something that isn't there is refused whole.
- Even `{}` or a space counts as a revocation's or a cancellation's body. One over 64 KiB is refused with the server's usual 413.
- A contact or a document belongs to the passenger, so a right to it on any one of their flights is enough.
- A hidden part looks the same as one that was never set.
- A reroute clears the seat, and moves the fare to the first replacement. Seats aren't checked against each other, nor connections against their times.
- A passenger whose flights have all been removed keeps their place on the reservation. Staff see them with `"flights": []`, and can change their contact and document, or split them off.
- A transfer covers one reservation, and not those that were split from it. A direct booking can be transferred, and its new agency starts with no grants.
- A list's `party` that's sent twice is a 400, and one that couldn't be an id is `unknown_party`. A `from` is only for the list that gave it.
- A flight's carrier can't be changed. Staff record another flight, and reroute to it. Its 409, `carrier_is_fixed`, comes before `flight_closed`, and that before `flight_cancelled`.
- A report that changes nothing gets 200, even for a closed or a cancelled flight.
- A flight that was recorded too far ahead, as with next year's date, can't be given its true arrival once that's 72 hours old. Its rights stay active until staff correct it by a reroute.
- Rights on a cancelled flight fade from the arrival that was last reported, as if it had flown.
- A flight's list says `cancelled` once, beside `flight`. Its entries don't repeat it, and nor does the reply to a report.
- Among a reroute's replacements, or one traveler's flights in a booking, an unrecorded flight is refused before a cancelled one, wherever each is listed.
- A traveler who is named twice in a flight's reroute moves once. Its body may have 1 MiB, as a booking's may.
- A traveler who is blocked for both reasons is listed as `too_many_flights`, as their own reroute would be. Replacing a flight with itself, or naming a replacement twice, blocks everyone.
- A code has 12 characters, and is read without regard to case, spaces or hyphens. An address may make 600 lookups a minute.
- For a day, a retried write gets its first reply, whose code may since have been replaced. It gets 409 `already_done` instead if that reply had a party's key, or was over 1 MiB (2,000 bytes once memory is half full).
- Once a party is registered again, its retry of an earlier edit gets 409 `already_done`.
- A caller may use 100,000 idempotency keys a day. After that, a write with a new one gets 429, even from staff.
- After a split, those who stay get a new lookup code too, since whoever moved knows the old one. For its last day, that shows whoever moved just those who stayed, and nothing of their own trip.
- A code that's replaced by a reroute, a revocation or a split works for 24 more hours, for whoever has it. So if a party that has lost its grants was told the code, staff replace that by hand as well.
- A transfer that replaces no agency, as of a direct booking or to the same one, ends no code.
- An old code's 24 hours are counted to the millisecond. The running server saves their end within seconds, and after that, setting its clock back doesn't revive the code.
- The code doesn't change when a party's rights fade out, or when it loses its grants on one traveler and keeps others. The service never tells a party the code, and staff can replace one that was passed on.
- A party's changes stop when the flight arrives. Seats, contacts and documents are hidden 72 hours later, and names, flights and fares 90 days after arrival.
- A flight that's over can be replaced, or retimed until it closes. Its grants then go by the new arrival, even if they had faded.
- A companion keeps a grant over a traveler who is split away, until staff revoke it.
- A partner gets no rights just by operating a flight, even one that replaces another airline's. Staff record them.
- A partner's rights on a trip fade with the last flight that it operates, even one on which it has no grant. So it may work out when that flight arrived.
- After a transfer, the old agency keeps nothing of the reservation, not even its fares.
- Once 70% of its memory is used, the server refuses new reservations, flights and parties with a 507. The rest is kept for changes to those that it has, so that staff can still shut someone out, correct a party's kind, cancel a flight or reroute it.
