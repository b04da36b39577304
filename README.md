# Access Through Booking Splits

This is an HTTP service for an airline. One reservation may cover several travelers, and a travel agency, an employer, a companion and a partner airline may each be allowed to see or change different parts of it. The service keeps those rights attached to the right passengers and flights as reservations are split and rerouted.

Staff record flights, reservations and grants, and report splits, cancellations, reroutes and transfers. Agencies, employers, companions and partner airlines (*parties*) sign in with keys, and each gets its own view. Travelers read their itinerary with a lookup code.

## Trying it

You need `stet`, Python 3 and curl 7.82 or later. Run these in one bash session, from the project's folder. They build the server, start it on an empty folder with its log in tmp/server.log, and wait until it answers.

```sh
stet build
STAFF=$(python3 -c 'import secrets; print(secrets.token_hex(24))')
STAFF_TOKENS=desk:$STAFF DATA=$(mktemp -d) tmp/main >tmp/server.log 2>&1 &
SERVER=$!
curl -s -o /dev/null --retry 5 --retry-connrefused 127.0.0.1:8080/healthz
```

Next, staff book Ann and Bo together, let the partner LH see Ann, and then split her off. The last lines ask what LH and the first lookup code now show, and stop the server.

```sh
call() { curl -sS -w '\n' -H "Authorization: Bearer $1" -X "$2" "127.0.0.1:8080$3" "${@:4}"; }
staff() { call "$STAFF" "$1" "$2" --json "$3"; }
field() { python3 -c "import json, sys; print(json.load(sys.stdin)['$1'])"; }

staff PUT /flights/LH400-20400310 '{"carrier": "LH", "number": "400", "origin": "FRA", "destination": "JFK",
  "departs": "2040-03-10T10:00:00Z", "arrives": "2040-03-10T18:00:00Z"}' >/dev/null
KEY=$(staff POST /parties '{"id": "LH", "kind": "partner"}' | field key)
BOOKED=$(staff POST /reservations '{"passengers": [
  {"id": "ann", "name": "Ann Lee", "document": "P1234567", "flights": ["LH400-20400310"]},
  {"id": "bo", "name": "Bo Lee", "flights": ["LH400-20400310"]}]}')
ID=$(echo "$BOOKED" | field id) CODE=$(echo "$BOOKED" | field code)
staff POST /reservations/$ID/grants '{"party": "LH", "passengers": ["ann"], "flights": ["LH400-20400310"],
  "rights": {"document": "see", "seat": "change"}}' >/dev/null
staff POST /reservations/$ID/split '{"passengers": ["ann"]}' >/dev/null

call "$KEY" GET /reservations
curl -sS -w '\n' 127.0.0.1:8080/lookup --json "{\"code\": \"$CODE\"}"
kill $SERVER
```

That prints two replies, though your ids and `code_expires` will differ. LH's grant has followed Ann to her new reservation. The old code shows just Bo, and works for one more day.

```
{"reservations":[{"id":"0664896683068058fc4504e7f44b5298","passengers":[{"id":"ann","name":"Ann Lee"}]}]}
{"id":"066489667d2e68962db7b47cfda4d8bf","code_expires":"2027-01-09T06:52:33.424Z","passengers":[{"id":"bo","name":"Bo Lee","flights":[{"id":"LH400-20400310","flight":{"carrier":"LH","number":"400","origin":"FRA","destination":"JFK","departs":"2040-03-10T10:00:00.000Z","arrives":"2040-03-10T18:00:00.000Z"},"stage":"active","rights":{"contact":"hidden","document":"hidden","seat":"see","fare":"hidden"}}]}]}
```

## Running it

`STAFF_TOKENS` lists `name:token` pairs, with commas between them. `HOST` and `PORT` default to 127.0.0.1 and 8080, and `DATA`, the folder that it saves to, to data/. To deploy it, put a proxy with TLS in front, set `HOSTS` to its names, and set `STET_BEHIND_PROXY=https`. Without that, all travelers share one address's limit on lookups.

- **The data is held in memory,** which `STET_MEMORY` limits. Reservations are kept for good, with no archive, so memory fills and a party's list slows as history grows. There's no limit on a party's rate of requests, so one that may change something can use up the last of the memory with its idempotency keys.
- **Raise `STET_MEMORY` before an upgrade,** since saved data may need more memory afterwards. One upgrade took a fifth more, and staff's new codes, transfers and cancellations then got 507.
- **Stop the server before you move or replace its data,** or writes that it has accepted may be lost. `/healthz` doesn't show whether saving works.
- **Read the log after a crash.** If the journal has been cut short, the server starts without its last changes, and only a line in the log says so. A code that staff had replaced may then work again.

## Rights

A grant covers *pairings* of a passenger and a flight. Any grant shows the passenger's name and the flight. It also sets each of `contact`, `document`, `seat` and `fare` to `hidden` (the default), `see` or `change`. A new grant replaces the party's earlier one on the same pairings. A lookup code shows names, flights and seats, and changes nothing.

Rights on each pairing, a code's included, fade from the flight's latest reported arrival. Staff's don't.

| Stage | Until | What's left |
|-|-|-|
| `active` | arrival | all that was granted |
| `read_only` | 72 hours after | the same, but no changes |
| `records` | 90 days after | the name, the flight, and the fare if it was granted |
| `ended` | | nothing |

- **A flight closes** 72 hours after its arrival, by the server's clock. A report that would change it then gets 409 `flight_closed`, and so does one that would move a recorded flight's arrival that far back. A report that changes nothing always gets 200. A new id can have any times, so staff correct a closed flight by recording another and rerouting to it. Until a flight closes, an id that's used again counts as a retiming.
- **A cancelled flight** keeps its travelers, with their seats, fares, grants and codes, until they're rerouted. Its list, and every view of it, has `"cancelled": true`. Booking it, rerouting onto it or changing its report gets 409 `flight_cancelled`. Cancelling is final, and can always be repeated, but a flight that has closed can't be cancelled.
- **A split** moves whole passengers, with their flights and grants. Both sides get new codes.
- **A reroute** carries a flight's grants to its replacements, moves the fare to the first of them, and clears the seat. What a partner has on its own flight carries only to flights that it operates.
- **A partner** can hold grants only on travelers that it carries, and loses them with its last flight in a traveler's trip. Its rights on their other flights fade no later than those on its own last one, even if it has no grant there, so it may work out when that one arrived. If a reroute gives it a later flight in that trip, its faded rights come back, as far as each flight's own arrival allows. Grants that it lost with its last flight never come back.
- **A transfer** passes the agency's grants to the new agency. Only the agency that manages a reservation can hold grants on it.
- **The code is replaced** whenever someone who may know it leaves: a traveler, the agency, or a party that loses its last grant. Only staff are shown codes, and they pass new ones on.
- **An old code works for 24 more hours,** by the server's clock, and nothing extends them. It shows its reservation as that is now, so after a split it shows just those who stayed. Two things give no such day, and end all of the reservation's earlier codes at once: staff replacing the code by hand, and a transfer that replaces an agency.

## Routes

Bodies are JSON, and `?` marks an optional field. A write can be retried safely with an `idempotency-key` header. Every write but a revocation answers 400 if it's sent a query, once its caller is let in. A bare `?` counts as no query.

| For staff | Input |
|-|-|
| `PUT /flights/:id` | `carrier`, `number`, `origin`, `destination`, `departs`, `arrives`. Send it again for a delay, and never use its id for another flight |
| `POST /flights/:id/cancel` | Any body is a 400. The reply is the flight's list |
| `POST /flights/:id/reroute` | `replacements`, `passengers?`. Left out, that's everyone on the flight, but a closed flight's have to be named. A null or `[]` is a 400 |
| `POST /parties` | `id`, `kind` (`agency`, `employer`, `companion` or `partner`). A partner's id is its carrier code. The key is shown once. Send it again to correct a kind, as below |
| `POST`, `DELETE /parties/:id/key` | Replaces or revokes the key |
| `POST /reservations` | `agency?`, `passengers`, each with `id`, `name`, `contact?`, `document?`, `flights` |
| `POST /reservations/:id/grants` | `party`, `passengers`, `flights`, `rights` |
| `DELETE /reservations/:id/grants/:party` | In the query, `passenger?` and `flight?`. With neither, it revokes all of the party's grants on the reservation. Any other name, or a body that isn't empty, is a 400 |
| `POST /reservations/:id/split` | `passengers` who move. The reply has `stayed` and `moved` |
| `POST /reservations/:id/reroute` | `flight`, `replacements` (`[]` just removes it), `passengers?`. Left out, that's everyone on the flight in this reservation. A null is a 400 |
| `POST /reservations/:id/transfer` | `agency` |
| `POST /reservations/:id/code` | Replaces a code that has leaked, and ends all the earlier ones |

| For staff and parties | Input |
|-|-|
| `GET /reservations` | In the query, `limit?`, `from?`, which is the last page's `next`, and from staff alone, `party?`. Any other name is a 400 |
| `GET /reservations/:id` | |
| `GET /flights/:id` | |
| `PATCH /reservations/:id/passengers/:passenger` | `contact?`, `document?`. A null clears one |
| `PATCH /reservations/:id/passengers/:passenger/flights/:flight` | `seat?`, `fare?` as in `{"amount": 45000, "currency": "EUR"}`, in minor units |

**An edit** with no field is a 400, whoever sends it. A null counts as a field.

**Staff's list for a party,** as in `GET /reservations?party=acme`, has just the reservations that it manages or holds a grant in, even a faded one. Check it after a revocation or a transfer, since those miss reservations that were split off. An unregistered party is 409 `unknown_party`, and an empty one is a 400.

**To correct a party's kind,** revoke its key, and go through its list to revoke its grants and transfer what it manages. Registering it under another kind then gets 201 and a new key. Until then, or under the same kind, it's 409 `party_exists`.

**A flight's list** has `id`, `flight` and `passengers`, unpaged and in byte order of id. Each has `reservation`, `id`, `name`, `contact`, `document`, `seat`, `fare`, `stage` and `rights`, as the caller's view of that reservation gives them. A party that sees nobody on the flight gets 404.

**A flight's reroute** is one reroute for each reservation, all saved together, and works on a cancelled or closed flight too. The reply has `reservations`, in order, each with `id`, the `passengers` who moved, and `new_code` if its code was replaced. Its 409s come in this order:

1. `unknown_flight`, and then `flight_cancelled`, for a replacement.
2. `flight_closed`, if the flight has closed and `passengers` is left out.
3. `not_booked`, if someone who is named isn't on the flight, or nobody is.
4. `blocked`, if some travelers' own reroutes would be refused. The error's `blocked` lists them all in order, each with `reservation`, `passenger` and `reason` (`already_booked` or `too_many_flights`).

The store saves at most 64 MiB in one change, which is some 30 of the largest reservations. A reroute that needs more gets 413 and moves nobody, so name fewer passengers at a time.

`GET /me` tells a party who it is. Anyone may call `GET /healthz`, and `POST /lookup` with a `code`. An old code's reply has `code_expires` beside `id`, and from that moment the code gets the same 404 as one that was never issued.

An error is `{"error": CODE, "message": …}`. What a caller may not see is a 404, what they see but may not change is a 403, and a conflict with what's stored is a 409 (src/refusal.stet lists those about flights, parties and reservations). A reservation holds up to 99 passengers, a passenger 16 flights, and a pairing 16 grants.

## What's proved, and what's only tested

A rule that's *proved* holds for every input, and one that's *only tested* has held for the cases that were tried. `stet prove --thorough` checks the proofs, and `stet test --thorough --scripts` runs the tests.

### What no proof covers

The proofs are for calls that don't panic, and they trust the store. They share four more limits.

- **They go by the server's clock.** Setting it back brings back faded rights, reopens closed flights, and revives an expired code that the server hasn't yet removed.
- **They trust data that's already saved.** They assume that each saved code was issued, that no current code has an expiry, and that each pairing is on a recorded flight and has its carrier. Every change is proved to keep that so.
- **They cover the fields that replies have today.** A field that's added later could give away a secret, such as a newer code, and no proof would fail.
- **Most cover how a change or a view is worked out.** Sign-in is only tested, and so is that each route reads its request correctly, passes it to the proved functions, and saves and sends their results. Saving is proved for a split, a flight's reroute, an edit and codes.

Where a rule is proved *of every route*, a route that's added later has to keep it too. Most of those are listed in `State.rules`, in src/state.stet.

### Nobody sees or changes more than they were granted

It's proved that:

- Once signed in, a party is never taken for staff or for another party, nor staff for a party.
- A grant sets the party's rights on just the pairings that it names. A revocation takes its grants on just the passenger and flight given, or on all where none is given. Neither changes anything else, and each passes its reservation's checks just when it's valid there.
- A view has all the travelers, flights, contacts, documents, seats and fares that the caller's rights allow, in order, and no others. It goes by each flight's latest report, and marks just the cancelled ones.
- A flight's list has everyone whom the caller's views have on that flight, and each entry has just what its view does. A party that sees nobody gets no list.
- An edit is accepted just when the caller's rights allow all of it. It then saves just what was sent, and changes no other traveler or reservation. A refused one changes nothing, and none is accepted from a caller who may change nothing of that traveler's.
- Staff see every traveler on a reservation, and can change their details. Nobody else can see or edit a traveler who has no flights.
- Given the same flight times, a hidden part, flight or traveler, or another party's grant, makes no difference to a view or to an edit's refusal (src/privacy.stet). The exception is a partner's own flights in a trip, which set when its rights fade even if it has no grant on them.

That only staff change or cancel flights, or change parties, codes, bookings and grants, is checked on every change as the server runs. Removing a code that has expired is the exception, since a job does it.

It's only tested that no route's whole reply, a list included, gives a party a hidden contact, document, seat, fare, traveler, flight or grant. Each is tried in two runs of the server that differ only in that secret. How long a reply takes isn't compared, though a party's list of a flight reads only the reservations in which it has a grant on that flight. Also only tested are the agency, code and grants in staff's view, and that a flight's list is in order and has nobody twice.

### Rights fade, and a closed flight stays closed

It's proved that:

- Rights on a pairing are exactly what the table above leaves of the grant, or of a code's itinerary. They fade neither early nor late, and time alone never gives one back.
- On every route, a closed flight never changes, and no report closes a recorded one. So no report changes anyone's rights on a closed flight. No flight is removed, or changes its carrier.
- The check on a flight's report accepts one that changes nothing, and any that keeps the carrier while neither arrival is 72 hours old and the flight isn't cancelled.

Which error a refused report gets is only tested.

### A split or a reroute keeps each pairing, and its grants, in one place

It's proved that:

- On every route, no reservation is removed or lists a pairing twice, and a partner never holds a grant on a trip in which it has no flight.
- A split puts each traveler on exactly one side, with flights and grants unchanged. Both sides are saved under the same agency as before, and no other reservation changes.
- A reroute replaces just that flight, for just those passengers. The new flights have no seat, and the first has the fare. With no replacements, the flight's fare and grants go with it. Otherwise its grants carry over, but never a partner's from its own flight to another airline's. Grants on other flights stay, except that a partner that has left the trip loses them all.
- A split or a reroute passes its reservation's checks just when it's valid there.
- A flight's reroute that succeeds has rerouted everyone on the flight that it was for, in every reservation, and has changed no other traveler. It's refused if someone who is named isn't on the flight.
- A closed flight's reroute changes no traveler who wasn't named. That doesn't cover a reservation's own reroute, which needs no names.

That no pairing is in two reservations is checked on every change as the server runs.

It's only tested that a valid booking or flight's reroute is accepted, whom `blocked` lists, and what a reroute replies. That a reroute that's refused or cut off moves nobody rests on the store, and is tested with crashes and disk faults.

### Nobody is added to a cancelled flight

This is proved of every route. So is that a cancelled flight's report never changes, that a cancellation is never undone, and that only a recorded flight that hasn't closed gets one. That a valid cancellation is accepted is only tested.

### An old code shows nobody who has moved, and ends within a day

It's proved that:

- A code opens its reservation when it's issued, and shows no other. No code from before a split opens the side that moved.
- On every route, a reservation gets a new code when a traveler or its agency leaves, or a party loses its last grant. No code is issued twice, or made current again. A flight's reroute replaces a code just where a party has lost its last grant.
- On every route, a replaced code opens nothing once the clock is 24 hours past its replacement, and no change makes a code work for longer or revives one that was ended. When an agency is replaced, all of that reservation's earlier codes end.
- When the service replaces a code, and no agency has left, the old one is given exactly 24 hours, and earlier ones keep their times. Replacing it by hand leaves no earlier code that opens the reservation. Neither touches another reservation's codes.
- A lookup's `id` is its reservation's, and its `code_expires` is that code's own end, given just when the code has been replaced. So none of its fields gives away a newer code.

It's only tested that a code goes on working while nobody leaves, that only a transfer or a replacement by hand cuts an old code's day short, and that a lookup's whole reply, as it's sent, has no code in it. It's also only tested that expired codes are removed, so that setting the clock back revives none, and that codes which an earlier build replaced stay dead (test/old_store is that build's data).

### Staff can find a party's rights, and end them

It's proved that:

- After a transfer, the new agency is the only one that the reservation recognizes.
- The reservations that are found for staff's list for a party include every one that the party can see. They're just those that an agency manages, or in which another kind of party has a grant.
- On every route, no party is removed, and one changes its kind only once its key is revoked. It then has no grant and manages nothing, so it sees no reservation.

Everyone's list of reservations is otherwise only tested. That includes its pages, the queries that it refuses, and staff's list for a party on an earlier build's data (test/old_transfer).

It's only tested that a valid correction of a kind is accepted, and that none of the party's earlier keys then signs in. A read that had signed in before its key was revoked may still be answered, a second or two later.

It's also only tested that staff can still shut people out, and cancel or reroute a flight, once new reservations, flights and parties have filled memory. Other changes can use up that room, and a full disk isn't covered.

### A mistyped request changes nothing

It's proved of every route that a write that's sent a query saves nothing, unless it's a revocation. That covers routes that save by `database.write`, as all do today. Refusing a mistyped revocation or a reroute's mistyped body is only tested, and so is which error a query gets.

### The tests

Crashes, disk faults, simultaneous requests, the largest reservation, and a flight of 850 travelers among 20,000 reservations are only tested.

The examples are in src/scenes, with a file for each subject, and the scripts in test/ try the built server's limits. src/main.tests compares the whole server with a plain model (src/model.tests). It draws bookings, grants of any rights, revocations, splits, reroutes, transfers, retimed, cancelled and rerouted flights, new codes, corrected kinds, edits, waits and crashes, and compares every caller's views and lists after each.
