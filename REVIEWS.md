# Reviews

The owner has settled questions 1 to 21, and README.md and NOTES.md say what holds today.

## 2027-01-08, at cd355a9

**No bug found.** I read all of the program, and tried the following on the built server, or in scenes where the clock had to move.

- Old codes through reroutes, revocations, splits, transfers of either side and replacement by hand, at their last second, and expiring while the server is down.
- The edge of each stage, odd times (years 0 and 9999, offsets, a leap second, nanoseconds), odd text and fares, 21 oddly written revocations, mistyped reroutes, and a party's pages past faded reservations.
- Repeated idempotency keys, 700 lookups by a stranger, and 100 races of two splits, a flight's reroute, and a transfer or a new code.
- 891 travelers with 16 flights and 15 grants on each. Listing, cancelling and rerouting their flight each took under 0.3 s. Seven kills around that reroute left everyone moved or nobody.
- Full memory, a second server on the same data, and a journal cut short.

### For the owner to decide

I saw each of these, and each could hurt someone. They follow from a rule or a gap that README.md or NOTES.md gives, or from how the store works.

1. **Should a revocation give the old code its day?** Revoke an employer's last grant, and the code that it may have been told still shows the travelers' names, flights and seats for 24 hours. Staff have to remember to replace the code by hand too.
2. **Should a split?** Split Ann off, and then reroute Bo. The code that Ann knows shows Bo's new flight, and nothing of her own trip. Replacing the code of *her* reservation by hand doesn't end it, so staff have to replace Bo's.
3. **Should a transfer give none?** When it replaces an agency, the travelers' code gets 404 at once, though the ticket gives a day whenever the service replaces a code. This and the split are open questions in NOTES.md.
4. **Should a party that may change nothing be able to stop bookings?** With `STET_MEMORY=256M`, I booked 95% of what the server would take. An employer then sent `PATCH {}` with a new idempotency key each time. In under 20 s, 53,000 were stored, and staff's next booking got 507. Revoking the party's key didn't clear that, and a restart did. At 85%, 99,000 of them stopped nothing. Staff could shut people out even after such a flood on a full server.
5. **Is enough memory kept for cancelling?** Once bookings had filled 256M, 574 grants of 320 pairings each used up the rest, and cancelling a flight with some 40,000 travelers got 507. New codes, transfers and revocations still worked. Without those grants, rerouting 850 travelers worked with up to 8 replacements, and got 507 with 16, moving nobody.
6. **Should a retried reroute say whom to tell?** With memory over half full, the retry of a reroute of 425 reservations got `already_done`, and no list of new codes. If the first reply was lost, no reply says whose code ends tomorrow.
7. **Should removing a flight erase its fare?** After `"replacements": []`, Ann's 450 EUR is gone even for staff, and the employer that paid gets 404 at once, and not after 90 days.
8. **Should fading be final?** Set the clock back two hours, 73 hours after an arrival, and a partner sees the passport again and the flight can be cancelled. An expired code comes back that way too, if a full disk has kept the server from removing it.
9. **Should the server start on a journal that was cut short after a crash?** It does, with a line in the log. When the cut took a replacement by hand, the leaked code worked again and the new one got 404. After a clean stop, it refuses to start on such a file.

## 2027-01-08, a second review, at 341229e

**No bug found.** I read the code that serves requests, and tried on the built server what the first review doesn't list.

- Repeated, unknown and wrongly typed JSON fields on edits, grants and reroutes, odd paths, keys and cursors, and chunked or cut-off bodies. The log had no code, key or passport.
- 200 races of a party's edits against a revocation, a transfer, a reroute or the loss of its key. No edit was saved after staff's reply.
- One idempotency key used by several callers, a forged `X-Forwarded-For` behind a proxy, and paging through splits and a restart.
- Data from two earlier builds (b2064cc and 5dbb0d6), with 20,000 to 73,000 reservations. Restarts with full memory, four kills while the journal was being rewritten, a journal that can't grow, and a data folder that's linked, removed or replaced.
- Up to 36 of the largest reservations on one flight. Rerouting 25 took 1 s, and 30 got 413, moving nobody. A party that sent 64 edits at a time didn't hold staff up.
- An agency with 250,000 faded reservations. Its list took 0.5 s, and up to 15 s with 128 at once, while staff's requests took 0.02 s.
- An agency that fills the last of 256M with long contacts and documents. Staff could still replace a code, transfer, cancel, and reroute 850 travelers.

### For the owner to decide

I saw each of these too. They follow from the rules as they're written, or from how the store works. The numbers go on from the first review's.

10. **Should a reroute onto a closed flight be accepted?** Mistype the replacement as last year's flight, and it's 200, and the traveler's code and agency get 404 at once. Undo that by rerouting the whole of last year's flight, and last year's traveler moves too. His code worked again, and his employer could again read and change his passport. Staff have to name the passengers when they undo it.
11. **Should a party's kind be correctable?** Register UA as an `employer` by mistake, and it still sees Ann's passport after its last flight is rerouted away. Registering UA as a partner is then 409 `party_exists`, even with its key revoked, and a partner can have no other id.
12. **Should staff be able to find a party's grants after a split?** Split Ida off, and revoke her employer on the first reservation, and it still sees her passport. So does an agency after a transfer of the first reservation, and a companion who stayed behind. Only the split's own reply links the two reservations, and `GET /reservations?party=acme` lists them all.
13. **Should a grant that has faded keep the code alive?** LH has grants on Jo's flight of 100 days ago, and on her return. Reroute the return to UA, and LH's key gets 404, but the code isn't replaced, and shows her new flight.
14. **Should a partner whose only flight is cancelled still change things?** Before Kim was rerouted, LH could clear her passport number.
15. **Should there be a record of who changed what?** An agency cleared a passport number. No reply gives the old one, and the log has the route and an alias for the caller, but not the reservation, traveler or field.
16. **Should a traveler with no flights be able to get one?** After `"replacements": []`, rerouting Bo is 409 `not_booked`, and no route adds a flight. He needs a new reservation, code and grants. Nor can a name be corrected.
17. **Should a wrong report keep or bring back rights?** A flight arrived 20 hours ago, and I used its id for tomorrow's, to another airport. That was 200, and its traveler was `active` again. A flight that was recorded a year ahead refused its true arrival of 100 hours ago, and the employer still saw the passport.
18. **Should two travelers get the same seat?** Both were given 1A on one flight.
19. **Should the limit on idempotency keys stop a shut-out?** After 100,000 keyed writes by one member of staff, replacing a code or revoking a party's key got 429, whose message is just `too_many`. Replacing the code worked with no idempotency key, or for a colleague.
20. **Should README.md say to raise `STET_MEMORY` before an upgrade?** Data from 5dbb0d6 takes a fifth more memory today. 73,408 reservations went from 168 MB to 201 MB of 256M, and a new code, a transfer and a cancellation each got 507. Revocations worked.
21. **Should `/healthz` fail when nothing can be saved?** Move the data folder while the server runs, and put a copy in its place. A minute later, replacing a code still got 503, and `/healthz` said `ok`. In two of four tries the first writes succeeded, 18 of them at most, and went to the folder that was moved. A restart on the copy didn't have them, so a code that had been replaced by hand worked again.
