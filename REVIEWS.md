# Reviews

## 2027-01-08, at cd355a9

**No bug found.** I read all of the program, and tried the following on the built server, or in scenes where the clock had to move.

- Old codes through reroutes, revocations, splits, transfers of either side and replacement by hand, at their last second, and expiring while the server is down.
- The edge of each stage, odd times (years 0 and 9999, offsets, a leap second, nanoseconds), odd text and fares, 21 oddly written revocations, mistyped reroutes, and a party's pages past faded reservations.
- Repeated idempotency keys, 700 lookups by a stranger, and 100 races of two splits, a flight's reroute, and a transfer or a new code.
- 891 travelers with 16 flights and 15 grants on each. Listing, cancelling and rerouting their flight each took under 0.3 s. Seven kills around that reroute left everyone moved or nobody.
- Full memory, a second server on the same data, and a journal cut short.

### For the owner to decide

I saw each of these, and each could hurt someone. They follow from a rule or a gap that README.md or NOTES.md gives, or from how the store works.

1. **Should a revocation give the old code its day?** Revoke an employer's last grant, and the code that it may have been told still shows the travelers' names, flights and seats for 24 hours. Staff have to remember to replace the code by hand too.
2. **Should a split?** Split Ann off, and then reroute Bo. The code that Ann knows shows Bo's new flight, and nothing of her own trip. Replacing the code of *her* reservation by hand doesn't end it, so staff have to replace Bo's.
3. **Should a transfer give none?** When it replaces an agency, the travelers' code gets 404 at once, though the ticket gives a day whenever the service replaces a code. This and the split are open questions in NOTES.md.
4. **Should a party that may change nothing be able to stop bookings?** With `STET_MEMORY=256M`, I booked 95% of what the server would take. An employer then sent `PATCH {}` with a new idempotency key each time. In under 20 s, 53,000 were stored, and staff's next booking got 507. Revoking the party's key didn't clear that, and a restart did. At 85%, 99,000 of them stopped nothing. Staff could shut people out even after such a flood on a full server.
5. **Is enough memory kept for cancelling?** Once bookings had filled 256M, 574 grants of 320 pairings each used up the rest, and cancelling a flight with some 40,000 travelers got 507. New codes, transfers and revocations still worked. Without those grants, rerouting 850 travelers worked with up to 8 replacements, and got 507 with 16, moving nobody.
6. **Should a retried reroute say whom to tell?** With memory over half full, the retry of a reroute of 425 reservations got `already_done`, and no list of new codes. If the first reply was lost, no reply says whose code ends tomorrow.
7. **Should removing a flight erase its fare?** After `"replacements": []`, Ann's 450 EUR is gone even for staff, and the employer that paid gets 404 at once, and not after 90 days.
8. **Should fading be final?** Set the clock back two hours, 73 hours after an arrival, and a partner sees the passport again and the flight can be cancelled. An expired code comes back that way too, if a full disk has kept the server from removing it.
9. **Should the server start on a journal that was cut short after a crash?** It does, with a line in the log. When the cut took a replacement by hand, the leaked code worked again and the new one got 404. After a clean stop, it refuses to start on such a file.
