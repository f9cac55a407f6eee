# Reviews

## 2027-01-08, at 3ec2bb0
Two bugs. Nothing that I tried lost a liter, counted a record twice, or let a caller see or change what isn't theirs.

**Tried,** on the real server and Postgres, with the simulated clock for waits of hours or days:
- README.md's example, odd names and numbers, the edges of `travel_hours`, bad queries, and paging.
- A stranger, a revoked token, another crew and another site.
- 1,000 slips that were each sent twice, by up to 64 callers at once, and 200 races of extensions, receipts and voids.
- Killing the server during 2,000 transfers, and sending them all again.
- Loads that fall due during a write, busy days with 20 to 3,000 crews, and the gaps that are listed below.

### Bugs
**1. On a busy day with shared trucks, nobody can get a forecast or a truck recommendation.**
- Input: 20 crews with a 10,000,000 L tank each, and 10 trucks of 30,000 L. Within 24 hours, do these three things 10,000 times, which makes 30,000 entries that all get 201:
  1. Collect 200 to 2,000 L into a random tank.
  2. Transfer a random part of that tank, up to what fits, to a random truck.
  3. Transfer a random part of that truck to a random tank.
- Right answer: `GET /forecast` and `GET /truck-recommendations` get 200. SPEC.md asks for both, and NOTES.md says that the forecast answers even at 1,000,000 entries a day.
- What it did: both got 500, "this needs more CPU time than a request's limit of 250 ms: ask for less at a time". Asking again, `?hours=1` and a restart didn't help. They came back once the entries were over 24 hours old.
- Where it starts depends on the machine. Here the program from `stet build` answered at 24,000 entries, mostly failed at 27,000 and always failed at 30,000. Under `stet run` it failed at 21,000, in three draws out of three. A day of 30,000 plain collections took 0.17 s.

**2. A load that observers already see as missing can be canceled.** This is minor, since the void has to be sent just before the load is due, and then be held up.
- Input: dispatch 1,000 L, and have a coordinator void the dispatch half a second before it's due, while the database is slow. I moved the load's times back by SQL to save the wait, and held its row from another session (`select … for no key update`) until a second past due.
- Right answer: 409, and the load stays missing. Rule 6 in NOTES.md keeps an overdue load in view until its site confirms it, and README.md said that a load is never canceled while it's overdue. An extension with the same timing does get 409.
- What it did: `/public/missing-loads` listed the load. The void then got 200, and the load left the list with no receipt.

### For the owner to decide
I saw each of these. They follow the written rules or look deliberate, but could hurt someone.
1. **A delay that's phoned in late can't be entered.** A minute after a six-hour load is due, asking for 10 hours gets `overdue`. The ticket has no such refusal. This is NOTES.md's open question.
2. **An extension leaves no trace.** A six-hour load that was extended to 720 hours still counted as recovered 29 days later, and its dispatch could then be voided. Observers saw only `canceled_loads` go to 1. And a load that had been missing for nearly 29 days, extended to 696 hours, was shown to them as due a minute ago.
3. **The error that README.md allows after a skim adds up.** A tank has 10,000 L at 8-20%, of which 900 L is really oil. Skim 1,000 L at 80-90%, sample the truck at 90-90%, and pour it back. Each round raises the low by 100 L. After 12 it's 2,000-2,000, though every reading was true and none was disputed.
4. **Voiding a receipt doesn't send its truck away again.** If a clerk confirms the wrong load and voids that, the load is back on the road, but its truck is recommended to a crew. I filled it and dispatched it to another site, so it had two loads on the road. Neither README.md nor NOTES.md says so.
5. **One small, old entry can cost a crew its truck.** Two crews have 10,000 L tanks. A collected 100 L 23 hours ago and 8,000 L just now, and B 2,000 L just now. The only truck goes to B, which has 8,000 L of room to A's 1,900.
6. **The order in which crews were added can change a pace.** B collects 1,000 L and parks it in A's tank, where A has collected 50,000 L. A drains 1,000 L, and sends 1,000 L back. B's pace is 2,000 L an hour if A was added first, and 1,000 if B was. That changed B's place in the queue for trucks.
7. **A dispatch to the wrong site can't be mended once it's due.** The site that really got the load gets 404, and a void gets `overdue`. It stays missing unless the wrong site confirms it.

Three limits that the owner has already accepted are as README.md says. A 9,000 L decant at 0% went missing with no oil shown, a 5,000 L collection with no `oil_percent` was drained dry with nothing lost, and a crew's slip was taken for a repeat of a coordinator's.

## 2027-01-08, second review, at 8b8a3d5
One more bug, numbered after the two above. The code hasn't changed since that review, and I didn't try those two again.

**Tried,** on the built server and Postgres, where the first review didn't look:
- Revoking or replacing a token while its holder has a request under way.
- Cutting the database's connections during 3,000 transfers, skims and decants, and sending them all again. Each counted once, and voiding the whole journal then left every total at 0.
- Opening the first release's data (bece083) with three copies at once, while the old one still ran, and then a dump and a restore. No total changed.
- 40 crews at once, each collecting, voiding and dispatching, with extensions and receipts, while the totals were read. Nothing was refused or unaccounted for.
- Up to 40 forecasts at once, on days of 10,000 to 1,000,000 collections that I added by SQL.
- Idempotency keys across callers and entries, a forged `x-forwarded-for`, the proxy settings, and misspelled, doubled or null fields.

### Bugs
**3. A coordinator can undo the revoking of their own token, and keep full access.** Anyone who has stolen that token can do the same.
- Input: add a coordinator as account 2, and give them a token. They call `POST /accounts/2/token` in a loop, each time with the token from the last reply. Meanwhile the admin sends `DELETE /accounts/2/token`.
- Right answer: once the admin has 204, nothing that came from the old token works, so the holder gets 401. Revoking is the only way to shut someone out.
- What it did: the admin got 204, and the holder's newest token still got 200 from `GET /accounts`, in 131 of 150 tries. Nothing tells the admin that it failed.
- It needs no race. Send a request's headers and the first byte of its body, revoke the token, see it get 401 from `GET /crews`, and send the rest of the body 2 s later. Each of these then got 201:
  - A revoked coordinator gave themselves a new token, and added another coordinator.
  - A revoked clerk confirmed a load of 1,000 L.
  - A revoked crew's member recorded a loss of 4,000 L.
- Replacing the token is no safer. The old token's holder got a working one, and the one that the admin had just issued got 401.
- A request that was held for 4 s or more was refused, with 503. But a token that's won in time doesn't expire.

### For the owner to decide
I saw each of these too. They follow the written rules, but could hurt someone.

8. **A voided collection leaves no trace for observers.** A crew's member collected 5,000 L at 80-90%, and 4,000-4,500 showed as recovered. They voided it on their own, and every public figure was as it had been before. So a theft can be entered as a mistake, with nothing shown as lost. Observers do see voided dispatches and reassessments' effects.
9. **One slip counts twice if both ends record it.** Crew A transferred 1,000 L at 20-30% to B's tank under ticket W-1, and B recorded the same slip there as a collection. Both got 201, recovered oil went from 200-300 to 400-600, and nothing was unaccounted for. README.md does say that a transfer's ticket counts only on its source.
10. **The only truck can go to a crew with nothing to haul.** Two crews have 10,000 L tanks. A collected 9,000 L with no `oil_percent` and drained it all, and B collected 4,000 L and holds it. The truck goes to A, whose tank is empty, and B gets none.
11. **A full boat gets no warning if its crew has a tank.** With a full 2,000 L boat and an empty 100,000 L tank, the crew is 50 hours from full, and isn't listed as running out.
12. **A typo can only be cleared by showing observers a false loss.** 1,000 L at 20-30% was entered as 10,000, and the real 1,000 L was delivered. The void got `not_latest`, and draining the other 9,000 L got `not_enough_water`. Recording them as a loss showed 1,800-2,700 L of oil as lost. Until then, it counted as recovered.
13. **A coordinator can confirm a load in a clerk's name,** as NOTES.md says. The receipt names only the clerk, and the clerk's own token stops working.
14. **Forecasts fail in a crowd on the busiest day that NOTES.md gives.** At 1,000,000 collections, one took 2.6 s, but 4 of 12 at once got bug 1's 500, and 40 at once held a write up for 17 s. At 300,000, all 40 were answered.
