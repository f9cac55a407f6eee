# Notes

## Rules that must always hold
1. Moving liquid between containers never increases the oil reported as recovered.
2. Every liter is accounted for: what came in is in storage, on the road, delivered, missing, lost or drained off. So is all of the oil that collections, samples and reassessments put in the estimate.
3. A container's oil estimate stays between zero and its contents, with its low never above its high, and its contents fit in it.
4. Nothing is counted twice, even if it's sent twice, or by two people at once.
5. Trucks are recommended first for the crews whose storage will fill soonest.
6. Only an account at the disposal site can say that a load arrived, and observers see an overdue load until it does.
7. Short of voiding an entry, nothing that a crew records lowers the low estimate of recovered oil, unless that oil shows as lost or missing.
8. The high estimate of all oil, with what's lost and missing, rises only by a collection, a void or a coordinator's declaring new oil. Observers see all that reassessments have changed.
9. No crew is told that its slip is recorded because another crew's was.
10. A skim or a decant, or voiding one, changes no figure in the public totals, whatever its reading says.
11. A skim never carries less oil than a plain transfer would, and a decant never more.
12. An extension never makes a load due earlier, or more than 720 hours after its dispatch.
13. An extension never changes the load's truck, site, liters or oil, or any other load.
14. Once anyone is told that a token is revoked or replaced, it changes nothing more.
15. No new entry lets one ticket count both as a collection in a container and as liquid moved into it.
16. An older inflow never lowers the pace that a crew's later inflows give.

## Other rules
People and names
- Coordinators are trusted with the sites' tokens, which they issue. So one could confirm a load in a clerk's name.
- Revoking or replacing a token waits for the writes that are already being saved under it, and those stand. Any other write under it gets 401, even one that had begun to arrive.
- Observers don't sign in. They see no people's names, and of the loads that are still on their way, only the total.
- Names that differ only in case or spaces count as different.

Amounts
- Sludge and other waste are recorded like oily water, in whole liters. A container holds up to 100,000,000.
- A percentage has up to two decimal places, and oil has four. A transfer's share is rounded down, and the rest stays behind.
- A plain transfer takes its container as mixed, so it carries oil in proportion to its liters. To separate a settled tank, skim it, decant it, or drain the water first and then transfer.
- A collection with no `oil_percent` is taken as 0 to 100% oil.
- A drain lowers the high estimate only if what's left is too little to hold it.
- A sample that's wholly above or below the estimate is disputed. It stays in the journal and changes neither estimate, and only a coordinator's reassessment settles it.
- A disputed sample that an earlier release saved may have lowered the low estimate. It keeps that effect until it's voided.
- Any other refusal of a reassessment comes before `raises_total`, and `is_new_oil` plays no part in telling a repeat. `"is_new_oil": null` gets 400.

Skims and decants
- The low and the high that are carried each start as the reading's percentage of the liters, and are moved to the nearer bound if they're outside these.
  - A skim carries at least what a plain transfer would, and at most all that the source has at that end of its estimate.
  - A decant carries at most what a plain transfer would, and at least what couldn't fit in the liters that stay behind.
- If the source would then be left with its low above its high, just enough less of the high is carried to make them equal.
- One is disputed if its reading, as liters of oil, is wholly above or below what was carried. Ranges that touch agree.
- A repeat has the same route, target, liters and reading, whether or not the first was disputed.
- In all else they're transfers, so the rules below for transfers are theirs too.

Containers and tickets
- A boat or a tank belongs to one crew, and trucks to none. A crew records on its own containers and on any truck, and may transfer into anyone's.
- Only an empty container can be retired. It then takes no entries, and isn't storage.
- A ticket is used once on a container, whatever its case, even if its entry is voided. A different record under it gets `ticket_taken`, and so does the same one once it's voided.
- The same record also gets `ticket_taken` if its two senders are members of different crews, so each crew should give its tickets its own prefix. It's a repeat within one crew, or if either sender is a coordinator.
- If an earlier release saved both a collection and a move into its container under one ticket, both stand, and each one's repeat gets `already_recorded`.
- A dispatch that's sent again gets `already_recorded` only if it names the same site and the truck is empty. Once the truck has been filled again, it gets `ticket_taken`.
- Routes that add an entry or extend a load ignore the `idempotency-key` header.
- An entry's time is when the server got it, so nobody can backdate one. A crew that uploads a day's slips at once seems to have collected them in an hour.

Loads
- A dispatch sends all that a truck holds. The load is due after its site's `travel_hours`, which are at most 720, unless a coordinator extends it.
- An overdue load can't be put back on the road. Its extension gets `overdue` only if the new due time is still to come. The hours that it already has get 200, and fewer get `not_later`. More hours that leave it overdue are saved, and it stays missing.
- If a load falls due while its extension or its dispatch's void is being saved, the database refuses that, with a 409 that has no `code`.
- The truck takes nothing on until the receipt, or until a coordinator returns it once the load is overdue.
- A load is missing while it's overdue. So is any shortfall in its receipt, with no allowance for meter error.
- Oil that's missing isn't recovered. It counts as recovered again only if the site confirms it late.
- Liters that a site measures beyond what was sent are shown as surplus, and have no oil.
- A site sees only its own loads and their entries.
- One address may make 120 public requests a minute.

Voiding
- Voiding undoes an entry, which stays in the journal. Later entries on its containers have to be voided first.
- A crew's member voids their own entries, apart from dispatches. A coordinator voids any but a receipt, which only its site can void.
- A dispatch can't be voided once its load is overdue or has a receipt. Observers see how many were voided.
- There's no correcting entry. So a mistake whose liquid has been delivered is mended only with the site's help, and not once the load is past due. Liters that never existed then stay collected, and can leave only as a drain or a loss.

Forecasts and trucks
- A crew's storage is all of its boats and tanks together. A crew with none isn't listed.
- Its inflows are the entries that brought it liters from outside in the last 24 hours. For each, take the liters that came in from that entry on, over the time since it, or an hour if that's longer. The pace is the highest of these.
- In those 24 hours a liter counts once for a crew, even if it leaves and comes back. From a truck or another crew's container, a crew is taken to get its own liters back first.
- The forecast says when storage fills if nothing more is drained or hauled away. The liters per hour are rounded up, and the seconds until full are rounded down.
- A crew that's full fills now. One that has room and no pace isn't filling, and gets no truck. In a tie, the crew that was added first goes first.
- Each crew in turn gets one truck: the one with the least room that takes all it has stored, or else the one with the most. A recommendation reserves nothing.

Speeds that the owner has accepted
- The forecast takes 0.04 s at 10,000 entries a day, and 16 s at 1,000,000.
- The totals are summed on each request. At 2,000,000 entries, a burst of 120 takes 15 s, and delays a write by 0.8 s.
