# Notes

## Rules that must always hold
1. Moving liquid between containers never increases the oil reported as recovered. A skim or a decant, or voiding one, changes no figure in the public totals, whatever its reading says.
2. Every liter is accounted for: what came in is in storage, on the road, delivered, missing, lost or drained off. So is all of the oil that collections, samples and reassessments put in the estimate.
3. A container's oil estimate stays between zero and its contents, with its low never above its high, and its contents fit in it.
4. Nothing is counted twice, even if it's sent twice, or by two people at once. Nor does a new entry let one ticket count both as a collection in a container and as liquid moved into it.
5. Trucks are recommended first for the crews whose storage will fill soonest.
6. Only an account at the disposal site can say that a load arrived, and observers see an overdue load until it does.
7. Short of voiding an entry, nothing that a crew records lowers the low estimate of recovered oil, unless that oil shows as lost or missing.
8. The high estimate of all oil, with what's lost and missing, rises only by a collection, a void or a coordinator's declaring new oil. Observers see all that reassessments have changed.
9. No crew is told that its slip is recorded because another crew's was.
10. A skim never carries less oil than a plain transfer would, and a decant never more.
11. An extension changes only its own load's due time, and never makes that earlier, or more than 720 hours after the dispatch.
12. Once anyone is told that a token is revoked or replaced, it changes nothing more.
13. An older inflow never lowers the pace that a crew's later inflows give.

## Other rules
These are the ones that neither SPEC.md nor README.md gives.

People and names
- Revoking or replacing a token waits for the writes that are already being saved under it, and those stand. Any other write under it gets 401, even one that had begun to arrive.
- Observers see no people's names, and of the loads that are still on their way, only the total.
- One address may make 120 public requests a minute.
- A name has up to 100 characters, and can't be blank. Names that differ only in case or spaces count as different.

Amounts
- Sludge and other waste are recorded like oily water, in whole liters. A container holds up to 100,000,000.
- A percentage has up to two decimal places, and oil has four. A transfer's share is rounded down, and the rest stays behind.
- A plain transfer takes its container as mixed, so it carries oil in proportion to its liters. To separate a settled tank, skim it, decant it, or drain the water first and then transfer.
- A collection with no `oil_percent` is taken as 0 to 100% oil.
- A drain lowers the high estimate only if what's left is too little to hold it.
- A sample that's wholly above or below the estimate is disputed. It stays in the journal and changes neither estimate, and only a coordinator's reassessment settles it.
- A disputed sample that an earlier release saved may have lowered the low estimate. It keeps that effect until it's voided.
- Any other refusal of a reassessment comes before `raises_total`. `"is_new_oil": null` gets 400.

Skims and decants
- The low and the high that are carried each start as the reading's percentage of the liters, and are moved to the nearer bound if they're outside these.
  - A skim carries at least what a plain transfer would, and at most all that the source has at that end of its estimate.
  - A decant carries at most what a plain transfer would, and at least what couldn't fit in the liters that stay behind.
- If the source would then be left with its low above its high, just enough less of the high is carried to make them equal.
- A reading is compared with what was carried as liters of oil, and isn't disputed if the two ranges touch.
- In all else they're transfers, so the rules below for transfers are theirs too.

Containers
- A boat or a tank belongs to one crew, and trucks to none. A crew records on its own containers and on any truck, and may transfer into anyone's.
- Only an empty container can be retired. It then takes no entries, and isn't storage.

Tickets
- A ticket has 1 to 64 ASCII characters, with no spaces. It's used once on a container, whatever its case.
- A well-formed record is refused first for being on another crew's container, then for its ticket, then because its container is retired or away, and only then for what it says.
- The same record is a repeat if its two senders are in one crew, or either is a coordinator. Crews share trucks, so each should give its tickets its own prefix.
- A skim's or a decant's repeat has the same route, target, liters and reading, whether or not the first was disputed. `is_new_oil` plays no part in telling a reassessment's.
- If an earlier release saved both a collection and a move into its container under one ticket, both stand, and each one's repeat gets `already_recorded`.
- A dispatch that's sent again gets `already_recorded` only if it names the same site and the truck is empty. Once the truck has been filled again, it gets `ticket_taken`.
- Routes that add an entry or extend a load ignore the `idempotency-key` header.
- An entry's time is when the server got it, so nobody can backdate one. A crew that uploads a day's slips at once seems to have collected them in an hour.

Loads
- An extension that leaves an overdue load overdue gets the usual answers. So more hours are saved, and the load stays missing.
- If a load falls due while its extension or its dispatch's void is being saved, the database refuses that, with a 409 that has no `code`.
- The truck takes nothing on until the receipt, or until a coordinator returns it once the load is overdue.
- A load is missing while it's overdue. So is any shortfall in its receipt, with no allowance for meter error.
- Oil that's missing isn't recovered. It counts as recovered again only if the site confirms it late.
- Liters that a site measures beyond what was sent are shown as surplus, and have no oil.
- A site sees only its own loads and their entries.

Voiding
- A void needs a reason, of up to 1,000 characters, that isn't blank. A second void of an entry gets `already_voided`.
- A dispatch can't be voided once its load is overdue or has a receipt. Observers see how many were voided.
- There's no correcting entry. So a mistake whose liquid has been delivered is mended only with the site's help, and not once the load is past due. Liters that never existed then stay collected, and can leave only as a drain or a loss.

Forecasts and trucks
- A crew's storage is all of its boats and tanks together, so one full boat gets no warning. A crew with none isn't listed.
- In the 24 hours that a pace is taken from, a liter counts once for a crew, even if it leaves and comes back.
- The liters per hour are rounded up, and the seconds until full are rounded down.
- A crew that's full fills now. One that has room and no pace isn't filling, and gets no truck. In a tie, the crew that was added first goes first.
