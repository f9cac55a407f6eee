# Notes

## Open questions
- **Is oil that never arrived still "recovered"?** Taken as no. It's reported as missing, and counts as recovered again only if the site confirms it late.
- **Is a container mixed when it's pumped?** Taken as yes: a transfer carries oil in proportion to its liters. Skimming the top of a settled tank breaks that, so drain the water first, and then transfer.
- **What if a sample shows more oil than the estimate allows?** That oil may already be counted in another container, so the sample is kept as disputed and raises nothing. A coordinator can then reassess the container.
- **Do observers sign in?** Taken as no, so that the team can't choose who watches it. They see no people's names, and no load that's still on its way.
- **Should the forecast count on future draining?** Taken as no. It says when storage fills if nothing more is drained or hauled away, so it warns early.

## Rules that must always hold
1. Moving liquid between containers never increases the oil reported as recovered.
2. Every liter is accounted for: what came in is in storage, on the road, delivered, missing, lost or drained off.
3. A container's oil estimate stays between zero and its contents, and its contents fit in it.
4. Nothing is counted twice, even if it's sent twice, or by two people at once.
5. Trucks are recommended first for the crews whose storage will fill soonest.
6. Only the disposal site can say that a load arrived, and observers see an overdue load until it does.
