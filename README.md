# How Much Oil Came Back

An HTTP service on Postgres that follows oily water and waste through a spill cleanup. It carries a low and a high oil estimate from boat to tank to truck to disposal site, predicts which crews will run out of storage, and shows anyone the recovered total and the loads that never arrived. NOTES.md has the finer rules.

## Running it
`stet build` writes the server to tmp/main. Set DATABASE_URL to a database on Postgres 14 or later, where it creates its own tables. It listens on HOST and PORT, which are 127.0.0.1 and 8080 unless you set them. Behind a proxy, set STET_BEHIND_PROXY to `https` or `http`, or all observers share one rate limit.

    export ADMIN_TOKEN=$(openssl rand -hex 16)
    tmp/main &

ADMIN_TOKEN signs in as the first coordinator. No route can revoke or replace it, so change the setting and restart. Once the server is up, this follows one load:

    post() { curl -s "127.0.0.1:8080$1" --json "$2" -H "Authorization: Bearer ${3:-$ADMIN_TOKEN}"; }
    post /crews '{"name": "Bodo Creek"}'
    post /sites '{"name": "Onne", "travel_hours": 6}'
    post /containers '{"name": "Boat 1", "kind": "boat", "crew_id": 1, "capacity_liters": 5000}'
    post /containers '{"name": "Truck 1", "kind": "truck", "capacity_liters": 9000}'
    post /accounts '{"name": "Gate clerk", "role": "site", "site_id": 1}'
    clerk=$(post /accounts/2/token '' | cut -d '"' -f 4)

    post /containers/1/collections '{"ticket": "B-1", "liters": 4000}'
    post /containers/1/samples '{"ticket": "B-2", "oil_percent": {"low": 5, "high": 8}}'
    post /containers/1/drains '{"ticket": "B-3", "liters": 3000}'
    post /containers/1/transfers '{"ticket": "B-4", "to_id": 2, "liters": 1000}'
    post /containers/2/dispatches '{"ticket": "B-5", "site_id": 1}'
    post /loads/1/receipt '{"liters": 900}' "$clerk"
    curl -s 127.0.0.1:8080/public/totals

That reports 180 to 288 liters of oil as recovered, and 100 liters of liquid as missing, with 20 to 32 liters of oil in it.

That crew drained the water first, and then transferred what was left. Once a tank has settled, a crew can instead skim its oily top, or decant its watery bottom, with a reading of what it pumped:

    post /containers '{"name": "Tank 1", "kind": "tank", "crew_id": 1, "capacity_liters": 20000}'
    post /containers/3/collections '{"ticket": "T-1", "liters": 10000, "oil_percent": {"low": 8, "high": 10}}'
    post /containers/3/skims '{"ticket": "T-2", "to_id": 2, "liters": 1000, "oil_percent": {"low": 85, "high": 90}}'

Of the tank's 800 to 1,000 liters of oil, that puts 800 to 900 in the truck and leaves 0 to 100. A plain transfer would have carried 80 to 100.

## Routes
An account's role is `coordinator`, `crew` or `site`. A coordinator can do whatever a crew can, but can't confirm a load from their own account. They do issue the sites' tokens, so they have to be trusted with those. A `?` marks an optional field.

| Route | Who | Input |
|-|-|-|
| `GET /public/totals`, `/public/missing-loads` | anyone | |
| `POST /containers/:id/collections` | crew | `ticket`, `liters`, `oil_percent?` |
| `POST /containers/:id/transfers` | crew | `ticket`, `liters`, `to_id` |
| `POST /containers/:id/skims` (the top), `/decants` (the bottom) | crew | `ticket`, `liters`, `to_id`, `oil_percent` |
| `POST /containers/:id/drains` (water), `/losses` (a leak or a theft) | crew | `ticket`, `liters` |
| `POST /containers/:id/samples` | crew | `ticket`, `oil_percent` |
| `POST /containers/:id/dispatches` | crew | `ticket`, `site_id` |
| `GET /forecast` | crew | `hours?` to look ahead, or else 24 |
| `GET /truck-recommendations` | crew | |
| `GET /containers`, `/containers/:id` | crew | `crew_id?` |
| `POST /loads/:id/receipt` | site | `liters`, `replaces_id?` |
| `GET /loads`, `/loads/:id` | any account | `is_received?` |
| `GET /entries` (the journal) | any account | `container_id?`, `kind?` such as `disputed_sample` |
| `POST /entries/:id/void` | see NOTES.md | `reason` |
| `GET /crews`, `/sites` | any account | |
| `POST /crews` | coordinator | `name` |
| `POST /sites` | coordinator | `name`, `travel_hours` |
| `POST /containers` | coordinator | `name`, `kind` (`boat`, `tank` or `truck`), `capacity_liters`, `crew_id?` |
| `PATCH /containers/:id` | coordinator | `is_retired` |
| `POST /containers/:id/reassessments` (replaces the estimate) | coordinator | `ticket`, `oil_percent`, `is_new_oil?` |
| `POST /containers/:id/return` (frees a truck whose load is overdue) | coordinator | |
| `POST /loads/:id/extension` (gives a delayed load longer) | coordinator | `travel_hours` |
| `GET`, `POST /accounts` | coordinator | `name`, `role`, `crew_id?`, `site_id?` |
| `POST`, `DELETE /accounts/:id/token` | coordinator | |

A `ticket` is your own number for a record. If you get no reply, send the record again: a 409 whose `code` is `already_recorded` means that the first try was saved. `ticket_taken` means that the journal already has an entry under that ticket, which may be another crew's, may say something else or may have been voided, so look at it before you use another. A receipt has no ticket, so one that repeats a voided receipt's liters gets `receipt_voided`. If you do mean it, send the id of the load's last voided receipt as `replaces_id`.

Liquid that comes from another container is recorded once, by its sender. A collection gets 409 `ticket_taken` if an unvoided transfer, skim or decant into that container has its ticket. So does a transfer, skim or decant whose target has an unvoided collection under its ticket. That goes by the ticket alone, whatever its case, liters or sender.

A skim's or a decant's `oil_percent` is a reading of the liquid that was pumped, and gets 400 if its high is more than 10 points above its low. It only says where the oil went, so narrowing the total still takes a sample. The entry shows the reading, and the `amount` that was carried. If the reading is wholly above or below that amount, the entry's kind is `disputed_skim` or `disputed_decant`, in place of `skim` or `decant`. It still moves the liquid and the oil, and a coordinator can filter the journal by those kinds to find what to reassess.

A reassessment that would raise its container's high estimate gets 409 `raises_total`, and saves nothing, unless it has `"is_new_oil": true`. The service can't know whether the extra oil is counted elsewhere, so it takes the coordinator's word. If a skim was recorded as a plain transfer and its oil is declared as new, it counts twice until the tank is reassessed too.

Observers see every reassessment's effect in `reassessed_oil_liters`, in `/public/totals`. Its `low_raised`, `low_lowered`, `high_raised` and `high_lowered` each add up how far reassessments moved that end of an estimate in that direction. All four are always there and never negative. Rises and falls don't cancel, and voided reassessments don't count.

An extension's `travel_hours`, from 1 to 720, is the time allowed for that load's whole trip, so its `due_at` becomes its `dispatched_at` plus those hours. The reply is the load. Asking for the hours that it already has changes nothing, so the request can be sent again. Fewer get 409 `not_later`, and a load that has a receipt gets 409 `received`. Enter a delay before the load is due: once observers see it as missing, hours that would put it back on the road get 409 `overdue`, and only its site's receipt clears it.

A list that has more pages has a `next`, which you pass as `after`. A reply leaves out any field that has no value.

## Limits
- After a skim or a decant, the two containers' estimates add up to the old total. So each can be narrower than what's really known, by up to the reading's width. An honest sample of one may then be disputed, or move the total too far by that much. In the example the tank could really have 150 liters of oil left, and its estimate stops at 100. That error adds up over repeated skims.
- A reading is taken on trust. Mixed liquid that's recorded as a decant at 0% can leave with none of its oil shown, and that oil counts as in the tank until a coordinator reassesses it.
- Only the low estimate is protected from a crew. Oil with a low estimate of 0 can be sampled or drained away, with nothing shown as lost.
- A slip that a coordinator recorded belongs to no crew, so any crew's identical slip is taken for a repeat.
- A slip that its two ends record under two different tickets still counts twice.
- Whose liters leave a shared container is a guess. A crew gets its own back first, and the rest leave by the order in which their crews were added, latest first. A liter that several crews have stored goes by the earliest of them. So if a crew parks liquid with others', that order can decide whether what it gets back counts toward its pace, and so its place in the queue for trucks.
- One large slip reads as a surge. At first all of its liters are taken to have come in an hour, however long they took to collect.
- A fast crew can get a truck while its storage is still empty.
- Observers aren't told of extensions or voided collections, and nothing in the journal says who extended a load.
- Voiding a receipt leaves its truck free, though its load is waited for again.
- A dispatch to the wrong site can't be mended once it's due.

## What's proved, and what's tested
**Proved, for every input.** The proofs cover what the service works out. That each route starts from the right rows and the numbers that it was sent, and then saves or shows the answer, is only tested.

Liquid and oil
- An oil estimate is between zero and the liquid that it's in, and its low is never above its high.
- In a transfer, a skim or a decant, one container gains exactly the liters and the oil that the other loses.
- Apart from voids, only a loss, a dispatch or a reassessment lowers the total of the containers' low estimates.
- Apart from voids, only a collection, or a reassessment that's marked as new oil, raises the total of their highs. That the mark comes from a coordinator's `is_new_oil` is only tested.
- An amount is refused as too much just when the liquid isn't there or doesn't fit, or when a drain would take more than could be water.
- A drain keeps the low estimate, and lowers the high only as far as the liters that are left.
- A sample that overlaps the estimate leaves exactly the overlap. One that doesn't changes neither estimate. Marking it as disputed is only tested.

Skims and decants
- Each carries just the oil that NOTES.md's rule gives for its reading. That `/skims` takes the top and `/decants` the bottom, and that both refuse a reading that's too wide, is only tested.
- At each end of the estimate, a skim carries no less than a plain transfer would, and a decant no more.
- Each is marked as disputed just when its reading is wholly above or below what it carries.

Loads
- A receipt makes no oil and drops none. A short load's oil is divided in proportion to its liters, and what's rounded off counts as missing.
- An extension changes only its load's due time, which becomes the dispatch plus the hours asked for. That's never earlier than it was, or more than 720 hours after the dispatch. That other loads are left alone is only tested.
- Hours from 1 to 720 are refused just when the load has a receipt, would be due earlier or would stop being overdue.

Forecasts and trucks
- A crew's pace is the highest that any of its inflows gives: the liters from that one on, over the time since it, or an hour if that's longer. An older inflow never lowers the pace that the later ones give.
- The time until a crew is full is its room divided by its pace, to the second. Finding its room and its inflows, counting each liter once in those, the `liters_per_hour` that's shown, and which crews are listed as running out, are only tested.
- No crew goes without a truck while one that's forecast to fill later gets one. Crews that tie keep their order, and no truck is given out twice.
- Of the trucks that are left, each crew gets the one with the least room that takes all it has, or else the one with the most. Finding the available trucks and their room is only tested.

No proof says that a reply comes in time. The forecast and the recommendations are tested on the built server, after days of 30,000 to 60,000 entries by crews who share trucks and tanks.

**Checked by the database on each write,** whichever route or program sends it:
- A container's estimate is within its contents, its contents fit, and a ticket is used once on it. For that, a transfer's ticket is its source's.
- No new entry leaves a container with both an unvoided collection and an unvoided transfer, skim or decant into it under one ticket.
- A container's liters and oil are what its entries add up to. A trigger keeps that sum in the table `journal_total`, so a write that forges both gets past this.
- An entry has the containers and the sort of amount that its kind calls for. A new disputed sample changes neither estimate.
- A load has one dispatch, for the same truck, liters and oil. It has arrived just as its one unvoided receipt says, and that adds no oil.
- A receipt is saved or voided only in the name of someone at the load's site.
- A load is canceled just if its dispatch is voided, and never if it has a receipt, or is overdue when the void commits.
- A load keeps its truck, site, liters, oil and time of dispatch. Its due time only moves later, to at most 720 hours after the dispatch, and not while it has a receipt or is canceled. If that time has passed by the commit, it can't be moved to one that's still to come.
- No entry or load is deleted. An entry is changed only by being voided, once.

**Worked out for each reply from `/public/totals`:** `unaccounted_liters` and `unaccounted_oil_liters` compare the journal's entries with the containers and the loads, and should be 0. The second takes what reassessments changed from the four figures that observers see. Oil that's counted twice makes it negative, unless a reassessment added that oil.

**Only tested:** that a route saves what it was sent, the public totals, the list of missing loads, telling a repeat from a different record, which entries can be voided, who may do what, that an ended token changes nothing, and retries, crashes and races. So is what's kept from observers and from other sites. The tests include:
- A plain model with two crews, two trucks and two sites. After each drawn step, including skims, decants, voids, reassessments, repeats, extensions and truck returns, it checks the containers, the totals, the missing loads and the recommendations. Every entry is then sent again, and none may count twice or come back from a void.
- In those runs, a check of the public totals alone, with what's lost and missing. The low falls only by a void or a reassessment, and the high rises only by a collection, a void or oil that's declared as new. No figure changes by a skim or a decant, or by voiding one. The missing liters fall only when a site records or voids a receipt.
- Drawn journeys of one crew's liquid, where no liter may count twice toward a pace, and drawn fillings of a truck by three crews, where each gets its own liters back first.
- Each kind of crew's record, sent twice under one ticket by each pair of senders, and by two crews at once.
- A slip that both ends record, for each kind of move in either order, and at once.
- Disputed samples, reassessments, loads and twice-counted slips that an earlier release saved.
- Each route that writes, over a slow database, with its token revoked or replaced at each point. No row may change after that's answered. On real servers, a token is also revoked while its holder renews it in a loop, or floods them with writes.
- Extensions and voids of dispatches over a slow database, whose loads fall due while they're being saved.
- Pairs of runs that differ only in a load's truck and site, or in who confirmed it, where outsiders have to get the same replies.
- Two real servers racing on one database, where no two writes may deadlock.
