# How Much Oil Came Back

A team that cleans up an oil spill collects a mixture that's mostly water, and passes it through boats, settling tanks and trucks to a disposal site. This HTTP service follows that liquid, so the team can say how much oil it has recovered without counting any twice. Nobody knows just how much of the mixture is oil, so the answer is a range, from a low estimate to a high one.

Crews record what they collect, move and measure, and disposal sites confirm what arrives. The service predicts which crews will run out of storage, and recommends trucks for them. Anyone can see the recovered total, and the loads that never arrived. NOTES.md has the rules that must always hold, and the finer ones that this page leaves out.

## Running it
You need Postgres 14 or later. Create a database, and export its address as DATABASE_URL, in the form `postgres://user:password@localhost/oil`. The server creates its own tables there. **The example below needs an empty database,** because it counts on the ids that the first rows get. It also uses openssl, and curl 7.82 or later.

Build the server, start it, and wait until it answers:

    stet build
    export ADMIN_TOKEN=$(openssl rand -hex 16)
    tmp/main &
    curl -s --retry 30 --retry-delay 1 --retry-connrefused 127.0.0.1:8080/healthz

ADMIN_TOKEN signs in as the first coordinator. No route can revoke or replace it, so to end it, change the setting and restart. The server listens on HOST and PORT, which are 127.0.0.1 and 8080 unless you set them. Behind a proxy, set STET_BEHIND_PROXY to `https` or `http`, or all observers share one rate limit.

### Following one load
First add a crew, a disposal site, a boat, a truck and the site's clerk:

    post() { curl -s "127.0.0.1:8080$1" --json "$2" -H "Authorization: Bearer ${3:-$ADMIN_TOKEN}"; }
    post /crews '{"name": "Bodo Creek"}'
    post /sites '{"name": "Onne", "travel_hours": 6}'
    post /containers '{"name": "Boat 1", "kind": "boat", "crew_id": 1, "capacity_liters": 5000}'
    post /containers '{"name": "Truck 1", "kind": "truck", "capacity_liters": 9000}'
    post /accounts '{"name": "Gate clerk", "role": "site", "site_id": 1}'
    clerk=$(post /accounts/2/token '' | cut -d '"' -f 4)

The crew collects 4,000 liters, samples them, drains off water and sends the rest away by truck. The site gets only 900 of those 1,000 liters:

    post /containers/1/collections '{"ticket": "B-1", "liters": 4000}'
    post /containers/1/samples '{"ticket": "B-2", "oil_percent": {"low": 5, "high": 8}}'
    post /containers/1/drains '{"ticket": "B-3", "liters": 3000}'
    post /containers/1/transfers '{"ticket": "B-4", "to_id": 2, "liters": 1000}'
    post /containers/2/dispatches '{"ticket": "B-5", "site_id": 1}'
    post /loads/1/receipt '{"liters": 900}' "$clerk"
    curl -s 127.0.0.1:8080/public/totals

That reports 180 to 288 liters of oil as recovered, and 100 liters of liquid as missing, with 20 to 32 liters of oil in it.

That crew drained the water first, and then transferred what was left. Once a tank has settled, a crew can instead skim its oily top, or decant its watery bottom, with a reading of what it pumped:

    post /containers '{"name": "Tank 1", "kind": "tank", "crew_id": 1, "capacity_liters": 20000}'
    post /containers/3/collections '{"ticket": "T-1", "liters": 10000, "oil_percent": {"low": 8, "high": 10}}'
    post /containers/3/skims '{"ticket": "T-2", "to_id": 2, "liters": 1000, "oil_percent": {"low": 85, "high": 90}}'

Of the tank's 800 to 1,000 liters of oil, that puts 800 to 900 in the truck and leaves 0 to 100. A plain transfer would have carried 80 to 100.

## Routes
An account's role is `coordinator`, `crew` or `site`, and it signs in with a bearer token. A coordinator can do whatever a crew can, but can't confirm a load from their own account.

A GET takes its input in the query string, and the others take JSON. A `?` below marks an optional field. A list that has more pages has a `next`, which you pass as `after`. A reply leaves out any field that has no value.

### Setting up the team
| Route | Who | Input |
|-|-|-|
| `POST /crews` | coordinator | `name` |
| `POST /sites` | coordinator | `name`, `travel_hours` |
| `GET /crews`, `/sites` | any account | |
| `POST /containers` | coordinator | `name`, `kind` (`boat`, `tank` or `truck`), `capacity_liters`, `crew_id?` |
| `PATCH /containers/:id` | coordinator | `is_retired` |
| `GET`, `POST /accounts` | coordinator | `name`, `role`, `crew_id?`, `site_id?` |
| `POST`, `DELETE /accounts/:id/token` | coordinator | |

Coordinators issue the sites' tokens, so they have to be trusted with those. One of them could confirm a load in a clerk's name.

### Recording what happens to the liquid
| Route | Who | Input |
|-|-|-|
| `POST /containers/:id/collections` | crew | `ticket`, `liters`, `oil_percent?` |
| `POST /containers/:id/transfers` | crew | `ticket`, `liters`, `to_id` |
| `POST /containers/:id/skims` (the top), `/decants` (the bottom) | crew | `ticket`, `liters`, `to_id`, `oil_percent` |
| `POST /containers/:id/drains` (water), `/losses` (a leak or a theft) | crew | `ticket`, `liters` |
| `POST /containers/:id/samples` | crew | `ticket`, `oil_percent` |
| `GET /containers`, `/containers/:id` | crew | `crew_id?` |
| `GET /entries` (the journal) | any account | `container_id?`, `kind?` such as `disputed_sample` |

Each record becomes an entry in the journal. An `oil_percent` has a `low` and a `high`, as in the example.

A skim's or a decant's `oil_percent` is a reading of the liquid that was pumped, and gets 400 if its high is more than 10 points above its low. It only says where the oil went, so narrowing the total still takes a sample. The entry shows the reading, and the `amount` that was carried. If the reading is wholly above or below that amount, the entry's kind is `disputed_skim` or `disputed_decant`, in place of `skim` or `decant`. It still moves the liquid and the oil, and a coordinator can filter the journal by those kinds to find what to reassess.

### Making sure that a record counts once
A `ticket` is your own number for a record, such as that of its paper slip. If you get no reply, send the record again. A 409 whose `code` is `already_recorded` means that the first try was saved. `ticket_taken` means that the journal already has an entry under that ticket, which is another crew's, says something else or has been voided. Look at that entry before you use another ticket.

Liquid that comes from another container is recorded once, by its sender. A collection gets 409 `ticket_taken` if an unvoided transfer, skim or decant into that container has its ticket. So does a transfer, skim or decant whose target has an unvoided collection under its ticket. That goes by the ticket alone, whatever its case, liters or sender.

A receipt has no ticket, so one that repeats a voided receipt's liters gets `receipt_voided`. If you do mean it, send the id of the load's last voided receipt as `replaces_id`.

### Sending a load to a disposal site
| Route | Who | Input |
|-|-|-|
| `POST /containers/:id/dispatches` | crew | `ticket`, `site_id` |
| `POST /loads/:id/receipt` | site | `liters`, `replaces_id?` |
| `GET /loads`, `/loads/:id` | any account | `is_received?` |
| `POST /loads/:id/extension` (gives a delayed load longer) | coordinator | `travel_hours` |
| `POST /containers/:id/return` (frees a truck whose load is overdue) | coordinator | |

A dispatch sends all that a truck holds, as one load. That's due after its site's `travel_hours`, which are at most 720, unless a coordinator extends it.

An extension's `travel_hours`, from 1 to 720, is the time allowed for that load's whole trip, so its `due_at` becomes its `dispatched_at` plus those hours. The reply is the load. Asking for the hours that it already has changes nothing, so the request can be sent again. Fewer get 409 `not_later`, and a load that has a receipt gets 409 `received`. Enter a delay before the load is due: once observers see it as missing, hours that would put it back on the road get 409 `overdue`, and only its site's receipt clears it.

### Correcting a mistake
| Route | Who | Input |
|-|-|-|
| `POST /entries/:id/void` | depends on the entry | `reason` |
| `POST /containers/:id/reassessments` (replaces the estimate) | coordinator | `ticket`, `oil_percent`, `is_new_oil?` |

Voiding undoes an entry, which stays in the journal. Later entries on its containers have to be voided first. A crew's member voids their own entries, apart from dispatches. A coordinator voids any but a receipt, which only its site can void.

A reassessment that would raise its container's high estimate gets 409 `raises_total`, and saves nothing, unless it has `"is_new_oil": true`. The service can't know whether the extra oil is counted elsewhere, so it takes the coordinator's word. If a skim was recorded as a plain transfer and its oil is declared as new, it counts twice until the tank is reassessed too.

### Deciding where trucks should go
| Route | Who | Input |
|-|-|-|
| `GET /forecast` | crew | `hours?` to look ahead, or else 24 |
| `GET /truck-recommendations` | crew | |

The forecast says when each crew's storage will be full at its present pace, if nothing more is drained or hauled away. A crew's inflows are the entries that brought it liters from outside in the last 24 hours. For each, take the liters that came in from that entry on, over the time since it, or an hour if that's longer. The pace is the highest of these.

Crews queue for trucks by how soon they'll be full, and each in turn gets one. Of the trucks that are left, that's the one with the least room that takes all it has stored, or else the one with the most. A recommendation reserves nothing.

### Watching as an observer
| Route | Who | Input |
|-|-|-|
| `GET /public/totals`, `/public/missing-loads` | anyone | |

Observers don't sign in. The totals give the recovered oil, and say where all of the liquid is now.

Observers see every reassessment's effect in `reassessed_oil_liters`, in `/public/totals`. Its `low_raised`, `low_lowered`, `high_raised` and `high_lowered` each add up how far reassessments moved that end of an estimate in that direction. All four are always there and never negative. Rises and falls don't cancel, and voided reassessments don't count.

## Limits
- After a skim or a decant, the two containers' estimates add up to the old total. So each can be narrower than what's really known, by up to the reading's width. An honest sample of one may then be disputed, or move the total too far by that much. In the example the tank could really have 150 liters of oil left, and its estimate stops at 100. That error adds up over repeated skims.
- A reading is taken on trust. Mixed liquid that's recorded as a decant at 0% can leave with none of its oil shown, and that oil counts as in the tank until a coordinator reassesses it.
- Only the low estimate is protected from a crew. Oil with a low estimate of 0 can be sampled or drained away, with nothing shown as lost.
- A slip that a coordinator recorded belongs to no crew, so any crew's identical slip is taken for a repeat.
- A slip that its two ends record under two different tickets still counts twice.
- Whose liters leave a shared container is a guess. A crew gets its own back first, and the rest leave by the order in which their crews were added, latest first. A liter that several crews have stored goes by the earliest of them. So if a crew parks liquid with others', that order can decide whether what it gets back counts toward its pace, and so its place in the queue for trucks.
- One large slip reads as a surge. At first all of its liters are taken to have come in an hour, however long they took to collect.
- A fast crew can get a truck while its storage is still empty.
- Observers aren't told of extensions or voided collections, and nothing in the journal says who extended a load.
- Voiding a receipt leaves its truck free, though its load is waited for again.
- A dispatch to the wrong site can't be mended once it's due.
- The forecast takes about 0.04 s at 10,000 entries a day, and up to 16 s at 1,000,000.
- Many forecasts at once can hold up other requests, since each keeps a connection to the database while it runs. Twenty at once on a day of 30,000 entries kept another request waiting for about 2 s. Truck recommendations do the same work.
- The totals are summed on each request. At 2,000,000 entries, a burst of 120 requests takes 15 s, and delays a write by 0.8 s.

## What's proved, and what's tested
`stet prove` checks the proofs, and `stet test --scripts` runs the tests.

### Proved for every input
The proofs cover what the service works out. That each route starts from the right rows and the numbers that it was sent, and then saves or shows the answer, is only tested.

Liquid and oil
- An oil estimate is between zero and the liquid that it's in, and its low is never above its high.
- In a transfer, a skim or a decant, one container gains exactly the liters and the oil that the other loses.
- Apart from voids, only a loss, a dispatch or a reassessment lowers the total of the containers' low estimates.
- Apart from voids, only a collection, or a reassessment that's marked as new oil, raises the total of their highs. That the mark comes from a coordinator's `is_new_oil` is only tested.
- An amount is refused as too much just when the liquid isn't there or doesn't fit, or when a drain would take more than could be water.
- A drain keeps the low estimate, and lowers the high only as far as the liters that are left.
- A sample that overlaps the estimate leaves exactly the overlap. One that doesn't changes neither estimate. Marking it as disputed is only tested.

Skims and decants
- Each carries just the oil that NOTES.md's rule gives for its reading. That `/skims` takes the top and `/decants` the bottom, and that both refuse a reading that's too wide, is only tested.
- At each end of the estimate, a skim carries no less than a plain transfer would, and a decant no more.
- Each is marked as disputed just when its reading is wholly above or below what it carries.

Loads
- A receipt makes no oil and drops none. A short load's oil is divided in proportion to its liters, and what's rounded off counts as missing.
- An extension changes only its load's due time, which becomes the dispatch plus the hours asked for. That's never earlier than it was, or more than 720 hours after the dispatch. That other loads are left alone is only tested.
- Hours from 1 to 720 are refused just when the load has a receipt, would be due earlier or would stop being overdue.

Forecasts and trucks
- A crew's pace is the highest that any of its inflows gives, as described above. An older inflow never lowers the pace that the later ones give.
- The time until a crew is full is its room divided by its pace, to the second. Finding its room and its inflows, counting each liter once in those, the `liters_per_hour` that's shown, and which crews are listed as running out, are only tested.
- No crew goes without a truck while one that's forecast to fill later gets one. Crews that tie keep their order, and no truck is given out twice.
- Each crew gets the truck that the rule above picks for it. Finding the available trucks and their room is only tested.

### Checked as the server runs
The database checks these rules on each write, whichever route or program sends it. src/database.stet has the full list.
- A container's estimate is within its contents, its contents fit, and a ticket is used once on it. For that, a transfer's ticket is its source's.
- No new entry leaves a container with both an unvoided collection and an unvoided transfer, skim or decant into it under one ticket.
- A container's liters and oil are what its entries add up to. A trigger keeps that sum in the table `journal_total`, so a write that forges both gets past this.
- An entry has the containers and the sort of amount that its kind calls for. A new disputed sample changes neither estimate.
- A load has one dispatch, for the same truck, liters and oil. It has arrived just as its one unvoided receipt says, and that adds no oil.
- A receipt is saved or voided only in the name of someone at the load's site.
- A load is canceled just if its dispatch is voided, and never if it has a receipt, or is overdue when the void commits.
- A load keeps its truck, site, liters, oil and time of dispatch. Its due time only moves later, to at most 720 hours after the dispatch, and not while it has a receipt or is canceled. If that time has passed by the commit, it can't be moved to one that's still to come.
- No entry or load is deleted. An entry is changed only by being voided, once.

In each reply from `/public/totals`, `unaccounted_liters` and `unaccounted_oil_liters` compare the journal's entries with the containers and the loads, and should be 0. The second takes what reassessments changed from the four figures that observers see. Oil that's counted twice makes it negative, unless a reassessment added that oil.

### Only tested
Tests cover the public totals, the list of missing loads, telling a repeat from a different record, and which entries can be voided. They also cover who may do or see what, that an ended token changes nothing, and what happens in retries, crashes and races. None of that is proved.

Most tests are in src/, and run the server and a real database on a simulated network and clock.
- Random runs of work by two crews are sent both to the server and to a simple model that was written apart from it. After each step, the two have to agree on the containers, the totals, the missing loads and the recommendations. Every entry is then sent again, and none may count twice or come back from a void.
- The model could share a mistake with the server, so those runs also check the public totals by themselves. With lost and missing oil counted in, the low estimate may fall only by a void or a reassessment. The high may rise only by a collection, a void or oil that's declared as new. A skim or a decant, or voiding one, may change no figure. The missing liters may fall only when a site records or voids a receipt.
- Liquid is passed around at random, and no liter may count twice toward a crew's pace. When three crews fill one truck, each has to get its own liters back first.
- Each kind of record is sent twice under one ticket, by the same crew, by another and by a coordinator. Both ends of a transfer, a skim or a decant record the same slip, in either order. Two crews also send a slip at the same moment. Each has to count once.
- Each route that writes is called while its token is being revoked or replaced. No row may change after that has been answered.
- Loads fall due while their extension or their dispatch's void is being saved, and have to stay on the observers' list.
- Two runs differ only in a load's truck and site, or in who confirmed it. People who shouldn't know that have to get the same replies in both.
- The server is started on rows that earlier releases saved, which have to keep their effect.

The scripts in test/ run the built server, and need Python 3 and psql.
- The largest names and amounts that are allowed have to get exact answers.
- Two servers race on one database, and no two writes may deadlock.
- A token is revoked while its holder renews it in a loop or floods a server with writes, and it has to stay revoked.
- A dispatch's void is held up by a lock until its load is overdue, and has to be refused.
- The forecast and the recommendations have to answer after days of 30,000 to 60,000 entries, by crews who share trucks and tanks. No proof says that a reply comes in time.
