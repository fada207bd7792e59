# Flyer Walks
A leaflet delivery board, as an HTTP service with a JSON API. The owner enters the streets, and each
walker gets a loop of street sides that fits their bag and time. Their reports update the coverage,
the pay and the flyers, and whatever they leave goes to the next walker. When one mailing is done, she
starts the next on the same map.

## Running it
    stet build
    OWNER_NAME=olga OWNER_PASSWORD='a long password' tmp/main

That makes the owner's account the first time, and later starts leave her password as it is.
`HOST` (127.0.0.1), `PORT` (8080) and `DATA` (data/) say where it listens and where it saves. In
another shell:

```sh
call() { curl -s -X "$2" "127.0.0.1:8080$3" -H "Authorization: Bearer $1" ${4:+--json} ${4:+"$4"}; echo; }
enter() { curl -s "127.0.0.1:8080$1" --json "$2" | sed 's/.*"token":"\([^"]*\)".*/\1/'; }
owner=$(enter /login '{"name":"olga","password":"a long password"}')
ann=$(enter /join '{"name":"ann","password":"another long one"}')

call $owner PUT /corners/bakery '{"name":"The bakery"}'
call $owner PUT /corners/church '{"name":"The church"}'
call $owner PUT /blocks/mill-1 '{"street":"Mill Lane","from":"bakery","to":"church","metres":120,"left":6,"right":4}'
call $owner PUT /terms '{"cents_per_flyer":10}'
call $owner POST /stock '{"flyers":500}'
call $owner POST /walkers '{"name":"ann"}'

route=$(call $ann POST /routes '{"corner":"bakery","minutes":30,"bag":100}' | cut -d'"' -f4)
call $ann GET /routes/$route
call $ann POST /routes/$route/reports '{"block":"mill-1","side":"left","locked":[3]}'
call $ann POST /routes/$route/end
call $owner GET /board
call $owner POST /mailings '{"name":"Easter"}'
```

### If the owner's account is stolen, or her password is lost
1. Stop the server.
2. Start it on the same data, with a new `OWNER_PASSWORD` and an `OWNER_NAME` that nobody has had,
   whether as an owner or by joining. That adds a new owner, and shuts out every earlier one for good.
   Their tokens get 401, and their logins 403 `shut_out`. The board and the walkers' sessions carry on.
3. Log in by the new name, and check that `GET /board` works. If it doesn't, the name was taken or
   the password was refused. Such a start adds nobody and shuts out nobody, so try another.
4. Look over the walkers, terms, stock and payments, since what a thief did stays done. Dismiss anyone
   whom they hired, and set a new password for any walker whose password they may have set.

Data that an earlier version left with several owners keeps them all, until a start adds another.

## Endpoints
| Request | Who | What it does |
|-|-|-|
| `POST /join`, `/login` `{name, password}`; `POST /logout` | anyone | Starts or ends a session |
| `POST /password` `{old_password, new_password}` | signed in | Changes the caller's password, ends their sessions, and answers as `/login` does |
| `PUT /corners/:id` `{name}`; `DELETE` | owner | Enters, corrects or removes a corner |
| `PUT /blocks/:id` `{street, from, to, metres, left, right}`; `DELETE` | owner | The same for a block, with each side's number of mailboxes |
| `GET /corners`, `/blocks`, `/blocks/:id` | team | The map, and its coverage in the current mailing. `/blocks?has=` takes `waiting`, `locked` or `delivered` |
| `POST /blocks/:id/retry` | owner | Puts its locked gates back on the board |
| `PUT /terms` `{cents_per_flyer, seconds_per_km, seconds_per_mailbox}` | owner | Sets the pay and the pace. A pace figure that's left out stays as it was, and starts as 800 or 20. The team can `GET` it |
| `POST /stock` `{flyers}` | owner | Adds printed flyers. A negative number corrects the count |
| `GET /board` | owner | The current `mailing`'s mailboxes and sides, and the flyers and pay of all mailings |
| `POST /mailings` `{name, blocks, new_flyer}` | owner | Closes the current mailing for good, and starts the next |
| `GET /mailings`, `/mailings/:number` | owner | Each mailing's mailboxes and earnings, newest first |
| `POST /walkers` `{name}`; `GET /walkers`; `POST /walkers/:id/dismiss` | owner | Hires someone who has joined, lists walkers, or dismisses one |
| `POST /walkers/:id/password` `{password}` | owner | Sets a walker's password, and ends their sessions. She can then sign in as them, until they change it |
| `GET /me`, `/walkers/:id` | own | A walker's flyers and pay |
| `POST /walkers/:id/losses` `{flyers}` | own | Reports flyers lost |
| `POST /walkers/:id/finds` `{flyers}` | own | Puts lost flyers back in the walker's bag |
| `POST /walkers/:id/returns` `{flyers}`, `/walkers/:id/payments` `{cents}` | owner | Records flyers handed back, or money paid |
| `POST /routes` `{corner, minutes, bag}` | hired walker | Plans a loop, holds its sides and issues its flyers |
| `GET /routes`, `/routes/:id` | own | `/routes?status=` takes `open`, `finished`, `ended` or `expired`, and `?mailing=` takes a number |
| `POST /routes/:id/reports` `{block, side, locked, missed}` | own | Reports a side. Mailboxes that neither list has were delivered |
| `POST /routes/:id/end` | own | Stops early, and frees the sides that weren't reported |

The *team* is the owner and her hired walkers, and *own* is the walker concerned or the owner.

A block's `left` and `right` are as seen from its `from` corner, and each side's mailboxes are
numbered from 1 at that corner. So its two corners have to differ, or it gets 400 `same_corner`.
Enter a ring as two blocks, with a second corner partway around.

A route's `steps` are in walking order. One that delivers has its `side`, which hand that's on
(`on_your`) and its `mailboxes`, and the others are empty walking. `GET /routes` and the reply to a
report have a route's totals and status, but not its steps.

A route that has ended or expired can still be reported, at its own rate, unless the side has moved
on (409 `rerouted`). Its walker has until 48 hours after its `expires_at` (409 `too_late`), and the
owner has no deadline. The report counts toward the route's own `mailing`, even a closed one.

Once a later route of the same mailing has been given a side, even part of it, only the owner can
report that side on an earlier route. Its walker gets 409 `rerouted`, whoever had the later route and
whatever became of it. Routes that were saved before this rule count too. The limit is that the board
can't know who really walked the side: it takes the word of whoever had it last. If the earlier walker
did the work, the owner has to report it for them, while no open route holds the side, and before
anyone else reports those mailboxes.

A report that delivers more flyers than the walker carries gets 409 `not_carried`. But if the owner
sends it, on any route, the walker is issued just the shortfall from the stock on hand. It's still
refused if the stock can't cover that, and a refused report issues nothing.

A board begins as mailing 1, "First mailing". Starting the next needs just a `name`, and no open
route (409 `route_open`). `blocks` limits it to 1 to 5,000 ids on the map (400 `no_such_block`). The
other blocks show `in_mailing` false and nothing waiting, and routes only walk along them.
`new_flyer: true` needs every bag to be empty (409 `still_carried`). It moves the stock on hand to
`flyers.scrapped`, and no earlier route can be reported after that (409 `old_flyer`), so get late
reports in before you take the flyers back.

A find moves flyers from a walker's `lost` back to their `carried`, up to as many as they've lost
(409 `not_lost`). Those that were lost before a new flyer can't be found (409 `old_flyer`), or the
old print would go out again. So report finds, and take those flyers back, before you start one.

A list is `{items, next}`, and takes `?limit=` and `?from=NEXT`. A refusal is `{error, message}`. A
write that's repeated within 24 hours with the same `Idempotency-Key` header is done only once.

## What's proved, checked and tested
The proofs trust Stet's store and its sign-in. A rule for every endpoint covers each change, including
a route's expiry, but says nothing of what was saved before the rule was added.

**Proved, for every endpoint:**
- No side is held by two routes. A route holds a side while it's open and has yet to report it.
- Each walker's flyers issued equal those delivered, returned, lost and carried, and every flyer
  that the bakery received is on hand, scrapped, delivered, lost or carried.
- The flyers counted as delivered equal those in the reports, and the mailboxes marked as delivered
  in all mailings together. Such a mailbox stays that way in its mailing.
- A report lists just the mailboxes that its route was given on that side. Those that it calls
  delivered or locked were waiting in the route's mailing, and are marked so there. Nothing else
  marks a mailbox, or changes what's saved of a closed mailing.
- A report is saved only for an open route, or for a closed one whose side nobody holds in its
  mailing, and only while that mailing has the block with the corners that the route was planned
  with, the same way around.
- Only the owner reports a side on a route once a later route of its mailing has been given that
  side. "Later" goes by the routes' ids, which the store is trusted to make in order.
- Only the owner's report takes flyers from the stock. One that issues any leaves the bag empty, so
  it issues no more than the shortfall.
- Only the owner starts a mailing, and never while a route is open. It gets the next number, and
  its name and its list of blocks are fixed while it runs.
- A mailing with a new flyer starts with none on hand or in any bag, and no earlier route is ever
  reported again. Just the stock that was on hand is scrapped, and nothing else scraps a flyer.
- A walker never finds more flyers than they've lost. Found flyers go into their bag, and a find
  leaves their pay as it was.
- Once a new flyer starts, a walker's `lost` never falls below what it was then. The board only
  counts flyers, so if they've lost some of each print, it can't tell which ones turned up.
- From 48 hours after a route's `expires_at`, by the server's clock, only the owner adds a report to
  it or changes what it has earned. Only she reports for a dismissed walker.
- A route keeps its walker, mailing, walk and rate, a closed route stays closed, and a report stays
  as it was made. A route doesn't finish with a side unreported, or expire before its `expires_at`.
- A block isn't corrected or removed while an open route goes along it.
- No block is given the same corner at both ends, unless it had just those corners already.
- A walker has earned, for each flyer delivered on their routes, the rate that was on offer when the
  route was issued. Recorded payments never exceed that.
- Only the owner changes the corners and blocks, the team, the terms or the flyers received, retries
  a locked gate, or records a return or a payment. No walker changes another's flyers, pay or route,
  except that a route may expire.

**Proved, for today's endpoints:**
- Only a hired walker gets a route. They then carry just the flyers that it needs, or what they
  already had if that's more.
- The check for the team admits just the owner and hired walkers.
- A saved report has just the locked and missed mailboxes that its request named.
- A find moves the number that it's given from `lost` to `carried`, and leaves the walker's other
  flyers alone.
- The planner is barred from just the map's sides that are held or outside the mailing. So a side is
  free again once it's reported, or its route ends or expires.
- Starting a mailing leaves the map as it was, with every mailbox waiting. The new mailing has just
  the blocks that were listed, or all if none were. The closed one keeps a copy of each block on the
  map that may still get a late report.
- What a walker reads doesn't depend on another walker's route or account, even when the read is
  refused. Others' reports do show on the shared map. For `GET /routes`, it's proved only that nobody
  else's route is listed. Nothing is proved about how long a reply takes.

**Checked on every call, which saves nothing if the check fails:**
- A route is unbroken, returns to its start, and fits the bag and the time. It's proved that no route
  skips this check, that `POST /routes` gives it the corner, minutes and bag in the request and the
  owner's pace, and that a route's view has the steps that were checked. The bag counts as smaller if
  stock is short. That the planner's loops always pass the check is only tested.
- A new route follows real blocks, and has only mailboxes that are waiting and in the mailing, each
  of them once.
- No walker has two open routes. A block runs between real corners, and the map is within its quota.

**Only tested:**
- That the proved code is given what a request asked for, except for a new route or a report. That
  covers the amount of a payment, return, loss, find or change of stock, the rate and the pace, a
  block's details, and a mailing's `blocks` and `new_flyer`.
- That the pace changes only when the owner gives a new one.
- That each endpoint for the team checks its caller, and that the replies show what's stored.
- That valid requests are accepted, that a walker gets a route whenever a free mailbox is in reach,
  and that a route expires an hour after its time or ends when its walker is dismissed. Random runs of
  map changes, routes, reports, finds, mailings, waits and restarts are compared with a plain model,
  and each has to end with no mailbox left waiting.
- That a find changes no route or mailbox, and the order of its refusals. Which losses count as an
  old print, in data that had a new flyer before there were finds.
- That the totals shown for each mailing are right, and add up to the walkers'. The order of the
  refusals of `POST /mailings`, and that data from before there were mailings opens as mailing 1.
- That a late report is accepted whenever NOTES.md says so, and the order of its refusals. That
  the owner's report is accepted whenever the stock covers its shortfall.
- That a block which was saved with one corner at both ends is still routed and corrected.
- That a new password meets the rules of `/join`, that only the owner sets a walker's, and that she
  never sets an owner's. After a change, neither the old password nor an earlier token gets in, even
  by a login at the same moment or after a restart.
- That a start which adds an owner shuts out every earlier one, even if it crashes, and that no other
  start shuts out anyone. package.stet bars the calls that would let one back in.
- That empty walking is small. The planner is a heuristic, which is compared with an exhaustive
  search on maps of seven blocks. With room for every side of similar streets, its loops total
  within 1% of the shortest, and none is more than 25% longer. With less room it does worse, as the
  table shows. Those are results on the maps that were tried, and not bounds for every map.
- That the handlers, the pages of `GET /routes` and the replies to writes give away nothing of
  another walker's account or routes, beyond which sides are free and how the map is covered.
- Walkers who act at once, crashes, disk faults and retries.
- That other walkers' open routes don't make a request too large, with 150 of the longest open on
  the built server.
- The largest map, on the built server. The slowest route that we found took 0.8 s to plan, and closing
  a mailing that visited every block took 0.6 s. Other writes wait for those.

Each row is about 300 loops, with room for a quarter to three quarters of the work. The least and
the shortest are among loops that deliver as many flyers, and split at most one side.

| What runs out | Sides waiting | Empty walking | The least possible | Longer than the shortest | Flyers, of the most possible |
|-|-|-|-|-|-|
| The bag | All | 5% | 0% | 31% | 98%, and at worst 80% |
| The bag | About half | 24% | 12% | 16% | 97%, and at worst 80% |
| The bag | Terraces and long lanes | 18% | 5% | 75% | 97%, and at worst 75% |
| The time | All | 3% | 0% | 8% | 94%, and at worst 63% |
| The time | About half | 21% | 15% | 5% | 93%, and at worst 41% |
| The time | Terraces and long lanes | 19% | 10% | 9% | 95%, and at worst 49% |

A whole mailing has more empty walking than the table shows, since walkers also have to get to the
streets that are left. On grids, the owner measured 34 to 51% when every route began at one central
corner, and 23% when each began beside waiting work.
