# Flyer Walks
Flyer Walks is an HTTP service for a bakery that pays students to deliver flyers. The owner enters
the streets, and each walker asks for a route: a loop of street sides that fits their bag and their
time. Their reports update the coverage, the pay and the flyers, and whatever they leave goes to the
next walker. One round of flyers over the map is called a mailing.

## Running it
    stet build
    OWNER_NAME=olga OWNER_PASSWORD='a long password' tmp/main

The first start makes the owner's account, and later ones leave her password as it is. The server
listens on 127.0.0.1:8080 and saves in data/, unless you set `HOST`, `PORT` or `DATA`.

In another shell, this enters one block, hires Ann, and gets her a route:

```sh
call() { curl -s -X "$2" "127.0.0.1:8080$3" -H "Authorization: Bearer $1" ${4:+--json} ${4:+"$4"}; echo; }
enter() { curl -s "127.0.0.1:8080$1" --json "$2" | sed 's/.*"token":"\([^"]*\)".*/\1/'; }
owner=$(enter /login '{"name":"olga","password":"a long password"}')
ann=$(enter /join '{"name":"ann","password":"another long one"}')

call $owner PUT /corners/bakery '{"name":"The bakery"}'
call $owner PUT /corners/church '{"name":"The church"}'
call $owner PUT /blocks/mill-1 '{"street":"Mill Lane","from":"bakery","to":"church","metres":120,"left":6,"right":4}'
call $owner PUT /terms '{"cents_per_flyer":10}'
call $owner POST /stock '{"flyers":500}'
call $owner POST /walkers '{"name":"ann"}'

route=$(call $ann POST /routes '{"corner":"bakery","minutes":30,"bag":100}' | cut -d'"' -f4)
call $ann GET /routes/$route
```

The last reply is her route, shown here without its ids and dates:

```json
{"mailing":1,"status":"open","corner":"bakery","minutes":7,"metres":240,"empty_metres":0,
 "flyers":10,"delivered":0,"cents_per_flyer":10,"steps":[
  {"block":"mill-1","street":"Mill Lane","from":"bakery","to":"church","metres":120,
   "side":"left","on_your":"left","mailboxes":[1,2,3,4,5,6]},
  {"block":"mill-1","street":"Mill Lane","from":"church","to":"bakery","metres":120,
   "side":"right","on_your":"left","mailboxes":[4,3,2,1]}]}
```

Ann takes 10 flyers and follows the `steps` in order. She walks to the church with six mailboxes on
her left, crosses the street, and comes back past the other four. `on_your` is the hand that they're
on as she walks. `side` is the map's name for that side, as seen from the block's `from` corner,
where its mailboxes are numbered from 1. A step with no `side` is empty walking.

She reports each side by that name, and lists any mailboxes that were `locked` or `missed`. The rest
count as delivered. Here she finds one gate locked, and stops early:

```sh
call $ann POST /routes/$route/reports '{"block":"mill-1","side":"left","locked":[3]}'
call $ann POST /routes/$route/end
call $owner GET /board
```

The board now shows 5 mailboxes delivered, 1 locked and 4 waiting for the next walker. Ann still
carries 5 flyers, and is owed 50 cents.

## Endpoints
The *team* is the owner and her hired walkers, and *own* is the walker concerned or the owner.

| Request | Who | What it does |
|-|-|-|
| `GET /healthz` | anyone | Says that the server is up |
| `POST /join`, `/login` `{name, password}` | anyone | Starts a session, and returns its `token` |
| `POST /logout` | signed in | Ends that session |
| `POST /password` `{old_password, new_password}` | signed in | Changes the password, ends the caller's sessions, and starts a new one |
| `PUT /corners/:id` `{name}`; `DELETE` | owner | Enters, corrects or removes a corner |
| `PUT /blocks/:id` `{street, from, to, metres, left, right}`; `DELETE` | owner | Does the same for a block, given each side's number of mailboxes |
| `GET /corners`, `/blocks`, `/blocks/:id` | team | Shows the map and its coverage. `/blocks?has=` takes `waiting`, `locked` or `delivered` |
| `POST /blocks/:id/retry` | owner | Puts its locked gates back on the board |
| `PUT /terms` `{cents_per_flyer, seconds_per_km, seconds_per_mailbox}` | owner | Sets the pay and the pace. The team can `GET` them |
| `POST /stock` `{flyers}` | owner | Adds printed flyers. A negative number corrects the count |
| `GET /board` | owner | Adds up this mailing's coverage, and all mailings' flyers and pay |
| `POST /mailings` `{name, blocks, new_flyer}` | owner | Closes this mailing for good, and starts the next |
| `GET /mailings`, `/mailings/:number` | owner | Shows each mailing's mailboxes and earnings, newest first |
| `POST /walkers` `{name}`; `GET /walkers`; `POST /walkers/:id/dismiss` | owner | Hires someone who has joined, lists walkers, or dismisses one |
| `POST /walkers/:id/password` `{password}` | owner | Sets a walker's password, and ends their sessions. She can then sign in as them |
| `GET /me`, `/walkers/:id` | own | Shows a walker's flyers and pay |
| `POST /walkers/:id/losses`, `/walkers/:id/finds` `{flyers}` | own | Reports flyers lost, or puts lost ones back in the bag |
| `POST /walkers/:id/returns` `{flyers}`, `/walkers/:id/payments` `{cents}` | owner | Records flyers handed back, or money paid |
| `POST /routes` `{corner, minutes, bag}` | hired walker | Plans a route, holds its sides and issues its flyers |
| `GET /routes`, `/routes/:id` | own | Lists routes, or shows one's steps. The list takes `?mailing=`, and a `?status=` of `open`, `finished`, `ended` or `expired` |
| `POST /routes/:id/reports` `{block, side, locked, missed}` | own | Reports a side |
| `POST /routes/:id/end` | own | Stops early, and frees the sides that weren't reported |

A list is `{items, next}`, and takes `?limit=` and `?from=NEXT`. A refusal is `{error, message}`. A
write that's repeated within 24 hours with the same `Idempotency-Key` header is done only once.

## Late reports
A route expires an hour after its walker's time is up. One that has ended or expired can still be
reported. It pays its own rate, and counts toward its own mailing, even a closed one. But a late
report gets 409 in these cases:

- **`too_late`:** The walker sends it 48 hours or more after the route's `expires_at`, even if the
  route was ended sooner. The owner has no deadline.
- **`old_flyer`:** A later mailing has brought a new flyer.
- **`rerouted`:** Another route of its mailing holds the side, a mailbox that it would mark is no
  longer waiting, or the map no longer has the block with those corners, the same way around. A
  closed mailing goes by the map that it closed with, and its late reports since.
- **`rerouted`, for the walker alone:** A later route of its mailing has been given any of the side,
  whoever had that route and whatever became of it.

The limit of that last rule is that the board can't know who really walked the side, so it takes the
word of whoever had it last. If the earlier walker did the work, the owner has to report it for
them, while no open route holds the side, and before anyone else reports those mailboxes.

## The next mailing
The owner can start a mailing whenever no route is open, and every mailbox is then waiting again.
`blocks` limits it to a list of ids, and its routes only walk along the others.

`new_flyer: true` scraps the stock on hand, and needs every bag to be empty. Flyers that were lost
before it can no longer be found. So get the late reports and finds in first, and then take the
flyers back.

## If the owner's account is stolen, or her password is lost
1. Stop the server.
2. Start it on the same data, with a new `OWNER_PASSWORD` and an `OWNER_NAME` that nobody has had,
   whether as an owner or by joining. That adds a new owner, and shuts out every earlier one for
   good. Their tokens get 401, and their logins 403 `shut_out`. The board and the walkers' sessions
   carry on.
3. Log in by the new name, and check that `GET /board` works. If it doesn't, the name was taken or
   the password was refused. Such a start adds nobody and shuts out nobody, so try another.
4. Look over the walkers, terms, stock and payments, since what a thief did stays done. Dismiss
   anyone whom they hired, and set a new password for any walker whose password they may have set.

Data that an earlier version left with several owners keeps them all, until a start adds another.

## What's proved, and what's only tested
The proofs trust Stet's store and its sign-in. Most are of the rules in src/rules/. Those cover each
change by any endpoint, but say nothing of what was saved before the rule was added.

For every subject, it's only tested that valid requests are accepted, that refusals come in order,
and that replies show what's stored. Apart from routes and reports, it's also only tested that the
proved code is given what a request asked for. Random runs are compared with a plain model of the
board. Other tests cover walkers who act at once, crashes, disk faults, retries and older data.

### Routes and the map
- **Proved:** No side is held by two routes. The planner is kept from just the sides that are held
  or outside the mailing. A route keeps its walker, mailing, walk and rate, and doesn't finish or
  expire early, or reopen. No block is corrected or removed while an open route goes along it, or
  newly given one corner at both ends.
- **Checked on every call, which saves nothing if it fails:** A route is unbroken, returns to its
  start, and fits the bag and the time. It's proved that no route skips that check, which uses the
  walker's request and the owner's pace. A route also has only real blocks, and waiting mailboxes of
  its mailing, once each. No walker has two open routes, and the map has real corners and fits its
  quota.
- **Only tested:** The planner's routes pass those checks. A walker gets one whenever a free mailbox
  is in reach, and it expires on time, or ends if they're dismissed. The pace changes only when the
  owner gives a new one.

### Reports
- **Proved:** A report lists just the mailboxes that its route was given on that side, as its
  request described them, and never changes. Those that it marks were waiting in the route's
  mailing, and nothing else marks a mailbox. A delivered one stays delivered in its mailing.
- **Proved:** No report is saved in any of the cases under "Late reports". Which route is later goes
  by their ids, which the store is trusted to make in order. Only the owner reports for a dismissed
  walker.

### Flyers and pay
- **Proved:** Each walker's flyers issued equal those delivered, returned, lost and carried. Every
  flyer received is on hand, scrapped, delivered, lost or carried. The deliveries equal those in the
  reports, and the mailboxes marked as delivered.
- **Proved:** A new route issues just the flyers that the bag is short of. A report takes flyers
  from the stock only if the owner sends it, and again no more than the shortfall. A walker never
  finds more than they've lost, and a find goes into the bag and earns nothing.
- **Proved:** Each flyer delivered earns the rate that was on offer when its route was issued, and
  payments never exceed earnings.

### Mailings
- **Proved:** No mailing starts while a route is open. It starts with the same map, every mailbox
  waiting, and the blocks that were listed. The closed one keeps the blocks that its late reports
  need, and only those reports change it.
- **Proved:** A new flyer starts with none on hand or in any bag, and nothing else scraps a flyer. A
  walker's `lost` then never falls below what it was. The board only counts flyers, so it can't tell
  which print turned up if they lost some of each.
- **Only tested:** Each mailing's totals are right, and add up to the walkers'.

### Access and privacy
- **Proved:** Only the owner changes the map, the team, the terms or the flyers received, starts a
  mailing, retries a gate, or records a return or a payment. Only a hired walker gets a route. No
  walker changes another's account or route, except that a route may expire.
- **Proved:** What a walker reads doesn't depend on another's route or account, though everyone's
  reports show on the map. For `GET /routes`, it's proved only that nobody else's route is listed.
  Nothing is proved about how long a reply takes.
- **Only tested:** Each endpoint checks its caller. The handlers, the pages of `GET /routes` and the
  replies to writes give nothing more away. A changed password and its earlier tokens stop working.
  A start that adds an owner shuts out the earlier ones, even if it crashes, and no other start
  does.

### Speed and empty walking
These are only tested. On the largest map, the slowest route that we found took 0.8 s to plan, and
closing a mailing took 0.6 s. Other writes wait for those. With 150 of the longest routes open, a
walker still gets a route.

The planner is a heuristic, which is compared with an exhaustive search on maps of seven blocks.
With room for every side of similar streets, its loops total within 1% of the shortest, and none is
more than 25% longer. With less room it does worse, as the table shows. Those are results on the
maps that were tried, and not bounds for every map.

Each row is about 300 loops, with room for a quarter to three quarters of the work. The least and
the shortest are among loops that deliver as many flyers, and split at most one side.

| What runs out | Sides waiting | Empty walking | The least possible | Longer than the shortest | Flyers, of the most possible |
|-|-|-|-|-|-|
| The bag | All | 5% | 0% | 31% | 98%, and at worst 80% |
| The bag | About half | 24% | 12% | 16% | 97%, and at worst 80% |
| The bag | Terraces and long lanes | 18% | 5% | 75% | 97%, and at worst 75% |
| The time | All | 3% | 0% | 8% | 94%, and at worst 63% |
| The time | About half | 21% | 15% | 5% | 93%, and at worst 41% |
| The time | Terraces and long lanes | 19% | 10% | 9% | 95%, and at worst 49% |

A whole mailing has more empty walking than the table shows, since walkers also have to get to the
streets that are left. On grids, the owner measured 34 to 51% when every route began at one central
corner, and 23% when each began beside waiting work.
