# Flyer Walks
A leaflet delivery board, as an HTTP service with a JSON API. The owner enters the streets, and each
walker gets a loop of street sides that fits their bag and time. Their reports update the coverage,
the pay and the flyers, and whatever they leave goes to the next walker.

## Running it
    stet build
    OWNER_NAME=olga OWNER_PASSWORD='a long password' tmp/main

That makes the owner's account the first time. `HOST` (127.0.0.1), `PORT` (8080) and `DATA` (data/)
say where it listens and where it saves. In another shell:

```sh
call() { curl -s -X "$2" "127.0.0.1:8080$3" -H "Authorization: Bearer $1" ${4:+--json} ${4:+"$4"}; echo; }
enter() { curl -s "127.0.0.1:8080$1" --json "$2" | sed 's/.*"token":"\([^"]*\)".*/\1/'; }
owner=$(enter /login '{"name":"olga","password":"a long password"}')
ann=$(enter /join '{"name":"ann","password":"another long one"}')

call $owner PUT /corners/bakery '{"name":"The bakery"}'
call $owner PUT /corners/church '{"name":"The church"}'
call $owner PUT /blocks/mill-1 '{"street":"Mill Lane","from":"bakery","to":"church","metres":120,"left":6,"right":4}'
call $owner PUT /terms '{"cents_per_flyer":10}'
call $owner POST /stock '{"flyers":500}'
call $owner POST /walkers '{"name":"ann"}'

route=$(call $ann POST /routes '{"corner":"bakery","minutes":30,"bag":100}' | cut -d'"' -f4)
call $ann GET /routes/$route
call $ann POST /routes/$route/reports '{"block":"mill-1","side":"left","locked":[3]}'
call $ann POST /routes/$route/end
call $owner GET /board
```

## Endpoints
| Request | Who | What it does |
|-|-|-|
| `POST /join`, `/login` `{name, password}`; `POST /logout` | anyone | Starts or ends a session |
| `PUT /corners/:id` `{name}`; `DELETE` | owner | Enters, corrects or removes a corner |
| `PUT /blocks/:id` `{street, from, to, metres, left, right}`; `DELETE` | owner | The same for a block, with each side's number of mailboxes |
| `GET /corners`, `/blocks`, `/blocks/:id` | team | The map and its coverage. `/blocks?has=` takes `waiting`, `locked` or `delivered` |
| `POST /blocks/:id/retry` | owner | Puts its locked gates back on the board |
| `PUT /terms` `{cents_per_flyer, seconds_per_km, seconds_per_mailbox}` | owner | Sets the pay and the pace, which is 800 and 20 if left out. The team can `GET` it |
| `POST /stock` `{flyers}` | owner | Adds printed flyers. A negative number corrects the count |
| `GET /board` | owner | Totals of mailboxes, sides, flyers and pay |
| `POST /walkers` `{name}`; `GET /walkers`; `POST /walkers/:id/dismiss` | owner | Hires someone who has joined, lists walkers, or dismisses one |
| `GET /me`, `/walkers/:id` | own | A walker's flyers and pay |
| `POST /walkers/:id/losses` `{flyers}` | own | Reports flyers lost |
| `POST /walkers/:id/returns` `{flyers}`, `/walkers/:id/payments` `{cents}` | owner | Records flyers handed back, or money paid |
| `POST /routes` `{corner, minutes, bag}` | hired walker | Plans a loop, holds its sides and issues its flyers |
| `GET /routes`, `/routes/:id` | own | `/routes?status=` takes `open`, `finished`, `ended` or `expired` |
| `POST /routes/:id/reports` `{block, side, locked, missed}` | own | Reports a side. Mailboxes that neither list has were delivered |
| `POST /routes/:id/end` | own | Stops early, and frees the sides that weren't reported |

The *team* is the owner and her hired walkers, and *own* is the walker concerned or the owner.

A block's `left` and `right` are as seen from its `from` corner, and each side's mailboxes are
numbered from 1 at that corner. A route's `steps` are in walking order. One that delivers has its
`side`, which hand that's on (`on_your`) and its `mailboxes`, and the others are empty walking.

A list is `{items, next}`, and takes `?limit=` and `?from=NEXT`. A refusal is `{error, message}`. A
write that's repeated with the same `Idempotency-Key` header is done only once.

## What's proved, checked and tested
**Proved, for every endpoint:**
- Each walker's flyers issued equal those delivered, returned, lost and carried, and every flyer
  that the bakery received is in stock or in one of those counts.
- The flyers counted as delivered equal the mailboxes marked as delivered, and such a mailbox stays
  that way.
- A walker has earned, for each flyer delivered on their routes, the rate that was on offer when the
  route was issued. Recorded payments never exceed that.
- Only the owner changes the corners and blocks, the team, the terms or the flyers received, or
  records a return or a payment. No walker changes another's flyers, pay or route, except that a
  route may expire. When it expires is only tested.

**Checked on every call, which saves nothing if the check fails:**
- A route is unbroken, returns to its start, and fits the bag and the time at the owner's pace. It's
  proved that no stored route can skip this check. That it's given the walker's own corner, bag and
  time is only tested.
- A new route follows real blocks, and has only mailboxes that are waiting.
- No side is held by two open routes, and no walker has two open routes.

**Only tested:**
- That a walker gets a route whenever a free mailbox is in reach, with little empty walking. The
  planner is a heuristic. On 200 small maps with room for every side, its loops total within 1% of
  the shortest possible, and none is more than 25% longer.
- That a report marks the right mailboxes, and that unfinished, ended and expired work is rerouted.
- That walkers can't see each other's accounts or routes, and that the replies show what's stored.
- Walkers who act at once, crashes, disk faults and retries.
- The largest map, on the built server. The slowest route that we found took 0.5 s to plan, and other
  writes wait for that.
