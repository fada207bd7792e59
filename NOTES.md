# Notes

## Open questions
None.

## Rules that must always hold
1. My route is one unbroken walk along real blocks, and brings me back to my corner within the time
   that I stated.
2. My route never needs more flyers than fit in my bag.
3. No street side is held by two walkers at once.
4. Flyers issued always equal those delivered, returned, reported lost or still carried.
5. Whatever a walker leaves unfinished goes back on the board. Within a mailing, a mailbox that has
   had its flyer is never handed out again, and one outside its blocks never at all.
6. I earn the agreed rate once for each flyer that I deliver, and nobody is paid more than they've
   earned.
7. Only the owner changes the map, the stock or the pay, or starts a mailing, and no other walker can
   see my routes or my account, or report my work, my losses or my finds.
8. A mailbox is marked only by a report of a route that was given it, and just as that report says.
9. A closed route stays closed, and a report stays as it was made.
10. A flyer that's reported late is paid once, at its route's rate, and no late report touches a side
    that another route of its mailing holds.
11. Once a route's deadline has come, only the owner can add to what it earned.
12. Once a password is changed, neither the old one nor an earlier token gets in.
13. A report changes only its own route's mailing, and nothing else changes a closed mailing.
14. The mailings' deliveries and earnings add up to the walkers', and every flyer received is on hand,
    scrapped, delivered, lost or carried.
15. Once a mailing starts with a new flyer, the old print never goes out again. Short of that, a new
    mailing costs nobody their pay.
16. I never find more flyers than I've lost, and a find earns nothing by itself.
17. The owner's pace changes only when she gives a new one.
18. No walker can claim a side that a later route of its mailing was given.
19. No report takes flyers from the stock unless the owner sends it.
20. Once a new owner is added, no earlier owner gets in.

## Other rules
- Anyone may join, but sees nothing until they're hired.
- One mailing runs at a time, and starting the next closes it for good. Every mailbox of the new one
  is waiting, locked gates included. The map, team, terms and accounts carry on.
- A start is refused with any 400 first, then 409 `route_open`, and then 409 `still_carried`.
- Repeats count toward the 5,000 ids of a mailing's `blocks`, as the owner has settled.
- A listed block that's removed drops out of the mailing until it's entered again. A mailing with no
  list also has the blocks that are entered later.
- A new flyer needs every bag to be empty, even a dismissed walker's, and scraps the stock on hand.
  From then on, reports of all earlier routes get 409 `old_flyer`, after `too_late` and before
  `rerouted`.
- `PUT /terms` always needs `cents_per_flyer`, and a null for a pace figure gets 400.
- Pay is for delivered flyers only, so a locked gate and empty walking earn nothing.
- The empty walking that README.md gives, for one route and for a whole mailing, is little enough.
- A route keeps its rate, even a mistyped one, and can't be cancelled.
- A route's time is its metres and mailboxes at the owner's pace. Crossing a street takes no time,
  and a block can be walked either way. Each pass along a block serves at most one side.
- A route is chosen from the free sides nearest its corner, 400 at most.
- A route may serve only part of a side, if the whole doesn't fit. It still holds the whole side.
- Once four fifths of the bag or the time are used, a route takes only whole sides that are on or
  beside its way, so it may leave some room unused.
- A route leaves out its last-picked sides, up to a fifth of its flyers, if they would more than
  double its time. They're given out once nothing better is left.
- Flyers are issued with the route. A walker's leftover flyers count toward it, and the stock
  supplies the rest. If stock is short, the route is smaller. A walker who runs short along the way
  ends it and asks again.
- Reports, losses and finds are taken on trust. Reports, returns and payments are final.
- A find moves 1 to 1,000,000 flyers from a walker's `lost` back to their `carried`, with or without
  an open route, and changes no other total. They're then like any others in the bag. It may be part
  of one loss or cover several, and one for more than `lost` gets 409 `not_lost`.
- Only flyers that were lost since the latest new flyer can be found. A find for more gets 409
  `old_flyer`, which comes after `not_lost`. Older ones stay `lost`, even if they turn up.
- Losses that were saved before there were finds have no date. If a new flyer had already started,
  they count as the old print, up to as many as the walker's routes of old prints left undelivered.
- A side is reported once for each route. That frees it at once, so its missed mailboxes can go to
  anyone.
- A report uses the flyers in the bag first, even those that the walker's open route counted on.
- A locked gate waits for the owner's retry, and a late report may lock it again.
- An open route expires an hour after the walker's stated time is up.
- A side of an ended or expired route can still be reported and paid, unless another route holds that
  side, a mailbox that it would mark is no longer waiting, or the map no longer has a block with that
  id and those corners, the same way around. For a closed mailing, that goes by the map and coverage
  that it closed with, and its late reports since. Later holds, deliveries, retries and map changes
  make no difference. Once a later route of its mailing has been given the side, only the owner can
  send that report.
- A side is known by its block's id and its hand. So it counts as given to a later route even if the
  block was corrected, turned around or entered again in between. Just walking along it doesn't count.
- A route's deadline is 48 hours after its `expires_at`, even if it was ended sooner. From then its
  walker's report gets 409 `too_late`, which comes after `already_reported` and before `rerouted`.
  The owner has no deadline.
- Dismissing a walker ends their open route. They can still see their account and routes, report a
  loss or a find, and be paid. Only the owner can report a side for them.
- A block can't be given the same corner at both ends. One that's already saved that way is still
  routed, and can be corrected with its corners unchanged.
- A block can't be corrected or removed while an open route goes along it. Mailboxes are added or
  removed at its `to` end, and never so as to erase a delivery. Its corners are fixed while it has
  a delivered or locked mailbox. Only the current mailing's visits count for these. A corner can be
  removed only if no block ends there.
- The team shares the map, so a walker can tell that a side is held or was visited, but not by whom.
- Anyone who's signed in can change their own password. The owner can set a walker's, hired or
  dismissed, but never an owner's. Either ends all of the account's earlier sessions, and the new
  password has to meet the rules of `/join`: at least 8 characters and at most 4,096 bytes, and
  neither a common password nor the account's name. It may be the same as the old one. Someone who
  was never hired isn't a walker, so the owner gets 404 for them.
- An owner who is shut out keeps her name, so nobody can join by it. If she was also a walker, that
  account and any open route stay on the board, but she can't sign in to them.
- Accounts and routes are never deleted.
- Other walkers' open routes, however long, never make a request too large.
- The quotas are 5,000 corners, 5,000 blocks, 10,000 metres a block, 1,000 mailboxes a side, 720
  minutes and 5,000 flyers a route, 10,000 cents a flyer, and 50 routes for a walker in 24 hours.
