# Notes

## Rules that must always hold
1. My route is one unbroken walk along real blocks. It fits my bag, and brings me back to my corner
   within the time that I stated.
2. No street side is held by two walkers at once.
3. Whatever a walker leaves unfinished goes back on the board. Within a mailing, a mailbox that has
   had its flyer is never handed out again, and one outside its blocks never at all.
4. A mailbox is marked only by a report of a route that was given it, just as that report says, and
   in that route's mailing. Nothing else changes a closed mailing.
5. A closed route stays closed, and a report stays as it was made.
6. No late report touches a side that another route of its mailing holds. Only the owner reports
   once a route's deadline has come, or once a later route of its mailing has been given the side.
7. Flyers issued always equal those delivered, returned, reported lost or still carried, and every
   flyer received is on hand, scrapped, delivered, lost or carried. I never find more than I've
   lost.
8. A report takes flyers from the stock only if the owner sends it.
9. I earn my route's rate once for each flyer that I deliver, however late it's reported, and for
   nothing else. Nobody is paid more than they've earned. The mailings' deliveries and earnings add
   up to the walkers'.
10. Once a mailing starts with a new flyer, the old print never goes out again. Short of that, a new
    mailing costs nobody their pay.
11. Only the owner changes the map, the flyers received or the pay, or starts a mailing, and her
    pace changes only when she gives a new one.
12. No other walker can see my routes or my account, or report my work, my losses or my finds.
13. Once a password is changed, neither the old one nor an earlier token gets in. Once a new owner
    is added, no earlier owner does.

## Other rules
These are the ones that neither SPEC.md nor README.md gives.

### The map
- A block can't be given the same corner at both ends (400 `same_corner`), so a ring is entered as
  two blocks. One that's already saved that way is still routed, and can be corrected with its
  corners unchanged.
- A block's mailboxes are added or removed at its `to` end, and never so as to erase a delivery. Its
  corners are fixed while it has a delivered or locked mailbox. Only the current mailing's visits
  count for these.
- A corner can be removed only if no block ends there.
- A locked gate waits for the owner's retry, and a late report may lock it again.

### Routes
- A route's time is its metres and mailboxes at the owner's pace. Crossing a street takes no time,
  and a block can be walked either way. Each pass along a block serves at most one side.
- A route is chosen from the free sides nearest its corner, 400 at most.
- A route may serve only part of a side, if the whole doesn't fit. It still holds the whole side.
- Once four fifths of the bag or the time are used, a route takes only whole sides that are on or
  beside its way, so it may leave some room unused.
- A route leaves out its last-picked sides, up to a fifth of its flyers, if they would more than
  double its time. They're given out once nothing better is left.
- If stock is short, the route is smaller. A walker who runs short along the way ends it and asks
  again.
- A route can't be cancelled, even if its rate was mistyped.

### Reports
- A side is reported once for each route. That frees it at once, so its missed mailboxes can go to
  anyone. The reply has the route's totals and status, but not its steps.
- A report's refusals come in this order: `not_on_route` for its side, `already_reported`,
  `too_late`, `old_flyer`, `rerouted` for a hold or a later route, `not_on_route` or `listed_twice`
  for its mailboxes, `rerouted` for a change to the block or its mailboxes, and `not_carried`.
- A side is known by its block's id and its hand. So it counts as given to a later route even if the
  block was corrected, turned around or entered again in between, or that route was saved before the
  rule. Just walking along it doesn't count.
- A report uses the flyers in the bag first, even those that the walker's open route counted on. One
  that delivers more gets 409 `not_carried`, unless the owner sends it and the stock covers the
  shortfall, which is then issued. A refused report issues nothing.

### Flyers and pay
- Reports, losses and finds are taken on trust. Returns and payments are final.
- A find is for 1 to 1,000,000 flyers, with or without an open route, and may be part of one loss or
  cover several. One for more than `lost` gets 409 `not_lost`, and failing that, one that reaches
  into an old print gets 409 `old_flyer`.
- Losses that were saved before there were finds have no date. If a new flyer had already started,
  they count as the old print, up to as many as the walker's routes of old prints left undelivered.
- `PUT /terms` always needs `cents_per_flyer`. A pace figure that's left out keeps its value, and a
  null gets 400. The pace starts at 800 seconds a kilometre and 20 a mailbox.

### Mailings
- A board begins as mailing 1, "First mailing", and so does data from before there were mailings.
- A start needs just a `name`. It's refused with any 400 first, then 409 `route_open`, and then 409
  `still_carried`, for which a dismissed walker's bag counts too.
- `blocks` has 1 to 5,000 ids, counting repeats, and all are on the map (400 `no_such_block`). Other
  blocks show `in_mailing` false, and nothing waiting.
- A listed block that's removed drops out of the mailing until it's entered again. A mailing with no
  list also has the blocks that are entered later.

### Accounts
- Anyone may join, but sees nothing until they're hired. The team shares the map, so a walker can
  tell that a side is held or was visited, but not by whom.
- A dismissed walker can still see their account and routes, report a loss or a find, and be paid.
- A password has at least 8 characters and at most 4,096 bytes, and is neither a common password nor
  the account's name. A new one may be the same as the old.
- The owner can set the password of a walker, hired or dismissed, but never an owner's. She gets 404
  for someone who was never hired.
- An owner who is shut out keeps her name, so nobody can join by it. If she was also a walker, that
  account and any open route stay on the board, but she can't sign in to them.
- Accounts and routes are never deleted.

### Limits
- The quotas are 5,000 corners, 5,000 blocks, 10,000 metres a block, 1,000 mailboxes a side, 720
  minutes and 5,000 flyers a route, 10,000 cents a flyer, and 50 routes for a walker in 24 hours.
- Other walkers' open routes, however long, never make a request too large.
