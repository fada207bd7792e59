# Notes

## Open questions about the spec
- **Is one board enough?** The spec has one owner and one flyer, so a server holds one board. A
  second mailing needs a fresh data folder.
- **What is a walker paid for?** The spec doesn't say. Here it's each flyer delivered, so a locked
  gate and empty walking earn nothing.
- **When does a walker get the flyers?** Here the board issues them from stock along with the route,
  and trusts the walker to pick them up.
- **Should a locked gate be tried again?** Here it isn't until the owner says so.
- **How little is "little empty walking"?** The spec has no number. The planner accepts more empty
  walking for a loop that's much shorter or delivers more. A loop can still be mostly empty, if the
  mailboxes that are left are far away. Is the table at the end of README.md good enough?
- **Should work be reportable after its route is ended?** Here it isn't, even by the owner. So if she
  ends a route or dismisses its walker before a finished side is reported, that side is unpaid and
  is given out again. It could instead be taken late, as an expired route's is.
- **Should a late report have a deadline?** Here it has none, pays the route's old rate, and can lock
  a gate that the owner has since retried. She can stop it only by dismissing the walker.
- **Should a walker get more flyers partway along a route?** Here one who runs short, by a loss or by
  a late report of an earlier route, has to end the route and ask again.
- **Should the owner be able to undo a mistake?** Here a report, a loss, a return and a payment are
  all final. Reports are also taken on trust, however soon they come.
- **Which way does a block run if both its ends are the same corner?** Nothing tells the walker, so
  its left and right can be mixed up. It's accepted here, but could be made to need a second corner.
- **Who may make an account?** Here anyone may, with no limit on the total, though it shows nothing
  until they're hired. Nobody can change or reset a password. The owner could invite walkers instead.

## Rules that must always hold
1. My route is one unbroken walk along real blocks, and brings me back to my corner within the time
   that I stated.
2. My route never needs more flyers than fit in my bag.
3. No street side is held by two walkers at once.
4. Flyers issued always equal those delivered, returned, reported lost or still carried.
5. Whatever a walker leaves unfinished goes back on the board, and a mailbox that has had its flyer
   is never handed out again.
6. I earn the agreed rate once for each flyer that I deliver, and nobody is paid more than they've
   earned.
7. Only the owner changes the map, the stock or the pay, and no other walker can see my routes or my
   account, or report on my work.
8. A mailbox is marked only by a report of a route that was given it, and just as that report says.
9. A closed route stays closed, and a report stays as it was made.

## Other rules
- A route's time is its metres and mailboxes at the owner's pace. Crossing a street takes no time,
  and a block can be walked either way. Each pass along a block serves at most one side.
- A route is chosen from the free sides nearest its corner, 400 at most.
- A route may serve only part of a side, if the whole doesn't fit. It still holds the whole side.
- Once four fifths of the bag or the time are used, a route takes only whole sides that are on or
  beside its way, so it may leave some room unused.
- A route leaves out its last-picked sides, up to a fifth of its flyers, if they would more than
  double its time. They're given out once nothing better is left.
- A walker's leftover flyers count toward their next route, and the stock supplies the rest. If
  stock is short, the route is smaller.
- A side is reported once for each route, and a report can't be undone. It frees the side at once,
  so its missed mailboxes can go to anyone. It can't deliver more flyers than the walker carries.
- An open route expires an hour after the walker's stated time is up. A side of it can still be
  reported and paid, unless another route holds that side, a mailbox that it would mark is no longer
  waiting, or the map no longer has a block with that id and those corners, the same way around.
- Dismissing a walker ends their open route. They can still see their account and routes, report a
  loss and be paid. Only the owner can report a side for them, and only of a route that had expired.
- A block can't be corrected or removed while an open route goes along it. Mailboxes are added or
  removed at its `to` end, and never so as to erase a delivery. Its corners are fixed while it has
  a delivered or locked mailbox. A corner can be removed only if no block ends there.
- The team shares the map, so a walker can tell that a side is held or was visited, but not by whom.
- Accounts and routes are never deleted.
- The quotas are 5,000 corners, 5,000 blocks, 10,000 metres a block, 1,000 mailboxes a side, 720
  minutes and 5,000 flyers a route, 10,000 cents a flyer, and 50 routes for a walker in 24 hours.
