# Notes

## Open questions about the spec
- **Is one board enough?** The spec has one owner and one flyer, so a server holds one board. A
  second mailing needs a fresh data folder.
- **What is a walker paid for?** The spec doesn't say. Here it's each flyer delivered, so a locked
  gate and empty walking earn nothing.
- **When does a walker get the flyers?** Here the board issues them from stock along with the route,
  and trusts the walker to pick them up.
- **Should a locked gate be tried again?** Here it isn't until the owner says so.

## Rules that must always hold
1. My route is one unbroken walk along real blocks, and brings me back to my corner within the time
   that I stated.
2. My route never needs more flyers than fit in my bag.
3. No street side is held by two walkers at once.
4. Flyers issued always equal those delivered, returned, reported lost or still carried.
5. Whatever a walker leaves unfinished goes back on the board, and a mailbox that has had its flyer
   is never handed out again.
6. I earn the agreed rate once for each flyer that I deliver, and nobody is paid more than they've
   earned.
7. Only the owner changes the map, the stock or the pay, and no other walker can see or report on my
   work.
