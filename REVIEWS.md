# Reviews

## 2027-01-08, at 980475e
**No bug found.**

### Tried
All on the built server, but for the repeat in item 6, which was on a simulated clock.
- 150 random runs of 700 steps, against a model written for this review: map changes, routes, late
  reports, losses, finds, returns, dismissals, mailings, new flyers and kills. Every refusal, account
  and mailing's totals agreed, and all 4,030 routes were closed loops within their bag and time.
- A stranger, an unhired member and another walker, on 24 reads and writes. Odd numbers, names,
  passwords and cursors.
- Twelve callers at once on a route, a report, a loss, a find and a payment. A kill amid 5,000 keyed
  writes, which were then all sent again and counted once each.
- Data that the build before finds saved, and data behind a link. A second server on the same data,
  or one whose journal is cut short, says why and doesn't start.
- Eight maps at the quota, among them a chain, a star, a ring and 5,000 blocks between two corners.
  The longest route had 8,660 steps, and no request that was timed took over 0.6 s.
- 2,935 routes on small maps, each compared with a trip to one block and back.
- A route left to expire in real time, with the server up and with it down, and then reported late.

### For the owner to decide
Each of these could hurt someone. All but the last are as NOTES.md or README.md says.

1. **A loss of the current flyer, saved before there were finds, may never be found.** On the ticket's
   map with the earlier build, `ann` ends a route of 15, asks again, and delivers all 15. The owner
   starts a new flyer and adds 100. `ann` gets 15 of those, and loses 10. After the upgrade, her find
   of 1 and the owner's of 10 both get 409 `old_flyer`, though she never lost an old flyer. Her
   report of six mailboxes gets 409 `not_carried`. By the ticket, the find gets 200. Should you be
   able to overrule the count?
2. **Old flyers that turn up can't be recorded.** `ann` loses 15, and the owner starts a new flyer.
   A find of 15 gets 409 `old_flyer`, even from the owner, so `lost` stays 15 for good, even if it was
   a typing slip. The ticket has no such refusal. This is the open question in NOTES.md.
3. **Flyers that were delivered but not yet reported count toward the next route.** `ann` ends a route
   of 15 unreported, the owner starts a mailing, and `ann` gets another 15 with none issued. Whichever
   route she reports first uses up her bag, and the other gets 409 `not_carried`, even from the owner.
   So if she was handed 15 more and walked both, only one is paid. Only a new route issues flyers.
4. **A late report can take another walker's pay.** `ann` and then `bob` each get a side, and each
   route ends before it's reported. `ann` reports it first, and is paid. `bob`, who held it last, gets
   409 `rerouted`. Reports are taken on trust and final, so you can't put it right if he did the work.
5. **Some routes are far longer than they need be.** One took 1,660 m to deliver 50 flyers, where
   360 m would do. About 1 in 100 was over twice as long as a trip to one block with as many flyers.
   With three mailboxes on the first block and one on a 3 km lane beyond it, a walker with two hours
   gets all four, in 84 minutes. The three alone take 4.
6. **An `Idempotency-Key` is forgotten after a day.** A payment of 20 cents that's sent again with its
   key leaves `paid` at 20 after 23 hours, and makes it 40 after 25. A day is usual, but README.md gave
   no limit, and now does. Is it long enough for a phone that resends a loss after a weekend?
