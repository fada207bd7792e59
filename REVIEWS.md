# Reviews

## 2027-01-08, at 980475e
**No bug found.**

### Tried
All on the built server, but for the repeat in item 6, which was on a simulated clock.
- 150 random runs of 700 steps, against a model written for this review: map changes, routes, late
  reports, losses, finds, returns, dismissals, mailings, new flyers and kills. Every refusal, account
  and mailing's totals agreed, and all 4,030 routes were closed loops within their bag and time.
- A stranger, an unhired member and another walker, on 24 reads and writes. Odd numbers, names,
  passwords and cursors.
- Twelve callers at once on a route, a report, a loss, a find and a payment. A kill amid 5,000 keyed
  writes, which were then all sent again and counted once each.
- Data that the build before finds saved, and data behind a link. A second server on the same data,
  or one whose journal is cut short, says why and doesn't start.
- Eight maps at the quota, among them a chain, a star, a ring and 5,000 blocks between two corners.
  The longest route had 8,660 steps, and no request that was timed took over 0.6 s.
- 2,935 routes on small maps, each compared with a trip to one block and back.
- A route left to expire in real time, with the server up and with it down, and then reported late.

### For the owner to decide
Each of these could hurt someone. All but the last are as NOTES.md or README.md says.

1. **A loss of the current flyer, saved before there were finds, may never be found.** On the ticket's
   map with the earlier build, `ann` ends a route of 15, asks again, and delivers all 15. The owner
   starts a new flyer and adds 100. `ann` gets 15 of those, and loses 10. After the upgrade, her find
   of 1 and the owner's of 10 both get 409 `old_flyer`, though she never lost an old flyer. Her
   report of six mailboxes gets 409 `not_carried`. By the ticket, the find gets 200. Should you be
   able to overrule the count?
2. **Old flyers that turn up can't be recorded.** `ann` loses 15, and the owner starts a new flyer.
   A find of 15 gets 409 `old_flyer`, even from the owner, so `lost` stays 15 for good, even if it was
   a typing slip. The ticket has no such refusal. This is the open question in NOTES.md.
3. **Flyers that were delivered but not yet reported count toward the next route.** `ann` ends a route
   of 15 unreported, the owner starts a mailing, and `ann` gets another 15 with none issued. Whichever
   route she reports first uses up her bag, and the other gets 409 `not_carried`, even from the owner.
   So if she was handed 15 more and walked both, only one is paid. Only a new route issues flyers.
4. **A late report can take another walker's pay.** `ann` and then `bob` each get a side, and each
   route ends before it's reported. `ann` reports it first, and is paid. `bob`, who held it last, gets
   409 `rerouted`. Reports are taken on trust and final, so you can't put it right if he did the work.
5. **Some routes are far longer than they need be.** One took 1,660 m to deliver 50 flyers, where
   360 m would do. About 1 in 100 was over twice as long as a trip to one block with as many flyers.
   With three mailboxes on the first block and one on a 3 km lane beyond it, a walker with two hours
   gets all four, in 84 minutes. The three alone take 4.
6. **An `Idempotency-Key` is forgotten after a day.** A payment of 20 cents that's sent again with its
   key leaves `paid` at 20 after 23 hours, and makes it 40 after 25. A day is usual, but README.md gave
   no limit, and now does. Is it long enough for a phone that resends a loss after a weekend?

## 2027-01-08, second review, at dbda8ab
**One bug, which takes a map at the quota.** None was found at the size of a real town.

### Bug
1. **While many very long routes are open, nobody can get a route, however short.**
   - Input: one chain of 4,999 blocks of 5 metres, where block `i` runs from corner `i` to `i + 1`.
     Ids are the number padded to 40 digits, and each street's name is 100 times `🥐`. Blocks from
     4800 on have 1,000 mailboxes a side, and the others none. The rate is 10 cents at the usual pace,
     and 100,000 flyers are received. 37 walkers each ask from corner 0, with 720 minutes and a bag of
     10, and keep their routes of about 9,600 steps open. Then `ann` asks from corner 4999, with 30
     minutes and a bag of 10.
   - Right answer: 201. Everything is within the quotas, 361 sides are free, and one is at her corner.
     README.md says that a walker gets a route whenever a free mailbox is in reach.
   - What it did: 413 `over_memory`, which tells her to "ask for less at once". It's the same after a
     restart. Once the owner ends one of the 37, the same request gets 201. Nothing is lost.
   - With ids such as `c12` and the name "Mill Lane", it takes 138 open routes.

### Tried
All on the built server, and where the first review didn't look.
- A long history: 300 walkers and 14,951 routes, then paging, filters, the daily quota across a kill,
  and a new mailing.
- All 10,000,000 mailboxes of the largest map delivered or locked, that mailing closed, and a kill.
- Every side of a route of 7,152 steps reported, and many such routes open at once, which found the bug.
- 350 requests for a route on 25 awkward maps, such as trees, combs, hubs and ladders, and 40 walkers
  asking at once on another. No side was held twice. The slowest plan took 0.8 s, on a random tree
  with scattered mailboxes. README.md's slowest is 0.5 s.
- Six towns of about 230 blocks, each walked to the last mailbox, and 5,925 routes on small maps. Each
  step's hand and order of mailboxes was right. Seven of the small routes had under half the flyers
  of a trip to one block, and the worst had 5 for 13.
- Data from the first finished build (d26ffc6), and from the last before mailings, opened directly by
  today's, with an open route, a ring, a loss and a keyed payment. Going back to either build is
  refused, and harms nothing.
- Files that can't grow. Writes got 507, reads went on, and each write that was sent again counted once.
- Logins that race a new password, the owner as her own walker, a second owner, look-alike names,
  misspelled and repeated fields, and one `Idempotency-Key` from two callers.

### For the owner to decide
None of these breaks a rule in NOTES.md or README.md, but each could hurt someone.

1. **A mistyped rate can't be taken back from a route.** On the ticket's map, you set 1,000 cents for
   10, and `ann` asks. You end her route at once, and correct the rate. She asks again, gets the same
   sides at 10 cents, ends that route, and reports them on the first. She's owed 15,000 cents, and not
   150. The same goes for any cut in the rate, until the first route's deadline. Should you be able
   to cancel a route, so that it takes no report?
2. **An owner can never be shut out.** Starting with another `OWNER_NAME` adds a second owner, which
   README.md doesn't say. The first one's token still reads the board and changes the stock, and the
   second gets 403 for setting her password. So if a thief changes your password, you can get back
   in, but can't get them out.
3. **Changing just the pay resets the pace.** With a pace of 1,200 and 60, a walker with 30 minutes
   got 26 flyers. After `PUT /terms {"cents_per_flyer":12}` the same request got 82, which is 86
   minutes at the pace that you'd set. README.md gives the defaults. Should a pace that's left out
   stay as it was?
4. **A whole mailing has more empty walking than README.md's table,** whose most is 24%. In the six
   towns it was 46 to 49% of the metres when everyone set out from one central corner, and 30 to 32%
   from random corners. That includes getting to the far streets, which no planner could avoid, and
   it's all unpaid. Is that still little enough?
5. **One walker can empty the stock on paper.** `ann` asks, reports her bag lost and ends her route,
   seven times over. `bob` then gets 409 `out_of_flyers`, though no flyer has left the bakery. You can
   put it right with a find and a return, once you notice.
