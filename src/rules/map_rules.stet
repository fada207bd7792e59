// The corners and blocks make a map that routes can rely on.
import server/saved_state { Tx }
import /src/state { State }

pub fn enforce(before: State, after: State, edit tx: Tx) {
  State { corners, blocks, routes, .. } = after

  leaves_walks_true = blocks.all_changes(before.blocks, (id, was, now) => {
    was?.survey() == now?.survey() or routes.count_by(it => it.crosses, id) == 0
  })

  kept_walks_true = tx.keeps_rule("a block stays as it is under an open route", leaves_walks_true)
  proved require kept_walks_true

  // Older data may have such a block, so this is about a change of corners.
  no_new_rings = blocks.all_changes(before.blocks, (_, was, now) => {
    block = now else return true
    block.from != block.to or was?.from == block.from and was?.to == block.to
  })

  kept_two_corners = tx.keeps_rule("no block is given the same corner at both ends", no_new_rings)
  proved require kept_two_corners

  // The last two are only guarded.
  has_corners = blocks.all_new_values(before.blocks, block => block.from, id => corners.has(id))
    and blocks.all_new_values(before.blocks, block => block.to, id => corners.has(id))
    and corners.all_changes(before.corners, (id, _, _) => {
      corners.has(id) or blocks.count_by(it => it.corner, id) == 0
    })

  tx.guard_rule("a block runs between corners of the map", has_corners)

  // A route is planned while other writers wait, so this bounds that wait too.
  is_small = corners.size() <= 5_000 and blocks.size() <= 5_000
  tx.guard_rule("the map is within its quota", is_small, message: "The map is full.")
}
