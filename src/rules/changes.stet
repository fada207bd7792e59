// What the rules ask about a change, whatever their subject. `before` and `after` are the data on
// either side of it.
import server/store { Indexes, Place, SavedKey, Table }
import /src/routes { Report, Route }
import /src/state { State }

// Whether no row was added, edited or removed. Any that was would fail this rule.
pub inline fn is_unchanged<K: SavedKey, V: Copy + Owned + Equal, In: Place<V>, By: Indexes<K, V>>(
  before: Table<K, V, In, By>,
  after: Table<K, V, In, By>,
) -> Bool {
  after.all_changes(before, (_, _, _) => false)
}

// Whether the change closes one mailing, and starts another.
pub inline fn starts_mailing(before: State, after: State) -> Bool {
  after.mailing.number != before.mailing.number
}

// Whether `rule` holds of each route that was edited. Other rules cover new and removed ones.
pub inline fn all_route_edits(before: State, after: State, rule: fn(Route, Route) -> Bool) -> Bool {
  after.routes.all_changes(
    before.routes,
    (_, was, now) => rule(was else return true, now else return true),
  )
}

// Whether `rule` holds of each report that was added, given its route as it was, and its step's
// index.
pub inline fn all_new_reports(
  before: State,
  after: State,
  rule: fn(Route, Size, Report) -> Bool,
) -> Bool {
  all_route_edits(before, after, (was, now) => {
    now.all_reports_since(was, (index, report) => rule(was, index, report))
  })
}

// Whether no side was reported. Any new report would fail this rule.
pub inline fn adds_no_report(before: State, after: State) -> Bool {
  all_new_reports(before, after, (_, _, _) => false)
}
