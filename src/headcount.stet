// Counts the processes in each role, against the policy's `min_seen`.
part of audit

pub data Shortfall { title: Text, seen: Int, needed: Int }

// These are in the policy's order.
pub fn Audit.shortfalls(self) -> List<Shortfall> {
  var found = List<Shortfall>()
  for title, role in @policy.roles {
    if role.min_seen == 0 { continue }
    seen = @count_seen(title)
    if seen < role.min_seen { found.push(Shortfall { title, seen, needed: role.min_seen }) }
  }

  found
}

fn Audit.count_seen(self, title: Text) -> Int {
  @processes.count((_, history) => history.roles.has(title) and not history.is_unknown)
}
