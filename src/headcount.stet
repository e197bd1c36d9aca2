// Counts the processes in each role, against the policy's `min_seen` and `max_running`.
part of audit

pub data Shortfall { title: Text, seen: Int, needed: Int }

// These are in the policy's order.
pub fn Audit.shortfalls(self) -> List<Shortfall> {
  var found = List<Shortfall>()
  for title, role in @policy.roles {
    if role.min_seen == 0 { continue }
    seen = @count_seen(title)
    if seen < role.min_seen { found.push(Shortfall { title, seen, needed: role.min_seen }) }
  }

  found
}

fn Audit.count_seen(self, title: Text) -> Int {
  @processes.count((_, history) => history.roles.has(title) and not history.is_unknown)
}

// The sweep's samples have to be in `processes` already.
fn add_excesses(
  edit excesses: Map<ProcessId, Map<Finding, Evidence>>,
  processes: Map<ProcessId, History>,
  policy: Policy,
  sweep: Sweep,
) {
  for title, role in policy.roles {
    limit = role.max_running else continue
    finding = Finding { stage: :running, problem: :over_limit(title, limit) }
    for id in all_but_oldest(list_running(processes, sweep, title), limit) {
      at = processes[id].last_seen
      excesses.get_or_insert(id, Map()).get_or_insert(finding, Evidence.new(at)).last_seen = at
    }
  }
}

fn list_running(processes: Map<ProcessId, History>, sweep: Sweep, title: Text) -> List<ProcessId> {
  sweep.samples
    .map(sample => sample.id)
    .filter(id => processes[id].stage == :running and processes[id].roles.has(title))
}

fn all_but_oldest(ids: [ProcessId], limit: Count) -> List<ProcessId> {
  if ids.size <= limit { return [] }
  ids.sorted_by(id => (id.born, id.pid))[limit..]
}
