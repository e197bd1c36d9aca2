// Checks who started each process, against the policy's `may_start`.
part of audit

// Returns none for the first process, and for one whose parent was never sampled.
pub fn Audit.parent_of(self, child: History) -> ProcessId? {
  if child.origin is :child_of(parent) and @processes.has(parent) { parent } else { none }
}

// Goes by the last sample of each, so the answer can change until the audit ends.
fn Audit.parent_problem(self, child: History) -> Problem? {
  if child.origin is :launched { return none }
  id = @parent_of(child) else {
    anyone_may = @policy.roles.all((_, role) => role.allows_child(child.roles))
    return if anyone_may { none } else { :unseen_parent }
  }

  parent = @processes[id]
  if parent.roles.all(title => @policy.roles[title].allows_child(child.roles)) { return none }
  :forbidden_start(id.pid, parent.stage == :running and child.stage == :running)
}
