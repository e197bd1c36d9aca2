// Checks who started each process, against the policy's `may_start`.
part of audit

// `child` is all the samples of one process.
spec fn allows(policy: Policy, role: Role, child: [Sample]) -> Bool {
  every title: Text {
    if is_held_to(policy, child, title) { role.permits(title) }
  }
}

// A parent that was never sampled could have had any role.
spec fn was_properly_started(policy: Policy, samples: [Sample], id: ProcessId) -> Bool {
  opaque
  child = samples_of(id, samples)
  match origin_of(child) {
    :launched => true
    :orphaned => every _, role in policy.roles { allows(policy, role, child) }
    :child_of(parent) => every title, role in policy.roles {
      if samples_of(parent, samples).is_empty()
          or is_held_to(policy, samples_of(parent, samples), title) {
        allows(policy, role, child)
      }
    }
  }
}

// Returns none for the first process, and for one whose parent was never sampled.
pub fn Audit.parent_of(self, child: History) -> ProcessId? {
  if child.origin is :child_of(parent) and @processes.has(parent) { parent } else { none }
}

// Goes by the last sample of each, so the answer can change until the audit ends.
fn Audit.parent_problem(self, id: ProcessId) -> Problem? {
  require @processes.has(id)

  claim (result is none) == was_properly_started(@policy, @samples(), id)

  child = @processes[id]
  proof history_matches_samples(@processes, @policy, @samples(), id)
  prove every other: ProcessId {
    @processes.has(other) != samples_of(other, @samples()).is_empty()
  }

  if child.origin is :launched { return none }
  parent_id = @parent_of(child) else {
    anyone_may = @policy.roles.all((_, role) => role.allows_child(child.roles))
    return if anyone_may { none } else { :unseen_parent }
  }

  parent = @processes[parent_id]
  proof history_matches_samples(@processes, @policy, @samples(), parent_id)
  if parent.roles.all(title => @policy.roles[title].allows_child(child.roles)) { return none }
  :forbidden_start(parent_id.pid, parent.stage == :running and child.stage == :running)
}
