// Says who started each process.
part of audit

// Returns none for the first process, and for one whose parent was never sampled.
pub fn Audit.parent_of(self, child: History) -> ProcessId? {
  if child.origin is :child_of(parent) and @processes.has(parent) { parent } else { none }
}
