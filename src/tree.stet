// Walks the service's tree of processes, which can change during the walk.
import unix { Process }
import ./proc
import ./sample { Origin, Pid, ProcessId }

// How often a walk goes back for children that have moved to another parent.
const relistings = 2

// The auditor's own children.
pub data Roots {
  pids: [Pid],        // Those that the rest of the service descends from.
  first: Pid?,        // The one that was launched, until it's reaped.
  bystanders: [Pid],  // Those that aren't part of the service.
}

// A process that has been listed, and is yet to be visited.
pub data Child { pid: Pid, origin: Origin }

type Walk { visited: Set<Pid> = Set(), parents: List<ProcessId> = [] }

// Visits the roots and all their descendants, once each. `visit` returns a process's children.
pub fn walk(roots: Roots, visit: fn(Child) -> List<Child>) {
  var progress = Walk {}
  progress.descend(own_children(roots.pids, roots.first), visit)

  // An exiting process's children move up the tree, to a parent that has already been read. So
  // list those again, from the bottom up.
  for _ in 0..relistings {
    listed = progress.parents.reversed().flat_map(parent => list_children(parent))
      + own_children(proc.find_children(Process.pid()), roots.first)
    missed = listed.filter(
      child => not progress.visited.has(child.pid) and not roots.bystanders.has(child.pid)
    )
    if missed.is_empty() { break }
    progress.descend(missed, visit)
  }
}

fn Walk.descend(edit self, take tops: List<Child>, visit: fn(Child) -> List<Child>) {
  var waiting = tops
  while waiting.pop() is some(next) {
    if @visited.has(next.pid) { continue }
    @visited.add(next.pid)
    children = visit(next)
    if children.first()?.origin is some(:child_of(parent)) { @parents.push(parent) }
    waiting.append(children)
  }
}

fn own_children(pids: [Pid], first: Pid?) -> List<Child> {
  pids.map(pid => Child { pid, origin: if pid == first { :launched } else { :orphaned } })
}

pub fn list_children(parent: ProcessId) -> List<Child> {
  children_of(parent, proc.find_children(parent.pid))
}

pub fn children_of(parent: ProcessId, pids: [Pid]) -> List<Child> {
  pids.map(pid => Child { pid, origin: :child_of(parent) })
}
