// Compares one thread with one set of rules.
import ./capabilities { Capability, allows_all, excess }
import ./policy { Rules, describes, matches }
import ./sample { Pid, Sample, Thread }
import ./status { CapabilitySet, Mask, Status }

pub type Problem =
  | new_privs
  | too_few_filters
  | root_user
  | root_group
  | extra_capabilities(CapabilitySet, Mask)
  | writable_code(Text)
  | open_file(Text)
  | missing_field(Text)
  | unreadable(Source)
  | over_limit(title: Text, limit: Int)
  | forbidden_start(parent: Pid, are_both_running: Bool)
  | unseen_parent

pub type Source = threads | program | mappings | open_files | children

// What a service can get from the auditor, and still be credited with. Reports keep this order.
pub type Restriction = no_new_privs | user | group | capabilities | bounding_set

// The other problems are gaps in what's known. They rule out a pass, but don't show a fault.
pub fn Problem.is_violation(self) -> Bool {
  // A process that was last seen in its grace period may not have taken its name yet.
  if self is :forbidden_start(_, are_both_running) { return are_both_running }
  self is not :missing_field(_) | :unreadable(_) | :unseen_parent
}

// Nothing about the thread is missing. That doesn't depend on the rules.
pub spec fn is_fully_known(sample: Sample, thread: Thread) -> Bool {
  known = thread.status
  known.name is not none
    and known.no_new_privs is not none
    and known.seccomp is not none
    and known.filters is not none
    and known.users is not none
    and known.groups is not none
    and known.extra_groups is not none
    and known.inheritable is not none
    and known.permitted is not none
    and known.effective is not none
    and known.bounding is not none
    and known.ambient is not none
    and not thread.has_unread_files
    and thread.children is not none
    and sample.program is not none
    and sample.writable_code is not none
}

// What the rules mean, in terms of what a thread has to show.
pub spec fn meets(rules: Rules, sample: Sample, thread: Thread) -> Bool {
  is_fully_known(sample, thread)
    and (rules.allow_new_privs or thread.status.no_new_privs == true)
    and is_filtered(rules, thread.status, sample.inherited_filters)
    and (rules.allow_root_user or is_not_root(thread.status.users))
    and (rules.allow_root_group
      or (is_not_root(thread.status.groups) and is_not_root(thread.status.extra_groups)))
    and has_allowed_capabilities(rules, thread.status)
    and (rules.allow_writable_code
      or (sample.writable_code is some(mappings) and mappings.is_empty()))
    and has_allowed_files(rules, thread)
}

spec fn is_filtered(rules: Rules, status: Status, inherited: Int) -> Bool {
  rules.min_seccomp_filters == 0
    or status.seccomp == :strict
    or (status.seccomp == :filter
      and status.filters is some(count)
      and count >= inherited + rules.min_seccomp_filters)
}

pub spec fn is_not_root(ids: List<u32>?) -> Bool { ids is some(known) and not known.has(0) }

spec fn has_allowed_capabilities(rules: Rules, status: Status) -> Bool {
  is_within(status.inheritable, rules.capabilities)
    and is_within(status.permitted, rules.capabilities)
    and is_within(status.effective, rules.capabilities)
    and is_within(status.ambient, rules.capabilities)
    and is_within(status.bounding, rules.bounding_set)
}

pub spec fn is_within(held: Mask?, allowed: [Capability]) -> Bool {
  held is some(mask) and allows_all(allowed, mask)
}

spec fn has_allowed_files(rules: Rules, thread: Thread) -> Bool {
  every file in thread.open_files { rules.open_files.any(pattern => describes(pattern, file)) }
}

pub fn problems(rules: Rules, sample: Sample, thread: Thread) -> List<Problem> {
  claim result.is_empty() == meets(rules, sample, thread)

  new_privs_problems(rules, thread.status)
    + seccomp_problems(rules, thread.status, sample.inherited_filters)
    + user_problems(rules, thread.status)
    + group_problems(rules, thread.status)
    + CapabilitySet.all.filter_map(set => capability_problem(rules, thread.status, set))
    + mapping_problems(rules, sample)
    + file_problems(rules, thread)
    + tracking_problems(sample, thread)
}

// Judges one rule alone. It's false if any field that the rule goes by is missing.
pub fn meets_rule(rules: Rules, status: Status, restriction: Restriction) -> Bool {
  match restriction {
    :no_new_privs => new_privs_problems(rules, status).is_empty()
    :user => user_problems(rules, status).is_empty()
    :group => group_problems(rules, status).is_empty()
    :capabilities => CapabilitySet.all.all(
      set => set is :bounding or capability_problem(rules, status, set) is none
    )
    :bounding_set => capability_problem(rules, status, :bounding) is none
  }
}

fn new_privs_problems(rules: Rules, status: Status) -> List<Problem> {
  is_set = status.no_new_privs else return [:missing_field("NoNewPrivs")]
  if is_set or rules.allow_new_privs { [] } else { [:new_privs] }
}

// A container's filter covers every process in it, and says nothing of what the service did.
fn seccomp_problems(rules: Rules, status: Status, inherited_filters: u32) -> List<Problem> {
  mode = status.seccomp else return [:missing_field("Seccomp")]
  is_short = match mode {
    :disabled => true
    :strict => false
    :filter => status.filters is some(filters)
      and Int(filters) - inherited_filters < rules.min_seccomp_filters
  }

  var found = List<Problem>()
  if is_short and rules.min_seccomp_filters > 0 { found.push(:too_few_filters) }
  if status.filters is none { found.push(:missing_field("Seccomp_filters")) }
  found
}

fn user_problems(rules: Rules, status: Status) -> List<Problem> {
  root_problems("Uid", status.users, rules.allow_root_user, :root_user)
}

fn group_problems(rules: Rules, status: Status) -> List<Problem> {
  root_problems("Gid", status.groups, rules.allow_root_group, :root_group)
    + root_problems("Groups", status.extra_groups, rules.allow_root_group, :root_group)
}

fn root_problems(field: Str, ids: List<u32>?, is_allowed: Bool, problem: Problem) -> List<Problem> {
  known = ids else return [:missing_field(field)]
  if is_allowed or not known.has(0) { [] } else { [problem] }
}

fn capability_problem(rules: Rules, status: Status, set: CapabilitySet) -> Problem? {
  held = status.capabilities(set) else return :missing_field(set.field)
  allowed = if set is :bounding { rules.bounding_set } else { rules.capabilities }
  extra = excess(held, allowed)
  if extra == 0 { none } else { :extra_capabilities(set, extra) }
}

fn mapping_problems(rules: Rules, sample: Sample) -> List<Problem> {
  mappings = sample.writable_code else return [:unreadable(:mappings)]
  if rules.allow_writable_code { [] } else { mappings.map(name => Problem.writable_code(name)) }
}

fn file_problems(rules: Rules, thread: Thread) -> List<Problem> {
  forbidden = thread.open_files
    .filter(file => not rules.open_files.any(pattern => matches(pattern, file)))
    .map(file => Problem.open_file(file))
  if thread.has_unread_files { forbidden + [:unreadable(:open_files)] } else { forbidden }
}

// Without these, a thread can't be named, and its process may have been given the wrong role, or
// have children that go unseen.
fn tracking_problems(sample: Sample, thread: Thread) -> List<Problem> {
  var found = List<Problem>()
  if thread.status.name is none { found.push(:missing_field("Name")) }
  if sample.program is none { found.push(:unreadable(:program)) }
  if thread.children is none { found.push(:unreadable(:children)) }
  found
}
