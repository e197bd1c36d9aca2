// What a service has promised: the rules for each role, at each stage of a process's life.
import error
import json { Json }
import time
import ./capabilities { Capability }
import ./naming { max_name_bytes }

// Matches exactly this text, or if it ends in *, any text that starts with the rest.
pub type Pattern = Text where is_pattern(it), "can't be empty, and can only have a * at its end"

// A longer pattern would never match a process's name.
pub type NamePattern = Pattern
  where it.trim_suffix("*").size <= max_name_bytes, "can't be over 15 bytes"

pub type Span = time.Milliseconds where it >= 0s, "can't be negative"
pub type Percent = Int where 0 <= it <= 100
pub type Count = Int where it >= 0, "can't be negative"
pub type Stage = startup | running

// Every default is the strict choice, so a rule that's left out allows nothing.
pub data Rules {
  allow_new_privs: Bool = false,
  min_seccomp_filters: u32 = 1,
  allow_root_user: Bool = false,
  allow_root_group: Bool = false,
  capabilities: List<Capability> = [],
  bounding_set: List<Capability> = [],
  allow_writable_code: Bool = false,
  open_files: List<Pattern> = [],
}

pub const unrestricted = Rules {
  allow_new_privs: true,
  min_seccomp_filters: 0,
  allow_root_user: true,
  allow_root_group: true,
  capabilities: [:everything],
  bounding_set: [:everything],
  allow_writable_code: true,
  open_files: ["*"],
}

pub data Role {
  name: NamePattern? = none,
  program: Pattern? = none,
  grace: Span? = none,  // In place of the policy's.
  min_seen: Count = 0,
  max_running: Count? = none,
  may_start: List<Text>? = none,  // The roles that its children may have, or none for any.
  startup: Rules = unrestricted,
  running: Rules,
} where name is not none or program is not none, "needs a name or a program to match"

pub data Policy {
  grace: Span,
  max_gap: Span = 100ms,
  min_coverage_percent: Percent = 90,
  roles: Map<Text, Role>,
} where not roles.is_empty(), "needs at least one role"

pub Role is Json { grace as "grace_ms" }

pub Policy is Json {
  grace as "grace_ms"
  max_gap as "max_gap_ms"
}

// Rejects unknown fields, so that a misspelled rule isn't ignored.
pub fn parse(text: [u8]) -> Policy {
  policy = json.decode_strict<Policy>(text)
  for _, role in policy.roles {
    titles = role.may_start else continue
    if titles.first_where(title => not policy.roles.has(title)) is some(missing) {
      fail error.other("may_start lists {missing}, but no role has that title")
    }
  }

  policy
}

fn is_pattern(text: Str) -> Bool { not text.is_empty() and not text.trim_suffix("*").has('*') }

// Claims use these spec functions, and not the code below, so that a slip there can't change both.
pub spec fn describes(pattern: [u8], text: [u8]) -> Bool {
  if pattern.last() == '*' {
    pattern[..pattern.size - 1].is_prefix_of(text)
  } else {
    pattern == text
  }
}

pub spec fn Role.is_for(self, name: Str, program: Text?) -> Bool {
  (@name is none or (@name is some(pattern) and describes(pattern, name)))
    and (@program is none
      or (@program is some(wanted) and program is some(path) and describes(wanted, path)))
}

pub spec fn Role.permits(self, title: Text) -> Bool {
  @may_start is none or (@may_start is some(allowed) and allowed.has(title))
}

pub spec fn Policy.has_no_role_for(self, name: Str, program: Text?) -> Bool {
  every _, role in @roles { not role.is_for(name, program) }
}

pub spec fn Policy.assigns(self, title: Str, name: Str, program: Text?) -> Bool {
  @roles.get(title) is some(role)
    and (role.is_for(name, program) or @has_no_role_for(name, program))
}

pub spec fn Policy.period_of(self, role: Role) -> Duration { role.grace else @grace }

pub spec fn Policy.has_period(self, period: Duration) -> Bool {
  any _, role in @roles { @period_of(role) == period }
}

// Whether the period of any role that goes with this name and program is over at this age.
pub spec fn Policy.has_run_out(self, name: Str, program: Text?, age: Duration) -> Bool {
  any _, role in @roles {
    (role.is_for(name, program) or @has_no_role_for(name, program)) and age >= @period_of(role)
  }
}

pub fn matches(pattern: Str, text: Str) -> Bool {
  claim result == describes(pattern, text)

  if pattern.strip_suffix("*") is some(prefix) { text.starts_with(prefix) } else { text == pattern }
}

// `program` is none if it couldn't be read, and then no pattern matches it.
pub fn Role.fits(self, name: Str, program: Text?) -> Bool {
  claim result == @is_for(name, program)

  if @name is some(pattern) and not matches(pattern, name) { return false }
  wanted = @program else return true
  program is some(path) and matches(wanted, path)
}

pub fn Role.rules(self, stage: Stage) -> read Rules {
  match stage {
    :startup => @startup
    :running => @running
  }
}

pub fn Role.allows_child(self, child_roles: Set<Text>) -> Bool {
  claim result == every title: Text {
    if child_roles.has(title) { @permits(title) }
  }

  allowed = @may_start else return true
  Set.of(allowed).has_all(child_roles)
}

pub fn Policy.knows(self, name: Str, program: Text?) -> Bool {
  @roles.any((_, role) => role.fits(name, program))
}

// Returns the roles whose rules a process has to meet: those that it fits, or else all of them.
pub fn Policy.roles_for(self, name: Str, program: Text?) -> Set<Text> {
  claim every title: Text { result.has(title) == @assigns(title, name, program) }

  is_unknown = not @knows(name, program)
  var titles = Set<Text>()
  for title, role in @roles {
    if is_unknown or role.fits(name, program) { titles.add(title) }
  }

  titles
}

// Returns the shortest period among the roles that go with this name and program.
pub fn Policy.grace_for(self, name: Str, program: Text?) -> Duration {
  claim every age: Duration { (age >= result) == @has_run_out(name, program, age) }
  claim @has_period(result)

  is_unknown = not @knows(name, program)
  var shortest: Duration? = none
  for _, role in @roles {
    invariant if shortest is some(least) {
      any _, owner in @roles {
        (is_unknown or owner.is_for(name, program)) and @period_of(owner) == least
      }
    }

    invariant every title, done in @roles {
      if not _rest.has(title) and (is_unknown or done.is_for(name, program)) {
        shortest is some(least) and least <= @period_of(done)
      }
    }

    if is_unknown or role.fits(name, program) {
      period = @role_grace(role)
      shortest = min(shortest else period, period)
    }
  }

  shortest else panic("a policy has at least one role")
}

pub fn Policy.role_grace(self, role: Role) -> Duration { role.grace else @grace }

pub fn stage_at(age: Duration, grace: Duration) -> Stage {
  if age < grace { :startup } else { :running }
}
