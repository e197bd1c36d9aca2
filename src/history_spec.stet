// What a history has to say about its samples. The code in history.stet calls none of this, so that
// one slip can't change both.
part of history

spec fn meets_role(role: Role, stage: Stage, sample: Sample) -> Bool {
  opaque
  rules = if stage == :startup { role.startup } else { role.running }
  every thread in sample.threads { meets(rules, sample, thread) }
}

spec fn meets_roles(policy: Policy, roles: Set<Text>, stage: Stage, sample: Sample) -> Bool {
  not sample.threads.is_empty() and every title, role in policy.roles {
    if roles.has(title) { meets_role(role, stage, sample) }
  }
}

spec fn age_at(sample: Sample) -> Duration { sample.taken - sample.id.born }

spec fn shows_new_child(sample: Sample) -> Bool {
  sample.has_yet_to_exec and age_at(sample) < 100ms
}

// `before` is the program in the sample before. One that can't be read isn't a new one.
spec fn shows_new_program(sample: Sample, before: Text?) -> Bool {
  sample.program is not none and sample.program != before
}

// Whether its period would be over at this age, under the name of its program's file or the name
// that it was launched by.
spec fn first_name_has_run_out(policy: Policy, sample: Sample, age: Duration) -> Bool {
  (sample.program is some(path) and policy.has_run_out(name_of_file(path), sample.program, age))
    or (sample.launch_name is some(name) and policy.has_run_out(name, sample.program, age))
}

// The least that a pass says of each sample, whatever came before it. What came before can only
// bring the running rules forward, and no further than the policy's shortest period.
pub spec fn obeys(policy: Policy, sample: Sample) -> Bool {
  may_be_starting = not policy.has_run_out(sample.name, sample.program, age_at(sample))
  may_be_running = any _, role in policy.roles { age_at(sample) >= policy.period_of(role) }
  (may_be_starting and obeys_at(policy, :startup, sample))
    or (may_be_running and obeys_at(policy, :running, sample))
}

spec fn obeys_at(policy: Policy, stage: Stage, sample: Sample) -> Bool {
  every _, role in policy.roles {
    if role.is_for(sample.name, sample.program)
        or policy.has_no_role_for(sample.name, sample.program) {
      meets_role(role, stage, sample)
    }
  }
}

// In these, `samples` is all the samples of one process, in order.
// Whether the period that it had at the latest of them is over at this age.
spec fn is_out_of_time(policy: Policy, samples: [Sample], age: Duration) -> Bool {
  latest = samples.last() else return true
  earlier = samples[..samples.size - 1]
  starts_afresh = earlier.last() is none
    or (earlier.last() is some(previous)
      and shows_new_program(latest, previous.program)
      and (shows_new_child(previous) or not is_out_of_time(policy, earlier, age_at(previous))))
  policy.has_run_out(latest.name, latest.program, age)
    or if starts_afresh {
      first_name_has_run_out(policy, latest, age)
    } else {
      is_out_of_time(policy, earlier, age)
    }
}

// Whether the roles that it had after `earlier` still bind it in the next sample.
spec fn keeps_roles(policy: Policy, earlier: [Sample], next: Sample) -> Bool {
  is_past_grace(policy, earlier)
    and not (ends_as_new_child(earlier) and shows_new_program(next, earlier.last()?.program))
}

pub spec fn ends_as_new_child(samples: [Sample]) -> Bool {
  samples.last() is some(latest) and shows_new_child(latest)
}

pub spec fn is_held_to(policy: Policy, samples: [Sample], title: Text) -> Bool {
  latest = samples.last() else return false
  earlier = samples[..samples.size - 1]
  policy.assigns(title, latest.name, latest.program)
    or (keeps_roles(policy, earlier, latest) and is_held_to(policy, earlier, title))
}

pub spec fn counts_as_unknown(policy: Policy, samples: [Sample]) -> Bool {
  latest = samples.last() else return false
  earlier = samples[..samples.size - 1]
  policy.has_no_role_for(latest.name, latest.program)
    or (keeps_roles(policy, earlier, latest) and counts_as_unknown(policy, earlier))
}

pub spec fn origin_of(samples: [Sample]) -> Origin { samples.first()?.origin else :orphaned }

pub spec fn is_past_grace(policy: Policy, samples: [Sample]) -> Bool {
  samples.last() is some(latest) and is_out_of_time(policy, samples, age_at(latest))
}

spec fn stage_of(policy: Policy, samples: [Sample]) -> Stage {
  if is_past_grace(policy, samples) { :running } else { :startup }
}

spec fn latest_meets(policy: Policy, samples: [Sample], stage: Stage) -> Bool {
  latest = samples.last() else return false
  not latest.threads.is_empty() and every title, role in policy.roles {
    if is_held_to(policy, samples, title) { meets_role(role, stage, latest) }
  }
}

spec fn kept_rules(policy: Policy, samples: [Sample]) -> Bool {
  if samples.is_empty() { return true }
  kept_rules(policy, samples[..samples.size - 1])
    and latest_meets(policy, samples, stage_of(policy, samples))
}

pub spec fn earns_pass(policy: Policy, samples: [Sample]) -> Bool {
  kept_rules(policy, samples) and latest_meets(policy, samples, :running)
}

// This history is what those samples lead to.
pub spec fn History.follows(self, policy: Policy, samples: [Sample]) -> Bool {
  opaque
  @samples == samples.size
    and @origin == origin_of(samples)
    and @is_unknown == counts_as_unknown(policy, samples)
    and @is_new_child == ends_as_new_child(samples)
    and @program == samples.last()?.program
    and (samples.is_empty() or @has_grace_after(policy, samples))
    and (@stage == :running) == is_past_grace(policy, samples)
    and @findings.is_empty() == kept_rules(policy, samples)
    and @meets_running_rules == latest_meets(policy, samples, :running)
    and every title: Text { @roles.has(title) == is_held_to(policy, samples, title) }
}

spec fn History.has_grace_after(self, policy: Policy, samples: [Sample]) -> Bool {
  @has_fitting_grace(policy)
    and every age: Duration { (age >= @grace) == is_out_of_time(policy, samples, age) }
}

// Its period is some role's, and is no longer than its name and program allow.
pub spec fn History.has_fitting_grace(self, policy: Policy) -> Bool {
  policy.has_period(@grace) and every age: Duration {
    if policy.has_run_out(@name, @program, age) { age >= @grace }
  }
}

// This history is `previous` with one more sample. No finding is forgotten, and none is made up.
pub spec fn History.extends(self, previous: History, policy: Policy, sample: Sample) -> Bool {
  @samples == previous.samples + 1
    and @origin == (if previous.samples == 0 { sample.origin } else { previous.origin })
    and @is_new_child == shows_new_child(sample)
    and @has_next_grace(previous, policy, sample)
    and @findings.is_empty()
      == (previous.findings.is_empty() and meets_roles(policy, @roles, @stage, sample))
    and @meets_running_rules == meets_roles(policy, @roles, :running, sample)
    and @has_next_roles(previous, policy, sample)
}

spec fn History.has_next_grace(self, previous: History, policy: Policy, sample: Sample) -> Bool {
  starts_afresh = previous.samples == 0
    or ((previous.stage == :startup or previous.is_new_child)
      and shows_new_program(sample, previous.program))
  @program == sample.program
    and (@stage == :startup) == (age_at(sample) < @grace)
    and @has_fitting_grace(policy)
    and every age: Duration {
      (age >= @grace)
        == (policy.has_run_out(sample.name, sample.program, age)
          or if starts_afresh {
            first_name_has_run_out(policy, sample, age)
          } else {
            age >= previous.grace
          })
    }
}

spec fn History.has_next_roles(self, previous: History, policy: Policy, sample: Sample) -> Bool {
  keeps_old = previous.stage == :running
    and not (previous.is_new_child and shows_new_program(sample, previous.program))
  is_unknown =
    policy.has_no_role_for(sample.name, sample.program) or (keeps_old and previous.is_unknown)
  @is_unknown == is_unknown and every title: Text {
    @roles.has(title)
      == (policy.assigns(title, sample.name, sample.program)
        or (keeps_old and previous.roles.has(title)))
  }
}

pub proof fn still_follows(
  previous: History,
  history: History,
  policy: Policy,
  earlier: [Sample],
  sample: Sample,
) {
  require previous.follows(policy, earlier), history.extends(previous, policy, sample)

  claim history.follows(policy, earlier + [sample])
}
