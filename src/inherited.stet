// Finds the restrictions that the service gets from the auditor. They count toward a pass, but
// /proc can't show who set them, so the report has to name them.
import ./checks { Restriction, is_not_root, is_within, meets, meets_rule }
import ./policy { Policy, Rules }
import ./sample { Sample, Thread }
import ./status { Status }

// These rules demand the restriction, and the auditor's status shows that it's already in force.
spec fn is_given(restriction: Restriction, rules: Rules, own: Status) -> Bool {
  match restriction {
    :no_new_privs => not rules.allow_new_privs and own.no_new_privs == true
    :user => not rules.allow_root_user and is_not_root(own.users)
    :group =>
      not rules.allow_root_group and is_not_root(own.groups) and is_not_root(own.extra_groups)
    :capabilities => not rules.capabilities.has(:everything)
      and is_within(own.inheritable, rules.capabilities)
      and is_within(own.permitted, rules.capabilities)
      and is_within(own.effective, rules.capabilities)
      and is_within(own.ambient, rules.capabilities)
    :bounding_set =>
      not rules.bounding_set.has(:everything) and is_within(own.bounding, rules.bounding_set)
  }
}

pub spec fn is_inherited(restriction: Restriction, policy: Policy, own: Status) -> Bool {
  any _, role in policy.roles { is_given(restriction, role.running, own) }
}

// `own` is the auditor's status at the launch.
pub fn restrictions(policy: Policy, own: Status) -> List<Restriction> {
  claim every restriction: Restriction {
    result.has(restriction) == is_inherited(restriction, policy, own)
  }

  // Whatever the policy says, the service is never said to have got what the auditor lacks.
  claim if result.has(:no_new_privs) { own.no_new_privs == true }
  claim if result.has(:user) { own.users is some(ids) and not ids.has(0) }
  claim if result.has(:group) {
    own.groups is some(ids) and own.extra_groups is some(extra) and not (ids + extra).has(0)
  }

  Restriction.all.filter(
    restriction => policy.roles.any(
      (_, role) => demands(role.running, restriction) and meets_rule(role.running, own, restriction)
    )
  )
}

// Nobody passes unwarned: if a thread meets a role's running rules with the status that it was
// handed, the report names all that those rules demand.
pub proof fn none_is_left_out(policy: Policy, title: Text, sample: Sample, thread: Thread) {
  claim if policy.roles.get(title) is some(role) and meets(role.running, sample, thread) {
    named = restrictions(policy, thread.status)
    rules = role.running
    (rules.allow_new_privs or named.has(:no_new_privs))
      and (rules.allow_root_user or named.has(:user))
      and (rules.allow_root_group or named.has(:group))
      and (rules.capabilities.has(:everything) or named.has(:capabilities))
      and (rules.bounding_set.has(:everything) or named.has(:bounding_set))
  }
}

fn demands(rules: Rules, restriction: Restriction) -> Bool {
  match restriction {
    :no_new_privs => not rules.allow_new_privs
    :user => not rules.allow_root_user
    :group => not rules.allow_root_group
    :capabilities => not rules.capabilities.has(:everything)
    :bounding_set => not rules.bounding_set.has(:everything)
  }
}
