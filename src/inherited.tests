import ./capabilities { Capability }
import ./examples { confined }
import ./policy { Role, unrestricted }
import ./status { Mask }

const every_capability: Mask = 0x1ff_ffff_ffff

const root_shell = Status {
  ..confined,
  no_new_privs: false,
  seccomp: :disabled,
  filters: 0,
  users: [0, 0, 0, 0],
  groups: [0, 0, 0, 0],
  permitted: every_capability,
  effective: every_capability,
  bounding: every_capability,
}

const container = Status {
  ..root_shell,
  no_new_privs: true,
  permitted: 0,
  effective: 0,
  bounding: 0,
}

fn named(own: Status, roles: [Rules]) -> List<Restriction> {
  var titled = Map<Text, Role>()
  for at, running in roles { titled["role {at}"] = Role { name: "absent", running } }
  restrictions(Policy { grace: 0s, roles: titled }, own)
}

test "names all five in order, and never a filter" {
  expect named(confined, [Rules {}]) == [:no_new_privs, :user, :group, :capabilities, :bounding_set]
}

test "a hardened container hands down three, and a root shell none" {
  rules = Rules { allow_root_user: true, allow_root_group: true }
  expect named(container, [rules]) == [:no_new_privs, :capabilities, :bounding_set]
  expect named(container, [
    Rules { ..rules, capabilities: [:everything], bounding_set: [:everything] },
  ]) == [:no_new_privs]
  expect named(root_shell, [rules, Rules {}]) == []
}

test "it's enough that the auditor meets one role's rule" {
  own = Status {
    ..confined,
    no_new_privs: false,
    inheritable: 0x400,
    permitted: 0x400,
    effective: 0x400,
    ambient: 0x400,
    bounding: every_capability,
  }

  web = Rules { capabilities: [:net_bind_service] }
  decoder = Rules {}
  expect named(own, [web, decoder]) == [:user, :group, :capabilities]
  expect named(own, [decoder, web]) == [:user, :group, :capabilities]
  expect named(own, [decoder]) == [:user, :group]
}

test "the role that demands a restriction has to be the one whose rule is met" {
  expect named(root_shell, [unrestricted, Rules {}]) == []
}

test "each is named for its own rule alone" {
  (rules, restriction) = each(
    (Rules { ..unrestricted, allow_new_privs: false }, Restriction.no_new_privs),
    (Rules { ..unrestricted, allow_root_user: false }, Restriction.user),
    (Rules { ..unrestricted, allow_root_group: false }, Restriction.group),
    (Rules { ..unrestricted, capabilities: [:chown] }, Restriction.capabilities),
    (Rules { ..unrestricted, bounding_set: [:chown] }, Restriction.bounding_set),
  )
  expect named(confined, [unrestricted, rules]) == [restriction]
}

test "a list restricts unless it has a * somewhere, however long it is" {
  all_by_name = Capability.all.filter(capability => capability is not :everything)
  rules = Rules { ..unrestricted, capabilities: all_by_name, bounding_set: [:chown, :everything] }
  expect named(root_shell, [rules]) == [:capabilities]
}

test "startup rules play no part" {
  role = Role { name: "a", startup: Rules {}, running: unrestricted }
  expect restrictions(Policy { grace: 1s, roles: Map.of_pairs([("a", role)]) }, confined) == []
}

test "one that's broken or unreadable in any part isn't named, and the rest still are" {
  (broken, unread, restriction) = each(
    (
      Status { ..confined, no_new_privs: false },
      Status { ..confined, no_new_privs: none },
      Restriction.no_new_privs,
    ),
    (
      Status { ..confined, users: [9, 9, 0, 9] },
      Status { ..confined, users: none },
      Restriction.user,
    ),
    (
      Status { ..confined, groups: [0, 9, 9, 9] },
      Status { ..confined, groups: none },
      Restriction.group,
    ),
    (
      Status { ..confined, extra_groups: [4, 0] },
      Status { ..confined, extra_groups: none },
      Restriction.group,
    ),
    (
      Status { ..confined, inheritable: 1 },
      Status { ..confined, inheritable: none },
      Restriction.capabilities,
    ),
    (
      Status { ..confined, permitted: 1 },
      Status { ..confined, permitted: none },
      Restriction.capabilities,
    ),
    (
      Status { ..confined, effective: 1 },
      Status { ..confined, effective: none },
      Restriction.capabilities,
    ),
    (
      Status { ..confined, ambient: 1 },
      Status { ..confined, ambient: none },
      Restriction.capabilities,
    ),
    (
      Status { ..confined, bounding: 1 },
      Status { ..confined, bounding: none },
      Restriction.bounding_set,
    ),
  )
  expect named(each(broken, unread), [Rules {}])
    == Restriction.all.filter(other => other != restriction)
}
