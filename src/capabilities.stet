// Linux capabilities, by the names that a policy and a report use.
import json { Json }
import ./status { Mask }

// A capability's position here is its number in the kernel, so keep them in this order.
pub type Capability =
  | chown
  | dac_override
  | dac_read_search
  | fowner
  | fsetid
  | kill
  | setgid
  | setuid
  | setpcap
  | linux_immutable
  | net_bind_service
  | net_broadcast
  | net_admin
  | net_raw
  | ipc_lock
  | ipc_owner
  | sys_module
  | sys_rawio
  | sys_chroot
  | sys_ptrace
  | sys_pacct
  | sys_admin
  | sys_boot
  | sys_nice
  | sys_resource
  | sys_time
  | sys_tty_config
  | mknod
  | lease
  | audit_write
  | audit_control
  | setfcap
  | mac_override
  | mac_admin
  | syslog
  | wake_alarm
  | block_suspend
  | audit_read
  | perfmon
  | bpf
  | checkpoint_restore
  | everything  // Includes those that a later kernel adds.

pub Capability is Json { everything as "*" }

// The numbers come from linux/capability.h, and mustn't be worked out from the order above.
spec fn Capability.covers(self, number: Int) -> Bool {
  match self {
    :chown => number == 0
    :dac_override => number == 1
    :dac_read_search => number == 2
    :fowner => number == 3
    :fsetid => number == 4
    :kill => number == 5
    :setgid => number == 6
    :setuid => number == 7
    :setpcap => number == 8
    :linux_immutable => number == 9
    :net_bind_service => number == 10
    :net_broadcast => number == 11
    :net_admin => number == 12
    :net_raw => number == 13
    :ipc_lock => number == 14
    :ipc_owner => number == 15
    :sys_module => number == 16
    :sys_rawio => number == 17
    :sys_chroot => number == 18
    :sys_ptrace => number == 19
    :sys_pacct => number == 20
    :sys_admin => number == 21
    :sys_boot => number == 22
    :sys_nice => number == 23
    :sys_resource => number == 24
    :sys_time => number == 25
    :sys_tty_config => number == 26
    :mknod => number == 27
    :lease => number == 28
    :audit_write => number == 29
    :audit_control => number == 30
    :setfcap => number == 31
    :mac_override => number == 32
    :mac_admin => number == 33
    :syslog => number == 34
    :wake_alarm => number == 35
    :block_suspend => number == 36
    :audit_read => number == 37
    :perfmon => number == 38
    :bpf => number == 39
    :checkpoint_restore => number == 40
    :everything => true
  }
}

spec fn allows(capabilities: [Capability], number: Int) -> Bool {
  any capability in capabilities { capability.covers(number) }
}

pub spec fn allows_all(capabilities: [Capability], held: Mask) -> Bool {
  opaque
  every number in 0..64 {
    if has_bit(held, number) { allows(capabilities, number) }
  }
}

// Returns the capabilities that are held but not allowed.
pub fn excess(held: Mask, allowed: [Capability]) -> Mask {
  claim every number in 0..64 {
    has_bit(result, number) == (has_bit(held, number) and not allows(allowed, number))
  }

  claim (result == 0) == allows_all(allowed, held)

  held & ~mask_of(allowed)
}

fn mask_of(capabilities: [Capability]) -> Mask {
  claim every number in 0..64 { has_bit(result, number) == allows(capabilities, number) }

  var mask: Mask = 0
  for capability in capabilities {
    mask |= if capability is :everything { ~u64(0) } else { u64(1) << Int(capability) }
  }

  mask
}

// A capability that's newer than this program is shown by its number.
pub fn names_of(mask: Mask) -> List<Text> {
  var names = List<Text>()
  for bit in 0..64 {
    if ((mask >> bit) & 1) == 0 { continue }
    names.push(
      if bit < Int(Capability.everything) { "{Capability.all[bit].name}" } else { "{bit}" }
    )
  }

  names
}

expect mask_of([]) == 0
expect mask_of([:chown, :net_bind_service, :sys_admin]) == 0x20_0401
expect mask_of([:everything]) == 0xffff_ffff_ffff_ffff
expect names_of(0x300_0000_0400) == ["net_bind_service", "checkpoint_restore", "41"]
expect excess(0x3000, [:net_admin]) == 0x2000 and names_of(0x2000) == ["net_raw"]

test "a policy allows a capability by the name that a report gives it" {
  mask = u64(1) << each(0..=40)
  expect mask_of([json.decode<Capability>(json.quote(names_of(mask)[0]))]) == mask
}
