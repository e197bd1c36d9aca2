// Linux capabilities, by the names that a policy and a report use.
import json { Json }
import ./status { Mask }

// A capability's position here is its number in the kernel, so keep them in this order.
pub type Capability =
  | chown
  | dac_override
  | dac_read_search
  | fowner
  | fsetid
  | kill
  | setgid
  | setuid
  | setpcap
  | linux_immutable
  | net_bind_service
  | net_broadcast
  | net_admin
  | net_raw
  | ipc_lock
  | ipc_owner
  | sys_module
  | sys_rawio
  | sys_chroot
  | sys_ptrace
  | sys_pacct
  | sys_admin
  | sys_boot
  | sys_nice
  | sys_resource
  | sys_time
  | sys_tty_config
  | mknod
  | lease
  | audit_write
  | audit_control
  | setfcap
  | mac_override
  | mac_admin
  | syslog
  | wake_alarm
  | block_suspend
  | audit_read
  | perfmon
  | bpf
  | checkpoint_restore
  | everything  // Includes those that a later kernel adds.

pub Capability is Json { everything as "*" }

pub fn mask_of(capabilities: [Capability]) -> Mask {
  var mask: Mask = 0
  for capability in capabilities {
    mask |= if capability is :everything { ~u64(0) } else { u64(1) << Int(capability) }
  }

  mask
}

// A capability that's newer than this program is shown by its number.
pub fn names_of(mask: Mask) -> List<Text> {
  var names = List<Text>()
  for bit in 0..64 {
    if ((mask >> bit) & 1) == 0 { continue }
    names.push(
      if bit < Int(Capability.everything) { "{Capability.all[bit].name}" } else { "{bit}" }
    )
  }

  names
}

expect mask_of([]) == 0
expect mask_of([:chown, :net_bind_service, :sys_admin]) == 0x20_0401
expect mask_of([:everything]) == 0xffff_ffff_ffff_ffff
expect names_of(0x300_0000_0400) == ["net_bind_service", "checkpoint_restore", "41"]
