// Reads a thread's privileges from the text of /proc/PID/task/TID/status.
import codec

// A set of capabilities, with one bit for each, as the kernel numbers them.
pub type Mask = u64

pub type Seccomp = disabled | strict | filter

pub table CapabilitySet | field: Str {
  inheritable           | "CapInh"
  permitted             | "CapPrm"
  effective             | "CapEff"
  bounding              | "CapBnd"
  ambient               | "CapAmb"
}

// A field is none if it's missing, repeated or malformed.
pub data Status {
  name: Text? = none,
  no_new_privs: Bool? = none,
  seccomp: Seccomp? = none,
  filters: u32? = none,
  users: List<u32>? = none,   // The real, effective, saved and file system IDs.
  groups: List<u32>? = none,  // The same four.
  extra_groups: List<u32>? = none,
  inheritable: Mask? = none,
  permitted: Mask? = none,
  effective: Mask? = none,
  bounding: Mask? = none,
  ambient: Mask? = none,
}

pub fn Status.capabilities(self, set: CapabilitySet) -> Mask? {
  match set {
    :inheritable => @inheritable
    :permitted => @permitted
    :effective => @effective
    :bounding => @bounding
    :ambient => @ambient
  }
}

spec fn has_one_line(lines: [[u8]], name: Str) -> Bool {
  opaque
  lines.count(line => (name.bytes + ":\t".bytes).is_prefix_of(line)) == 1
}

pub fn parse(text: [u8]) -> Status {
  // No field has a value without a line of its own.
  spec all_lines = text.parts('\n')
  claim result.name is none or has_one_line(all_lines, "Name")
  claim result.no_new_privs is none or has_one_line(all_lines, "NoNewPrivs")
  claim result.seccomp is none or has_one_line(all_lines, "Seccomp")
  claim result.filters is none or has_one_line(all_lines, "Seccomp_filters")
  claim result.users is none or has_one_line(all_lines, "Uid")
  claim result.groups is none or has_one_line(all_lines, "Gid")
  claim result.extra_groups is none or has_one_line(all_lines, "Groups")
  claim result.inheritable is none or has_one_line(all_lines, "CapInh")
  claim result.permitted is none or has_one_line(all_lines, "CapPrm")
  claim result.effective is none or has_one_line(all_lines, "CapEff")
  claim result.bounding is none or has_one_line(all_lines, "CapBnd")
  claim result.ambient is none or has_one_line(all_lines, "CapAmb")

  // Only LF ends a line. The kernel escapes it in a thread's name, but leaves a CR as it is.
  lines = text.split('\n').list()
  Status {
    name: field(lines, "Name").map(name => name.utf8_lossy()),
    no_new_privs: flag(lines, "NoNewPrivs"),
    seccomp: seccomp_mode(lines),
    filters: number(lines, "Seccomp_filters"),
    users: four_ids(lines, "Uid"),
    groups: four_ids(lines, "Gid"),
    extra_groups: ids(lines, "Groups"),
    inheritable: mask(lines, :inheritable),
    permitted: mask(lines, :permitted),
    effective: mask(lines, :effective),
    bounding: mask(lines, :bounding),
    ambient: mask(lines, :ambient),
  }
}

fn field(lines: [[u8]], name: Str) -> [u8]? {
  claim result is none or has_one_line(lines, name)

  prefix = "{name}:\t"
  if lines.count(line => line.starts_with(prefix)) != 1 { return none }
  at = try lines.find_where(line => line.starts_with(prefix))
  lines[at][prefix.size..]
}

fn decimal(digits: [u8]) -> u32? { u32.of(try digits.to_u64()) }
fn number(lines: [[u8]], name: Str) -> u32? { decimal(try field(lines, name)) }

fn flag(lines: [[u8]], name: Str) -> Bool? {
  match try number(lines, name) {
    0 => false
    1 => true
    else => none
  }
}

fn seccomp_mode(lines: [[u8]]) -> Seccomp? {
  match try number(lines, "Seccomp") {
    0 => :disabled
    1 => :strict
    2 => :filter
    else => none
  }
}

fn ids(lines: [[u8]], name: Str) -> List<u32>? {
  claim result is none or has_one_line(lines, name)

  var found = List<u32>()
  for word in (try field(lines, name)).words() { found.push(try decimal(word)) }
  found
}

fn four_ids(lines: [[u8]], name: Str) -> List<u32>? {
  found = try ids(lines, name)
  if found.size == 4 { found } else { none }
}

fn mask(lines: [[u8]], set: CapabilitySet) -> Mask? {
  claim result is none or has_one_line(lines, set.field)

  digits = try field(lines, set.field)

  // A mask that was cut short would read as fewer capabilities.
  if digits.size == 16 { (try codec.from_hex(digits)).be64(0) } else { none }
}
