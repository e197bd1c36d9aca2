// Reads and compares threads' links in /proc, which the standard library has no calls for. links.c
// implements this, and takes only numbers, so it can't be pointed at any other path.

pub type LinkError = missing | unreadable

pub data FileId { device: u64, inode: u64 }

pub port Links {
  program(pid: Int, thread: Int) readonly -> List<u8> fails LinkError
  program_file(pid: Int, thread: Int) readonly -> FileId fails LinkError
  descriptor(pid: Int, thread: Int, number: Int) readonly -> List<u8> fails LinkError

  // Whether two threads have one table of descriptors. It's false if the kernel won't say.
  share_descriptors(thread: Int, other: Int) readonly -> Bool
}
