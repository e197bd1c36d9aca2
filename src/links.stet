// Reads a thread's links in /proc, which the standard library has no call for. links.c implements
// this, and takes only numbers, so it can't be pointed at any other path.

pub type LinkError = missing | unreadable

pub port Links {
  program(pid: Int, thread: Int) readonly -> List<u8> fails LinkError
  descriptor(pid: Int, thread: Int, number: Int) readonly -> List<u8> fails LinkError
}
