// How the kernel names a process, and a file that's been removed.

// It cuts a process's name to this size.
pub const max_name_bytes = 15

// The name that a process gets from an exec of this path, before it can choose another.
pub fn name_given_by_exec(path: Str) -> Text {
  (whole, last_part) = path.cut_last('/')
  (last_part else whole).bytes.first_items(max_name_bytes).utf8_lossy()
}

// The name that a process would have got from its program's own file, and not from a link or a
// script. `program` is a path that /proc has shown.
pub fn name_of_file(program: Str) -> Text { name_given_by_exec(without_deleted_mark(program)) }

// /proc adds the mark to a path once its file has been removed or replaced.
pub fn without_deleted_mark(shown: Str) -> Str { shown.trim_suffix(" (deleted)") }
