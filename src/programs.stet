// Keeps each process's program the same until it execs. The path that /proc shows follows the file,
// so it also changes when that is replaced, removed or moved.
import ./links { FileId }
import ./sample { Image, ProcessId, Sample }

// What a process was running when it was first seen, or first seen after an exec.
data Program { path: Text, image: Image, has_yet_to_exec: Bool, launch_name: Text? }

pub type Programs {
  by_process: Map<ProcessId, Program> = Map(),
  by_image: Map<Image, Text> = Map(),
  by_file: Set<(FileId?, Text)> = Set(),
}

pub fn Programs.new() -> Programs { Programs {} }

// Returns the sample, with the path that its program was first seen with. Once an exec has been
// seen, it has no launch name.
pub fn Programs.follow(edit self, take sample: Sample) -> Sample {
  // The sample changes in no other way, and a program that can't be read stays a doubt.
  claim identical(result, Sample {
    ..old sample,
    program: result.program,
    launch_name: result.launch_name,
  })

  claim (result.program is none) == (old sample.program is none)

  shown = sample.program else return sample
  var launch_name = sample.launch_name
  if @by_process.get(sample.id) is some(known) {
    if not known.is_replaced_in(sample) {
      return Sample { ..sample, program: known.path, launch_name: known.launch_name }
    }

    launch_name = none
  }

  image = sample.image else return Sample { ..sample, launch_name }
  path = @inherited_path(sample, image) else @path_before_removal(image, shown)
  @by_process[sample.id] = Program {
    path,
    image,
    has_yet_to_exec: sample.has_yet_to_exec,
    launch_name,
  }

  @by_image[image] = path
  @by_file.add((image.file, path))
  Sample { ..sample, program: path, launch_name }
}

fn Program.is_replaced_in(self, sample: Sample) -> Bool {
  if sample.has_yet_to_exec { return false }
  @has_yet_to_exec or (sample.image is some(image) and image != @image)
}

// Whoever forked it may have exec'd since, or exited unseen. A parent that has the same image comes
// first, since two links to one file can give the same image where addresses aren't random.
fn Programs.inherited_path(self, sample: Sample, image: Image) -> Text? {
  if not sample.has_yet_to_exec { return none }
  if sample.origin is :child_of(id)
      and @by_process.get(id) is some(parent)
      and parent.image == image {
    return parent.path
  }

  @by_image.get(image)
}

// A process can still exec a file that's been removed, as /proc/self/exe.
fn Programs.path_before_removal(self, image: Image, shown: Str) -> Text {
  earlier: Text = shown.trim_suffix(" (deleted)")
  if @by_file.has((image.file, earlier)) { earlier } else { shown }
}
