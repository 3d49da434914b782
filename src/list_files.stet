// Reads the setter's lists a part at a time, on all cores.
import cli
import cores
import io
import ./listing { Listing }
import ./lists { ListKind, Part, read_part }
import ./problems { BadInput, complain }
import ./sieve { Sieve }
import ./watch { Watch }

// A line of abbreviations takes far longer to read than a line of words.
table part_size(kind: ListKind) -> Int {
  :words         => 128 * 1024
  :abbreviations => 8 * 1024
}

// A list is read whole if it's small, if it's a pipe, or if this many are open already.
const largest_read_whole = 128 * 1024
const most_open_files = 64

// An open file has the size that it had when it was opened.
type Contents = open(io.File, Size) | whole(List<u8>)

type ListFile { name: Text, kind: ListKind, contents: Contents }

fn ListFile.size(self) -> Size {
  match @contents {
    :open(_, size) => size
    :whole(bytes) => bytes.size
  }
}

// The lists that have been opened, in order.
pub type ListFiles { files: List<ListFile> = [] }

pub fn ListFiles.new() -> ListFiles { ListFiles {} }

pub fn ListFiles.size(self) -> Int { @files.sum(list => list.size()) }

// The list is watched from before it's opened, so that no write is missed.
pub fn ListFiles.open(edit self, kind: ListKind, named: cli.File, edit watch: Watch) {
  watch.add(named)
  file = io.open(named.path())
  stat = file.stat()
  open_count = @files.count(list => list.contents is :open(_, _))
  is_large = stat.kind is :file and stat.size > largest_read_whole
  contents: Contents = if is_large and open_count < most_open_files {
    :open(file, stat.size)
  } else {
    :whole(file.read_all())
  }

  @files.push(ListFile { name: named.text(), kind, contents })
}

// Adds the list's bytes from `start` up to `end`, or to its own end.
fn ListFile.append_to(self, edit text: List<u8>, start: Size, end: Size) {
  size = min(end, @size()) - start
  match @contents {
    :whole(bytes) => text.extend(bytes[start..start + size])
    :open(file, _) => {
      text.grow_by(size, 0)
      count = file.read_at(start, edit text.last_items(size))
      if count < size { fail file.error(:changed) }
    }
  }
}

// Reads the lines that start in `start..end`.
fn ListFile.read(self, sieve: Sieve, start: Size, end: Size) -> Part {
  // The byte before them says whether a line starts at `start`.
  first = max(start - 1, 0)
  var text = List<u8>(), spare = 256
  text.reserve_exact(end - first + 2 * spare)
  @append_to(edit text, first, end + spare)

  own_size = min(end, @size()) - first
  var from = text[..own_size].find_or_end('\n') + 1
  if start == 0 {
    from = if text.starts_with("\u{feff}") { 3 } else { 0 }
  }

  if from >= own_size { return Part.new() }

  while not text[own_size - 1..].has('\n') and first + text.size < @size() {
    spare *= 2
    @append_to(edit text, first + text.size, end + spare)
  }

  text.truncate(own_size + text[own_size - 1..].find_or_end('\n'))
  if text.last() != '\n' { text.push('\n') }
  read_part(sieve, @kind, text, from)
}

// A part of one list.
data Job { file: Size, start: Size, end: Size }

// The entries so far, and the lines so far of the list that's under way.
data Progress {
  listing: Listing = Listing.new(),
  line_count: Int = 0,
  skipped_count: Int = 0,
  first_skipped: Int? = none,
}

// Fails and warns as `read` does, but keeps no entry.
pub fn ListFiles.fail_if_bad(self) { _ = @read(Sieve.for_answers([])) }

// Warns of each list's skipped entries, and fails at the first bad line.
pub fn ListFiles.read(self, sieve: Sieve) -> Listing {
  var jobs = List<Job>()
  for file, list in @files {
    step = part_size(list.kind)
    for start in 0..list.size() by step { jobs.push(Job { file, start, end: start + step }) }
  }

  progress = cores.fold(
    jobs,
    :in_order,
    Progress {},
    job => (job, @files[job.file].read(sieve, job.start, job.end)),
    (edit progress, take done) => {
      (job, part) = done
      list = @files[job.file]
      parts_left = max(list.size() - job.end, 0).ceil_div(part_size(list.kind))
      progress.add(list.name, part, parts_left)
      if parts_left == 0 { progress.end_list(list.name) }
    },
  )

  take progress.listing
}

fn Progress.add(edit self, name: Str, part: Part, parts_left: Size) {
  if part.problem is some(problem) {
    fail BadInput { message: "{name}:{@line_count + part.line_count}: {problem.message}" }
  }

  @first_skipped = @first_skipped else part.first_skipped.map(line => @line_count + line)
  @skipped_count += part.skipped_count
  @line_count += part.line_count
  @listing.append(part.listing, parts_left)
}

fn Progress.end_list(edit self, name: Str) {
  if @first_skipped.take() is some(first) {
    count = @skipped_count.with_noun("entry", "entries")
    complain("{name}: skipped {count} not written with A to Z, starting at line {first}")
  }

  (@line_count, @skipped_count) = (0, 0)
}
