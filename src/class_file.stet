// Keeps the class on disk. Each save replaces the whole file, so a crash leaves the old or the new.
import cli
import file_changes { Snapshot }
import file_details
import io
import ./class_text { Saved }
import ./classroom { Classroom, Pupil }

// A run that has just saved gets this long to lock its new file, before a newcomer tries to. If
// it's slower than that, it's the one that stops, and still nothing is lost.
const head_start = 50ms

// `text` and `pupils` are as they were last read or saved. `locked` keeps other runs out.
pub type ClassFile {
  path: Path,
  locked: io.File,
  text: Text,
  pub readonly pupils: List<Pupil>,
  pub readonly dropped: Dropped? = none,
}

// The stale entries that were removed as the class was opened, and the file that still has them.
pub data Dropped { entries: List<Saved>, copy_name: Text }

pub data NotCopied { cause: io.Error }

// Fills an empty classroom from the file, which is made if it's missing.
pub fn ClassFile.open(named: cli.File, edit classroom: Classroom, drops_stale: Bool) -> ClassFile {
  // The file isn't replaced until it's been copied, and no later save can drop an entry uncopied.
  claim before ClassFile.save { file_details.copy_new(named.path(), _) returned _ }
  claim if succeeds {
    any class_text.load(_, _, _) returned stale {
      if stale.is_empty() {
        result.dropped is none
      } else {
        result.dropped?.entries == stale and file_details.copy_new(named.path(), _) returned _
      }
    }
  }

  path = named.path()
  locked = io.open_to_write(path)
  _ = Timer.sleep(head_start)
  lock(locked, path)
  text = locked.read_all().into_text() else fail locked.error(:not_utf8)
  stale = class_text.load(edit classroom, text, drops_stale)
  var file = ClassFile { path, locked, text, pupils: classroom.pupils }
  if not stale.is_empty() {
    copy_name = copy_beside(named) catch cause { fail NotCopied { cause } }
    file.dropped = Dropped { entries: stale, copy_name }
    file.save(classroom)
  }

  file
}

// Copies the file to the first free name, and returns that name as the teacher would type it. The
// copy appears whole, outlasts a power cut, and is as private as the file.
fn copy_beside(named: cli.File) -> Text {
  var number = 1
  loop {
    extension = "before-drop-{number}"
    beside: Path = "{named.path()}.{extension}"
    if io.stat_no_follow(beside) is none {
      file_details.copy_new(named.path(), beside)
      return "{named.text()}.{extension}"
    }

    number += 1
  }
}

pub fn ClassFile.keep(edit self, classroom: Classroom) {
  if classroom.pupils != @pupils { @save(classroom) }
}

// It won't overwrite an edit that was made to the file during this run.
fn ClassFile.save(edit self, classroom: Classroom) {
  text = class_text.of_class(classroom.curriculum, classroom.pupils)
  Snapshot { bytes: copy @text.bytes }.replace_if_unchanged(@path, text)

  // The lock stayed with the file that was replaced.
  @locked = io.open_to_write(@path, create: false)
  lock(@locked, @path)
  (@text, @pupils) = (text, classroom.pupils)
}

// Fails with `busy` if another run has the file, or has replaced it since it was opened.
fn lock(file: io.File, path: Path) {
  file.lock(0s)
  if not (io.stat(path) is some(now) and now.is_same_file(file.stat())) { fail file.error(:busy) }
}
