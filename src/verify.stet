// Finds damage before a restore depends on the file.
import ./held_files { HeldFiles }
import ./manifest { Lost, Manifest }
import ./rebuild
import ./snapshot
import ./store

pub data Problems { count: Int }

pub Problems is Shown {
  fn text(self) -> Text { "found {@count.with_noun("problem", "problems")}" }
}

// Reads every file, and rehearses restoring the latest commit and each named restore point.
// Returns a line for each problem.
pub fn problems(dir: Path) -> List<Text> {
  var held = held_files.hold(dir)
  var found = manifest_problems(dir)
  compare_current_with_log(edit held) catch e {
    if e is Lost(lost) { fail lost }
    found.push("{e}")
  }

  catalog = held.catalog
  for backup in catalog.backups {
    _ = snapshot.load(dir, :backup, backup) catch e { found.push("{e}") }
  }

  for segment in catalog.segments {
    _ = segment.load(dir) catch e { found.push("{e}") }
  }

  for name, commit in catalog.points {
    _ = rebuild.calendar_at(held, commit) catch e { found.push("restore point {name}: {e}") }
  }

  found
}

fn manifest_problems(dir: Path) -> List<Text> {
  _lock = manifest.lock(dir, shared: true)
  in_use = manifest.load(dir)
  var found = List<Text>()
  for name in manifest.copies {
    saved = manifest.load_copy(dir, name) catch e {
      found.push("{e}")
      continue
    }

    if saved != in_use { found.push("{name} is out of date") }
  }

  found.map(problem => "{problem}. The next commit or backup rewrites it")
}

fn compare_current_with_log(edit held: HeldFiles) {
  // The calendar may be of a commit that was made after the files were held. So the catalog that
  // rebuilds it is read later than the calendar, and has been found to have that very commit.
  claim before HeldFiles.refresh(_) { store.current returned _ }
  claim before rebuild.calendar_at(caught_up, commit) {
    last store.current returned read_first
      and last HeldFiles.refresh returned read_later
      and commit == read_first.stamp.id
      and identical(caught_up.catalog, read_later.catalog)
      and any Manifest.check_still_has(state, _, checked) returned _ {
        identical(state, read_later) and checked == read_first.stamp
      }
  }

  current = store.current(held.dir)
  head = current.stamp.id
  held.refresh().check_still_has(held.dir, current.stamp)
  if rebuild.calendar_at(held, head).image != current {
    fail store.Unreadable { head, fault: :damaged("the calendar differs from its log") }
  }
}
