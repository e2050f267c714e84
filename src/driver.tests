// Helpers for the tests that run the real command on a simulated machine.
import tasks
import server/scenarios { CommandResult, main_host, read_file_bytes, run_command, write_file }
import server/scenarios { HostProcess, set_disk_fault, start_command }
import ./history { CommitId }
import ./main

// Values of --segment-bytes, by how many small commits a segment then holds.
pub table SegmentLength | bytes: Int {
  one_commit            | 1
  few_commits           | 200
  more_commits          | 250
  all_commits           | 100_000
}

// Runs the scene beside a new store in db/. With the default, each commit has its own segment.
pub fn with_store(segment_bytes: Int = 1, scene: fn()) {
  scenarios.run(main.main, autostart: false, () => {
    _ = docket("init --segment-bytes {segment_bytes}")
    scene()
  })
}

// Runs a command that has to succeed without a warning, and returns what it printed.
pub fn docket(arguments: Str, input: Str = "") -> Text {
  outcome = run_command("db {arguments}", input: input)
  expect outcome.stderr == "" and outcome.exit_code == 0
  outcome.stdout
}

// Unlike `docket`, this allows warnings.
pub fn succeed(arguments: Str) { expect run_command("db {arguments}").exit_code == 0 }

// Runs a command that has to be refused without touching a file, and returns the explanation.
pub fn refusal(arguments: Str, input: Str = "") -> Text {
  before = all_files()
  CommandResult { exit_code, stdout, stderr } = run_command("db {arguments}", input: input)
  expect exit_code == 1 and stdout == ""
  expect all_files() == before
  stderr.trim().trim_prefix("docket: ")
}

pub fn addition(id: Str) -> Text { "add {id} 2027-03-01T09:30 4B Doe" }

// Adds the hearings whose ids are these words, with a commit for each.
pub fn add_each(ids: Str) {
  for id in ids.words() { _ = docket(addition(id)) }
}

// The ids in a listing, as words.
pub fn listed(command: Str = "list") -> Text {
  docket(command).lines().filter_map(line => line.split('\t').get(2)).join(" ")
}

// As `status` gives it.
pub fn latest_commit() -> Text { docket("status").words().get(2) else panic("not a status") }

pub fn commit_named(name: Str) -> CommitId { CommitId.read(name) else panic("not a commit") }

// The commits whose backups `status` lists, as words.
pub fn backed_up() -> Text {
  docket("status").lines().filter_map(line => line.strip_prefix("backup of ")).join(" ")
}

// These spell the names out, and don't ask src/files.stet, so that they check it.
pub fn backup_path(commit: CommitId) -> Text { "db/backups/{file_stem(commit)}.backup" }

pub fn segment_path(first: CommitId) -> Text { "db/log/{file_stem(first)}.segment" }

fn file_stem(commit: CommitId) -> Text { "{commit.timeline}-{commit.number.zero_pad(8)}" }

pub fn all_files() -> Map<Text, List<u8>> { main_host().edit_disk((edit disk) => copy disk.files) }

pub fn contents_of(path: Str) -> List<u8> { read_file_bytes(path) else panic("no file {path}") }

// Chooses one of the backups and segments.
pub fn pick_file(pick: u8) -> Text? {
  paths = all_files().keys().filter(path => path.ends_with(".segment") or path.ends_with(".backup"))
  if paths.is_empty() { none } else { paths.sorted()[Int(pick) % paths.size] }
}

pub fn damage(path: Str) {
  var contents = contents_of(path)
  contents[contents.size / 2] ^= 1
  write_file(path, contents)
}

// The disk refuses this file, as it would one with a bad sector.
pub fn deny(path: Str) { main_host().edit_disk((edit disk) => disk.denied.push(path)) }

// Takes back every `deny`.
pub fn allow_all() { main_host().edit_disk((edit disk) => disk.denied.clear()) }

// The names of the files in a folder, as words.
pub fn names_in(folder: Str) -> Text {
  paths = all_files().keys()
  paths.filter_map(path => path.strip_prefix("{folder}/")).sorted().join(" ")
}

// Leaves the store as it would be if the work had been killed just before it saved the manifest.
pub fn without_saving_manifest(work: fn()) {
  before = all_files()
  work()
  for path, contents in before {
    if path.starts_with("db/manifest") or path.ends_with(".checkpoint") {
      write_file(path, contents)
    }
  }
}

// The same, if it had been killed between the manifest's two copies, and so before it removed a
// file.
pub fn without_saving_spare(work: fn()) {
  before = all_files()
  work()
  after = all_files()
  for path, contents in before {
    if path == "db/manifest.spare" or not after.has(path) { write_file(path, contents) }
  }
}

pub fn put_back_manifests(contents: [u8]) {
  for name in ["manifest", "manifest.spare"] { write_file("db/{name}", contents) }
}

// Starts a backup, and does the work while that's stuck. Returns what the backup printed.
pub fn during_backup(work: fn()) -> Text { during_next_sync(start_command("db backup"), work) }

// Holds a command up in its next sync, and does the work meanwhile. The command then has to
// succeed. Returns what it printed.
pub fn during_next_sync(process: HostProcess, work: fn()) -> Text {
  set_disk_fault(:slow(1h))
  expect process.wait_for_exit(1s) is none
  set_disk_fault(:ok)  // The sync that has begun stays slow.
  work()
  expect process.exit_code() is none and process.wait_for_exit(2h) == 0
  process.stdout()
}

// Stops a command after this many of the calls that can wait, which take 2 ms each, and does the
// work meanwhile. The command goes on after a second, in case it has a lock that the work needs.
// Returns none if it ended before it could be stopped.
pub fn interrupt<T: Owned>(
  arguments: Str,
  calls: Int,
  work: concurrent fn() -> T,
) -> (CommandResult, T)? {
  process = start_command("db {arguments}")
  _ = tasks.sleep(2ms * calls)
  if process.exit_code() is not none { return none }

  process.signal(:stop)
  (answer, _) = tasks.all(work, () => {
    _ = tasks.sleep(1s)
    process.signal(:cont)
  })

  exit_code = process.wait_for_exit(1m) else panic("still running")
  (CommandResult { exit_code, stdout: process.stdout(), stderr: process.stderr() }, answer)
}
