// Helpers for scenes, which run the real main on a simulated machine. The scenes themselves are in
// scenes/, with a file for each subject. There, logs.tests and messages.tests have what they share.
import io
import server/scenarios { CommandResult, main_host, run_command, start_command }

pub const salvage_7 = "salvage log --flight 7 --into store"
pub const salvage_both = "salvage a b --flight 7 --into store"

// Each function whose name begins with `with_` plays a scene on a new machine.
pub fn with_files(files: [(Str, [u8])], scene: fn()) {
  scenarios.run(main, autostart: false, files: files, scene: scene)
}

pub fn with_no_files(scene: fn()) { with_files([], scene) }
pub fn with_log(log: [u8], scene: fn()) { with_files([("log", log)], scene) }
pub fn with_copies(a: [u8], b: [u8], scene: fn()) { with_files([("a", a), ("b", b)], scene) }

// The scene begins once `salvage_7` has finished.
pub fn with_store_of(log: [u8], scene: fn()) {
  with_log(log, () => {
    expect run_command(salvage_7).exit_code == 0
    scene()
  })
}

// Runs a command whose reader has closed the pipe.
pub fn run_unread(arguments: Str) -> CommandResult {
  process = start_command(arguments)
  process.close_output()
  exit_code = process.wait_for_exit(1m) else panic("it ends")
  CommandResult { exit_code, stdout: process.stdout(), stderr: process.stderr() }
}

// The name and bytes of each file in a folder, hidden ones included.
pub fn files_in(folder: Str) -> List<(Text, List<u8>)> {
  main_host().run_function(() => {
    io.list_names("./{folder}").map(name => (name, io.read("./{folder}/{name}")))
  })
}

test "a payload can't break its line or control the terminal" {
  record = Record { time: 5, payload: ['a', ' ', '~', '\n', '\\', 0x1b, 0x7f, 0xff] }
  expect record_line(3, record) == `3 5 a ~\x0a\x5c\x1b\x7f\xff` + "\n"
}
