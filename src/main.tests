// These tests run the real main on a simulated machine, whose /proc is a few plain files.
import sim
import tasks
import server/scenarios {
  CommandResult, read_file, run_command, set_disk_fault, start_command, write_file,
}

const figures = "--stored 50 --reserve 10.5 --idle-watts 30 --core-watts 10"

fn with_jobs(list: Str, scene: fn()) {
  files: [(Str, [u8])] = [
    ("jobs.json", list),
    ("/proc/stat", "cpu  1 0 1 9 0 0 0 0 0 0\ncpu0 1 0 1 9 0 0 0 0 0 0\n"),
    ("/proc/uptime", "600.00 500.00\n"),
    ("/proc/sys/kernel/random/boot_id", "2574e077\n"),
    ("/proc/42/stat", "42 (xz) S 7 42 7 0 -1 0 66 0 0 0 100 20 3 4 20 0 1 0 500 430080 33\n"),
  ]

  scenarios.run(main, autostart: false, settings: ["HOME=/home/ann"], files: files, scene)
}

test "plan takes its figures from the command line, and its jobs from the file" with scenarios {
  sim.set_max_delay(0ms)
  with_jobs(`[{"name":"backup","pid":42,"worth":3,"minutes_left":30}]`, () => {
    expect run_command("plan jobs.json {figures}") == CommandResult {
      stdout: """
        After 3s, the battery is about 39.483 Wh above the reserve of 10.500 Wh.
        JOB     PLAN  WORTH  TIME LEFT  NOTE
        backup  run       3    29m 58s  by a guess
        The plan is worth 3, and costs about 14.984 Wh.

        """,
    }
  })
}

test "a mistake in the list or the figures exits with 2, and a missing list with 1" with scenarios {
  with_jobs(`[{"name":"a","pid":42,"worth":3,"needs":["b"]}]`, () => {
    expect run_command("plan jobs.json {figures}")
      == CommandResult { exit_code: 2, stderr: "finish: job a needs b, which isn't in the list\n" }
    expect run_command("plan jobs.json --stored 50").exit_code == 2
    expect run_command("plan jobs.json {figures} --reserve -1").exit_code == 2
    expect run_command("plan jobs.json {figures} --idle-watts 0").exit_code == 2
    expect run_command("plan other.json {figures}")
      == CommandResult { exit_code: 1, stderr: "finish: \"other.json\": no such file or folder\n" }
  })
}

test "a mistake in reads exits with 2, and leaves an earlier run in charge" with scenarios {
  fields = each(`"reads":[]`, `"reads":["data"," "]`, `"reads":["data"],"input":"c"`)
  with_jobs("[\{\"name\":\"a\",\"pid\":42,\"worth\":3,{fields}}]", () => {
    path = "/home/ann/.local/state/finish/paused.json"
    earlier = `{"boot":"2574e077","watcher":7}`
    write_file(path, earlier)
    result = run_command("{each("plan", "run")} jobs.json {figures}")
    expect result.exit_code == 2 and result.stdout == "" and result.stderr.contains("reads")
    expect read_file(path) == earlier
  })
}

test "a keep_running that isn't true or false exits with 2, and leaves an earlier run in charge"
    with scenarios {
  value = each(`"yes"`, "1", "0", `"true"`, "null")
  with_jobs("[\{\"name\":\"a\",\"pid\":42,\"worth\":3,\"keep_running\":{value}}]", () => {
    path = "/home/ann/.local/state/finish/paused.json"
    earlier = `{"boot":"2574e077","watcher":7}`
    write_file(path, earlier)
    result = run_command("{each("plan", "run")} jobs.json {figures}")
    expect result.exit_code == 2 and result.stdout == "" and result.stderr.contains("keep_running")
    expect read_file(path) == earlier
  })
}

test "a damaged ledger stops every command with 1, and is left as it is" with scenarios {
  with_jobs(`[{"name":"backup","pid":42,"worth":3,"minutes_left":900}]`, () => {
    path = "/home/ann/.local/state/finish/paused.json"
    write_file(path, "\{")
    for command in ["plan jobs.json {figures}", "run jobs.json {figures}", "power-back"] {
      result = run_command(command)
      expect result.exit_code == 1
        and result.stderr.contains("the list of paused jobs, can't be read")
      expect read_file(path) == "\{"
    }
  })
}

test "whatever fails during a run, power-back can still read the ledger" with scenarios {
  with_jobs(`[{"name":"backup","pid":42,"worth":3,"minutes_left":900}]`, () => {
    _ = simulate(() => run_command("run jobs.json {figures}"))
    expect run_command("power-back").exit_code == 0
    expect read_file("/home/ann/.local/state/finish/paused.json") is none
  })
}

// Starts a command, and leaves it adding up a folder on a disk that doesn't answer.
fn start_adding_up(command: Str) -> scenarios.HostProcess {
  write_file("/proc/self/mountinfo", "1 0 8:1 / / rw - ext4 /dev/sda1 rw\n")
  write_file("/proc/42/io", "rchar: 1048576\n")
  write_file("/data/a", List.filled(2 << 20, u8(0)))
  set_disk_fault(:stalled("/data"))
  process = start_command("{command} jobs.json {figures}")
  expect process.wait_for_exit(10s) is none
  process
}

const reading_job = `{"name":"tar","pid":42,"worth":3,"reads":["/data"]}`

test "the time that it takes to add up is charged to the battery" with scenarios {
  sim.set_max_delay(0ms)
  with_jobs("[{reading_job}]", () => {
    planner = start_adding_up("plan")
    _ = tasks.sleep(10s)
    set_disk_fault(:ok)
    expect planner.wait_for_exit(5s) == 0
    expect planner.stdout().starts_with("After 23s, the battery is about 39.31")
    expect planner.stdout().contains("50% through 1 file")
  })
}

test "power-back doesn't wait for adding up, and the run then pauses nothing" with scenarios {
  sleep = `{"name":"sleep","pid":43,"worth":1,"minutes_left":150}`
  with_jobs("[{reading_job},{sleep}]", () => {
    write_file(
      "/proc/43/stat",
      "43 (sleep) S 7 43 7 0 -1 0 66 0 0 0 0 0 0 0 20 0 1 0 500 4300 33\n",
    )
    command = each("plan", "run")
    slow = start_adding_up(command)
    expect run_command("power-back") == CommandResult { stdout: "Nothing was resumed.\n" }
    expect slow.exit_code() is none
    set_disk_fault(:ok)
    expect slow.wait_for_exit(10s) == 0
    if command == "run" { expect slow.stdout() == "The power is back.\n" }
    expect read_file("/home/ann/.local/state/finish/paused.json") is none
  })
}
