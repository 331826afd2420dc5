// Options, exit codes and messages.
import server/scenarios { CommandResult, run_command, write_file }
import ../main { with_tool }

test "--quiet prints only the summary" with scenarios {
  summary = """
    request  edit      in the log     client heard
    ann#1    remove 0  executed at 3  out of range for 0 items

    session  client  state
    2        ann     live, with 0 saved replies

    The list on every replica: []
    1 request, 1 copy in the log: 1 executed, 0 replayed, 0 refused.
    Every rule held.

    """
  with_tool(() => {
    expect run_command("play --quiet -", input: "nodes 1\nclients ann\nann remove 0")
      == CommandResult { stdout: summary }
  })
}

test "a seed gives the same run each time, and another seed doesn't" with scenarios {
  with_tool(() => {
    first = run_command("random --seed 7")
    expect first.exit_code == 0 and first.stdout.ends_with("Every rule held.\n")
    expect run_command("random --seed 7") == first
    expect run_command("random --seed 8") != first
  })
}

test "a script that can't be read or understood exits with 2" with scenarios {
  with_tool(() => {
    expect run_command("play x")
      == CommandResult { exit_code: 2, stderr: "retries: \"x\": no such file or folder\n" }
    expect run_command("play -", input: "wait 1s\ncrash\n")
      == CommandResult { exit_code: 2, stderr: "retries: line 2: expected `crash NODE`\n" }
    write_file("binary", [0xff])
    expect run_command("play binary")
      == CommandResult { exit_code: 2, stderr: "retries: line 1: expected UTF-8\n" }
  })
}

test "an option that's out of range exits with 2" with scenarios {
  option =
    each("nodes 0", "clients 0", "requests -1", "rounds 0", "window 0", "timeout 0s", "loss 101")
  with_tool(() => {
    result = run_command("random --{option}")
    expect result.exit_code == 2 and result.stdout == ""
    expect result.stderr.contains("--{option.cut(' ').0}")
  })
}
