// Options, exit codes and messages.
import server/scenarios { CommandResult, run_command, write_file }
import ../main { with_tool }

test "--quiet prints only the summary" with scenarios {
  summary = """
    request  edit      in the log     client heard
    ann#1    remove 0  executed at 3  out of range for 0 items

    session  client  state
    2        ann     live, with 0 saved replies

    The list on every replica: []
    1 request, 1 copy in the log: 1 executed, 0 replayed, 0 refused.
    Every rule held.

    """
  with_tool(() => {
    expect run_command("play --quiet -", input: "nodes 1\nclients ann\nann remove 0")
      == CommandResult { stdout: summary }
  })
}

test "a seed gives the same run each time, and another seed doesn't" with scenarios {
  with_tool(() => {
    first = run_command("random --seed 7")
    expect first.exit_code == 0 and first.stdout.ends_with("Every rule held.\n")
    expect run_command("random --seed 7") == first
    expect run_command("random --seed 8") != first
  })
}

test "`random` makes up the script that its options ask for" with scenarios {
  summary = """
    request  edit         in the log                                 client heard
    c1#1     append x1    executed at 10                             added at 1
    c1#2     remove 0     executed at 12                             removed x3
    c1#3     insert 1 x4  held at 11, executed at 12, refused at 16  added at 1
    c1#4     remove 2     executed at 13                             out of range for 2 items
    c1#5     insert 3 x8  executed at 14                             out of range for 2 items
    c2#1     append x3    executed at 5, replayed at 6               added at 0
    c2#2     remove 0     executed at 17, refused at 22              removed x1
    c2#3     insert 3 x7  executed at 18, refused at 21              out of range for 1 item

    session  client  state
    3        c1      expired at 20 on n1 n2 n3
    4        c2      live, with 0 saved replies
    9        c1      expired at 24 on n1 n2 n3

    The list on every replica: [x4]
    8 requests, 12 copies in the log: 8 executed, 1 replayed, 3 refused.
    1 request held: 1 executed, 0 dropped.
    Every rule held.

    """
  with_tool(() => {
    expect run_command("random --quiet --seed 3 --clients 2 --requests 8 --rounds 2 --ordered")
      == CommandResult { stdout: summary }
  })
}

test "a script that can't be read or understood exits with 2" with scenarios {
  with_tool(() => {
    expect run_command("play x")
      == CommandResult { exit_code: 2, stderr: "retries: \"x\": no such file or folder\n" }
    expect run_command("play -", input: "wait 1s\ncrash\n")
      == CommandResult { exit_code: 2, stderr: "retries: line 2: expected `crash NODE`\n" }
    write_file("binary", [0xff])
    expect run_command("play binary")
      == CommandResult { exit_code: 2, stderr: "retries: line 1: expected UTF-8\n" }
  })
}

test "a setting after the first step exits with 2" with scenarios {
  with_tool(() => {
    expect run_command("--quiet play -", input: "clients ann\nann append milk\nwindow 1\n")
      == CommandResult {
        exit_code: 2,
        stderr: "retries: line 3: settings go before the first step\n",
      }
  })
}

test "an option that's out of range exits with 2" with scenarios {
  option =
    each("nodes 0", "clients 0", "requests -1", "rounds 0", "window 0", "timeout 0s", "loss 101")
  with_tool(() => {
    result = run_command("random --{option}")
    expect result.exit_code == 2 and result.stdout == ""
    expect result.stderr.contains("--{option.cut(' ').0}")
  })
}
