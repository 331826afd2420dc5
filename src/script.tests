test "every setting and step is read" {
  script = parse("""
    # A comment.
    nodes 5
    clients ann bo
    window 2
    timeout 1m
    seed 9

    bo append oat milk  # Another.
    ann insert 0 C#
    ann remove 1
    bo close
    wait 1.5s
    elect n5
    crash n1
    restart n1
    clock n2 +2h
    clock n3 -1s
    isolate bo
    deafen n2
    delay ann 3s
    partition n1 n2
    loss 10
    repeat 100
    heal
    settle
    """)
  expect script.setup == Setup { nodes: 5, clients: 2, window: 2, session_timeout: 1m, seed: 9 }
  expect script.client_names == ["ann", "bo"]
  expect script.steps == [
    :enqueue(1, :append("oat milk")),
    :enqueue(0, :insert(0, "C#")),
    :enqueue(0, :remove(1)),
    :close(1),
    :wait(1500ms),
    :elect(4),
    :crash(0),
    :restart(0),
    :shift_clock(1, 2h),
    :shift_clock(2, -1s),
    :fault(:isolate(:client(1))),
    :fault(:deafen(:node(1))),
    :fault(:delay(:client(0), 3s)),
    :fault(:partition([0, 1])),
    :fault(:loss(10)),
    :fault(:repeat(100)),
    :heal,
    :settle,
  ]
}

test "lines that order clients add up" {
  script = parse("clients ann bo cy\nordered cy ann\nclients di\nordered di ann")
  expect script.setup.ordered.keys().sorted() == [0, 2, 3]
}

fn complaint(lines: Str) -> Text {
  _ = parse("clients ann\n{lines}") catch e { return "{e.line}: {e.message}" }
  "none"
}

test complaint {
  "bo append tea"                    => "2: expected a setting, a step or a client, but found `bo`"
  "ann append"                       => "2: expected `append ITEM`, `insert INDEX ITEM` or `remove INDEX`"
  "ann remove -1"                    => "2: expected an index, from 0, but found `-1`"
  "ann close now"                    => "2: expected nothing after `close`, but found `now`"
  "crash n4"                         => "2: expected a node from n1 to n3, but found `n4`"
  "crash n0"                         => "2: expected a node from n1 to n3, but found `n0`"
  "crash"                            => "2: expected `crash NODE`"
  "isolate bo"                       => "2: expected a node or a client, but found `bo`"
  "nodes 0"                          => "2: expected 1 or more, but found `0`"
  "nodes"                            => "2: expected `nodes COUNT`"
  "window many"                      => "2: expected a whole number, but found `many`"
  "wait 5"                           => "2: expected a duration, such as 250ms or 2s, but found `5`"
  "timeout 0s"                       => "2: expected a duration above zero, but found `0s`"
  "loss 101"                         => "2: expected a number from 0 to 100, but found `101`"
  "clients ann"                      => "2: expected a name that's free, but found `ann`"
  "clients wait"                     => "2: expected a name that's free, but found `wait`"
  "clients n7"                       => "2: expected a name that's free, but found `n7`"
  "clock n1 +30000y"                 => "2: clocks can shift by 10,000 years in all"
  "clock n1 -6000y\nclock n1 +6000y" => "3: clocks can shift by 10,000 years in all"
  "ordered"                          => "2: expected `ordered NAME...`"
  "ordered ann bo"                   => "2: expected a client, but found `bo`"
  "ordered bo\nclients bo"           => "2: expected a client, but found `bo`"
  "ordered n1"                       => "2: expected a client, but found `n1`"
  "ann remove 0\nordered ann"        => "3: settings go before the first step"
  "clients ordered"                  => "2: expected a name that's free, but found `ordered`"
  "crash n3\nnodes 2"                => "3: settings go before the first step"
}

test "a script that an editor saved with a byte-order mark is read" {
  expect parse("\u{feff}clients ann\r\nann remove 0\r\n") == parse("clients ann\nann remove 0\n")
}

test "a client or an item may still be called close" {
  expect parse("clients close\nclose append close\nclose close # Goodbye.").steps
    == [:enqueue(0, :append("close")), :close(0)]
}
