// What `run` reports: the outcomes, the reason for a fatal check, and stories that are cut short.
import server/scenarios { CommandResult, run_command, write_file }
import ../main { mcheck, sum_source, with_tool }

test "the whole report" with scenarios {
  expected = """

    A machine check stopped the program after 25 cycles: output depended on damage 3.

    Damage 1 (total@0): overwritten. The word got a new value before anything read it.
      cycle 0                       word 17 is damaged
      cycle 22  10: store r1, [17]  word 17 is overwritten, and is clean again

    Damage 2 (note@0): carried. It was copied, but nothing depended on a copy.
      cycle 0                        word 18 is damaged
      cycle 0     0: load r4, [18]   copied from word 18 to r4 (deferred, logged in slot 0)
      cycle 1     1: store r4, [19]  copied from r4 to word 19
      at the end                     the poison is still in word 18, word 19, r4

    Damage 3 (total@23): fatal. The program depended on it, and had no handler.
      cycle 23                       word 17 is damaged
      cycle 23    11: load r5, [17]  copied from word 17 to r5 (deferred, logged in slot 1)
      cycle 24    12: out r5         MACHINE CHECK: output needs r5 (fatal, logged in slot 2)
      at the end                     the poison is still in word 17, r5

    Damage 4 (0@99): too late. The run ended before this cycle.

    Error registers at the end: 3 records, and the lost flag is clear.
      slot 0  deferred  load    site 0   word 18  damage 2
      slot 1  deferred  load    site 11  word 17  damage 3
      slot 2  fatal     output  site 12  r5       damage 3

    """
  with_tool(() => {
    expect mcheck("run", sum_source, "-d total@0 -d note@0 -d total@23 -d 0@99")
      == CommandResult { exit_code: 1, stdout: expected }
  })
}

test "a byte program's report on damage that's never used" with scenarios {
  source = """
    load r1, [a]
    store r0, [a]
    set r1, 0
    load r2, [b]
    store r2, [c]
    halt
    a: word 1
    b: word 2
    c: word 3
    d: word 4
    """
  expected = """

    The program halted normally after 6 cycles.

    Damage 1 (6@0): discarded. It was copied, but each copy was overwritten unused.
      cycle 0                    word 6 is damaged
      cycle 0  0: load r1, [6]   copied from word 6 to r1 (deferred, logged in slot 0)
      cycle 1  1: store r0, [6]  word 6 is overwritten, and is clean again
      cycle 2  2: set r1, 0      r1 is overwritten, and is clean again

    Damage 2 (7@0): carried. It was copied, but nothing depended on a copy.
      cycle 0                       word 7 is damaged
      cycle 3     3: load r2, [7]   copied from word 7 to r2 (deferred, logged in slot 1)
      cycle 4     4: store r2, [8]  copied from r2 to word 8
      at the end                    the poison is still in word 7, word 8, r2

    Damage 3 (8@0): covered. Nothing used it, and other poison replaced its last copy.
      cycle 0                    word 8 is damaged
      cycle 4  4: store r2, [8]  word 8 now holds damage 2 instead

    Damage 4 (9@0): latent. Nothing read the word after it was damaged.
      cycle 0       word 9 is damaged
      at the end    the poison is still in word 9

    Damage 5 (9@6): too late. The run ended before this cycle.

    Error registers at the end: 2 records, and the lost flag is clear.
      slot 0  deferred  load  site 0  word 6  damage 1
      slot 1  deferred  load  site 3  word 7  damage 2

    """
  with_tool(() => {
    write_file("mix.asm", source)
    expect run_command("assemble mix.asm -o mix.bin") == CommandResult {}
    expect run_command("run mix.bin -d 6@0 -d 7@0 -d 8@0 -d 9@0 -d 9@6")
      == CommandResult { stdout: expected }
  })
}

test "the report names each use of poison, and each mistake" with scenarios {
  (source, ending) = each(
    (
      "load r1, [50]\nadd r2, r1",
      "A machine check stopped the program after 2 cycles: arithmetic depended on damage 1.",
    ),
    (
      "load r1, [50]\nload r2, [r1]",
      "A machine check stopped the program after 2 cycles: an address depended on damage 1.",
    ),
    (
      "load r1, [50]\njz r1, 0",
      "A machine check stopped the program after 2 cycles: a branch depended on damage 1.",
    ),
    (
      "jump 50",
      "A machine check stopped the program after 2 cycles: an instruction fetch depended on damage 1.",
    ),
    (
      "set r1, 1\njump r1+65535",
      "The program crashed at address 1 after 2 cycles: there's no address 65536.",
    ),
    ("clear 4", "The program crashed at address 0 after 1 cycle: there's no error slot 4."),
    ("retry", "The program crashed at address 0 after 1 cycle: there's no handler to return from."),
  )
  with_tool(() => {
    expect mcheck("run", source, "-d 50@0").stdout.lines()[..2] == ["", ending]
  })
}

test "a handler that leaves by a jump isn't blamed for the main program's instruction"
    with scenarios {
  source = """
    handler h
    load r1, [a]
    out r1
    back: load r2, [b]
    out r2
    halt
    h: jump back
    a: word 1
    b: word 2
    """
  expected = """

    A machine check stopped the program after 6 cycles: output depended on damage 2.

    Damage 1 (a@0): handled. The program depended on it, and its handler was called.
      cycle 0                      word 7 is damaged
      cycle 1     1: load r1, [7]  copied from word 7 to r1 (deferred, logged in slot 0)
      cycle 2     2: out r1        MACHINE CHECK: output needs r1 (recoverable, logged in slot 1)
      at the end                   the poison is still in word 7, r1

    Damage 2 (b@0): fatal. It was used while the handler was running. The check at cycle 2 called the handler, and no retry or skip had ended it.
      cycle 0                      word 8 is damaged
      cycle 4     3: load r2, [8]  copied from word 8 to r2 (deferred, logged in slot 2)
      cycle 5     4: out r2        MACHINE CHECK: output needs r2 (fatal, logged in slot 3)
      at the end                   the poison is still in word 8, r2

    Error registers at the end: 4 records, and the lost flag is clear.
      slot 0  deferred     load    site 1  word 7  damage 1
      slot 1  recoverable  output  site 2  r1      damage 1
      slot 2  deferred     load    site 3  word 8  damage 2
      slot 3  fatal        output  site 4  r2      damage 2

    """
  with_tool(() => {
    expect mcheck("run", source, "-d a@0 -d b@0")
      == CommandResult { exit_code: 1, stdout: expected }
  })
}

test "a check while the handler runs names the latest check that called it" with scenarios {
  source = """
    handler h
    load r1, [a]
    out r1
    out r1
    halt
    h: load r2, [b]
    out r2
    skip
    a: word 1
    b: word 2
    """
  expected = """
    2

    A machine check stopped the program after 9 cycles: output depended on damage 2.

    Damage 1 (a@0): handled. The program depended on it, and its handler was called.
      cycle 0                      word 8 is damaged
      cycle 1     1: load r1, [8]  copied from word 8 to r1 (deferred, logged in slot 0)
      cycle 2     2: out r1        MACHINE CHECK: output needs r1 (recoverable, logged in slot 1)
      cycle 6     3: out r1        MACHINE CHECK: output needs r1 (recoverable, logged in slot 2)
      cycle 8     6: out r2        its record is lost, to make room for a graver one of damage 2
      at the end                   the poison is still in word 8, r1

    Damage 2 (b@5): fatal. It was used while the handler was running. The check at cycle 6 called the handler, and no retry or skip had ended it.
      cycle 5                      word 9 is damaged
      cycle 7     5: load r2, [9]  copied from word 9 to r2 (deferred, logged in slot 3)
      cycle 8     6: out r2        MACHINE CHECK: output needs r2 (fatal, replacing a milder record in slot 0)
      at the end                   the poison is still in word 9, r2

    Error registers at the end: 4 records, and the lost flag is SET.
      slot 0  fatal        output  site 6  r2      damage 2
      slot 1  recoverable  output  site 2  r1      damage 1
      slot 2  recoverable  output  site 3  r1      damage 1
      slot 3  deferred     load    site 5  word 9  damage 2

    """
  with_tool(() => {
    expect mcheck("run", source, "-d a@0 -d b@5")
      == CommandResult { exit_code: 1, stdout: expected }
  })
}

test "a report on poison that spreads says how much it leaves out" with scenarios {
  with_tool(() => {
    source = "load r1, [50]\nagain: store r1, [r2+100]\nadd r2, 1\nload r1, [50]\njump again"
    stdout = mcheck("run", source, "-d 50@0 --max-cycles 41").stdout
    expect stdout.contains(" 10 more events\n")
    expect stdout.contains("word 50, word 100, word 101, word 102, word 103, word 104 and 6 more\n")
    expect stdout.contains("4 records, and the lost flag is SET.")
  })
}

test "a long story still shows its machine check" with scenarios {
  source = """
    handler mend
    set r2, 10
    again: load r1, [50]
    store r1, [51]
    sub r2, 1
    jnz r2, again
    out r1
    halt
    mend: set r1, 21
    store r1, [50]
    store r1, [51]
    retry
    """
  with_tool(() => {
    stdout = mcheck("run", source, "-d 50@0").stdout
    expect stdout.contains("Damage 1 (50@0): handled.")
    expect stdout.contains("cycle 42  6: out r1           MACHINE CHECK: output needs r1")
  })
}

test "a long story is cut on both sides of its first check" with scenarios {
  source = """
    handler h
    set r2, 8
    l: load r1, [a]
    store r1, [r2+100]
    sub r2, 1
    jnz r2, l
    out r1
    load r3, [a]
    load r3, [a]
    load r3, [a]
    load r3, [a]
    load r3, [a]
    halt
    h: skip
    a: word 1
    """
  expected = """

    The program halted normally after 42 cycles.

    Damage 1 (a@0): handled. The program depended on it, and its handler was called.
      cycle 0                            word 14 is damaged
      cycle 2     2: load r1, [14]       copied from word 14 to r1 (deferred, logged in slot 0)
      cycle 3     3: store r1, [r2+100]  copied from r1 to word 108
      cycle 6     2: load r1, [14]       copied from word 14 to r1 (deferred, logged in slot 1)
      cycle 7     3: store r1, [r2+100]  copied from r1 to word 107
      cycle 10    2: load r1, [14]       copied from word 14 to r1 (deferred, logged in slot 2)
      cycle 11    3: store r1, [r2+100]  copied from r1 to word 106
      cycle 14    2: load r1, [14]       copied from word 14 to r1 (deferred, logged in slot 3)
      ...                                9 more events
      cycle 34    6: out r1              MACHINE CHECK: output needs r1 (recoverable, replacing a milder record in slot 0)
      ...                                2 more events
      cycle 37    8: load r3, [14]       copied from word 14 to r3 (deferred, lost: the slots are full)
      cycle 38    9: load r3, [14]       copied from word 14 to r3 (deferred, lost: the slots are full)
      cycle 39    10: load r3, [14]      copied from word 14 to r3 (deferred, lost: the slots are full)
      cycle 40    11: load r3, [14]      copied from word 14 to r3 (deferred, lost: the slots are full)
      at the end                         the poison is still in word 14, word 101, word 102, word 103, word 104, word 105 and 5 more

    Error registers at the end: 4 records, and the lost flag is SET.
      slot 0  recoverable  output  site 6  r1       damage 1
      slot 1  deferred     load    site 2  word 14  damage 1
      slot 2  deferred     load    site 2  word 14  damage 1
      slot 3  deferred     load    site 2  word 14  damage 1

    """
  with_tool(() => {
    expect mcheck("run", source, "-d a@0") == CommandResult { stdout: expected }
  })
}
