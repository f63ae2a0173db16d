// What `--keep-newest` changes: which record makes way, and what a handler can then do.
import server/scenarios { CommandResult }
import ../main { mcheck, newest_source, with_tool }

test "keeping the newest, a record's age isn't its damage's number" with scenarios {
  source = """
    load r1, [a]
    load r2, [b]
    load r3, [c]
    load r4, [d]
    load r5, [e]
    load r6, [f]
    halt
    a: word 10
    b: word 20
    c: word 30
    d: word 40
    e: word 50
    f: word 60
    """
  expected = """

    The program halted normally after 7 cycles.

    Damage 1 (f@0): carried. It was copied, but nothing depended on a copy.
      cycle 0                       word 12 is damaged
      cycle 5     5: load r6, [12]  copied from word 12 to r6 (deferred, replacing an older record in slot 1)
      at the end                    the poison is still in word 12, r6

    Damage 2 (e@0): carried. It was copied, but nothing depended on a copy.
      cycle 0                       word 11 is damaged
      cycle 4     4: load r5, [11]  copied from word 11 to r5 (deferred, replacing an older record in slot 0)
      at the end                    the poison is still in word 11, r5

    Damage 3 (d@0): carried. It was copied, but nothing depended on a copy.
      cycle 0                       word 10 is damaged
      cycle 3     3: load r4, [10]  copied from word 10 to r4 (deferred, logged in slot 3)
      at the end                    the poison is still in word 10, r4

    Damage 4 (c@0): carried. It was copied, but nothing depended on a copy.
      cycle 0                      word 9 is damaged
      cycle 2     2: load r3, [9]  copied from word 9 to r3 (deferred, logged in slot 2)
      at the end                   the poison is still in word 9, r3

    Damage 5 (b@0): carried. It was copied, but nothing depended on a copy.
      cycle 0                       word 8 is damaged
      cycle 1     1: load r2, [8]   copied from word 8 to r2 (deferred, logged in slot 1)
      cycle 5     5: load r6, [12]  its record is lost, to make room for a newer one of damage 1
      at the end                    the poison is still in word 8, r2

    Damage 6 (a@0): carried. It was copied, but nothing depended on a copy.
      cycle 0                       word 7 is damaged
      cycle 0     0: load r1, [7]   copied from word 7 to r1 (deferred, logged in slot 0)
      cycle 4     4: load r5, [11]  its record is lost, to make room for a newer one of damage 2
      at the end                    the poison is still in word 7, r1

    Error registers at the end: 4 records, and the lost flag is SET.
      slot 0  deferred  load  site 4  word 11  damage 2
      slot 1  deferred  load  site 5  word 12  damage 1
      slot 2  deferred  load  site 2  word 9   damage 4
      slot 3  deferred  load  site 3  word 10  damage 3

    """
  with_tool(() => {
    expect mcheck("run", source, "--keep-newest -d f@0 -d e@0 -d d@0 -d c@0 -d b@0 -d a@0")
      == CommandResult { stdout: expected }
  })
}

test "keeping the newest, a check replaces the oldest record, which is called milder"
    with scenarios {
  source = """
    load r1, [a]
    load r2, [b]
    load r3, [c]
    load r4, [d]
    load r5, [e]
    out r5
    halt
    a: word 10
    b: word 20
    c: word 30
    d: word 40
    e: word 50
    """
  expected = """

    A machine check stopped the program after 6 cycles: output depended on damage 5.

    Damage 1 (a@0): carried. It was copied, but nothing depended on a copy.
      cycle 0                       word 7 is damaged
      cycle 0     0: load r1, [7]   copied from word 7 to r1 (deferred, logged in slot 0)
      cycle 4     4: load r5, [11]  its record is lost, to make room for a newer one of damage 5
      at the end                    the poison is still in word 7, r1

    Damage 2 (b@0): carried. It was copied, but nothing depended on a copy.
      cycle 0                      word 8 is damaged
      cycle 1     1: load r2, [8]  copied from word 8 to r2 (deferred, logged in slot 1)
      cycle 5     5: out r5        its record is lost, to make room for a graver one of damage 5
      at the end                   the poison is still in word 8, r2

    Damage 3 (c@0): carried. It was copied, but nothing depended on a copy.
      cycle 0                      word 9 is damaged
      cycle 2     2: load r3, [9]  copied from word 9 to r3 (deferred, logged in slot 2)
      at the end                   the poison is still in word 9, r3

    Damage 4 (d@0): carried. It was copied, but nothing depended on a copy.
      cycle 0                       word 10 is damaged
      cycle 3     3: load r4, [10]  copied from word 10 to r4 (deferred, logged in slot 3)
      at the end                    the poison is still in word 10, r4

    Damage 5 (e@0): fatal. The program depended on it, and had no handler.
      cycle 0                       word 11 is damaged
      cycle 4     4: load r5, [11]  copied from word 11 to r5 (deferred, replacing an older record in slot 0)
      cycle 5     5: out r5         MACHINE CHECK: output needs r5 (fatal, replacing a milder record in slot 1)
      at the end                    the poison is still in word 11, r5

    Error registers at the end: 4 records, and the lost flag is SET.
      slot 0  deferred  load    site 4  word 11  damage 5
      slot 1  fatal     output  site 5  r5       damage 5
      slot 2  deferred  load    site 2  word 9   damage 3
      slot 3  deferred  load    site 3  word 10  damage 4

    """
  with_tool(() => {
    expect mcheck("run", source, "-d a@0 -d b@0 -d c@0 -d d@0 -d e@0 --keep-newest")
      == CommandResult { exit_code: 1, stdout: expected }
  })
}

test "keeping the newest, a record in a cleared slot is the newest" with scenarios {
  source = """
    load r1, [a]
    load r2, [b]
    load r3, [c]
    load r4, [d]
    clear 0
    load r5, [e]
    load r6, [f]
    halt
    a: word 10
    b: word 20
    c: word 30
    d: word 40
    e: word 50
    f: word 60
    """
  expected = """

    The program halted normally after 8 cycles.

    Damage 1 (a@0): carried. It was copied, but nothing depended on a copy.
      cycle 0                      word 8 is damaged
      cycle 0     0: load r1, [8]  copied from word 8 to r1 (deferred, logged in slot 0)
      at the end                   the poison is still in word 8, r1

    Damage 2 (b@0): carried. It was copied, but nothing depended on a copy.
      cycle 0                       word 9 is damaged
      cycle 1     1: load r2, [9]   copied from word 9 to r2 (deferred, logged in slot 1)
      cycle 6     6: load r6, [13]  its record is lost, to make room for a newer one of damage 6
      at the end                    the poison is still in word 9, r2

    Damage 3 (c@0): carried. It was copied, but nothing depended on a copy.
      cycle 0                       word 10 is damaged
      cycle 2     2: load r3, [10]  copied from word 10 to r3 (deferred, logged in slot 2)
      at the end                    the poison is still in word 10, r3

    Damage 4 (d@0): carried. It was copied, but nothing depended on a copy.
      cycle 0                       word 11 is damaged
      cycle 3     3: load r4, [11]  copied from word 11 to r4 (deferred, logged in slot 3)
      at the end                    the poison is still in word 11, r4

    Damage 5 (e@0): carried. It was copied, but nothing depended on a copy.
      cycle 0                       word 12 is damaged
      cycle 5     5: load r5, [12]  copied from word 12 to r5 (deferred, logged in slot 0)
      at the end                    the poison is still in word 12, r5

    Damage 6 (f@0): carried. It was copied, but nothing depended on a copy.
      cycle 0                       word 13 is damaged
      cycle 6     6: load r6, [13]  copied from word 13 to r6 (deferred, replacing an older record in slot 1)
      at the end                    the poison is still in word 13, r6

    Error registers at the end: 4 records, and the lost flag is SET.
      slot 0  deferred  load  site 5  word 12  damage 5
      slot 1  deferred  load  site 6  word 13  damage 6
      slot 2  deferred  load  site 2  word 10  damage 3
      slot 3  deferred  load  site 3  word 11  damage 4

    """
  with_tool(() => {
    expect mcheck("run", source, "--keep-newest -d a@0 -d b@0 -d c@0 -d d@0 -d e@0 -d f@0")
      == CommandResult { stdout: expected }
  })
}

test "keeping the newest, a damage pushes out its own record, and the trace shows it"
    with scenarios {
  source = """
    load r1, [a]
    load r2, [a]
    load r3, [a]
    load r4, [a]
    load r5, [a]
    halt
    a: word 10
    """
  expected = """
    cycle 0                                damage 1: word 6 is damaged
    cycle 0     0: load r1, [6]            damage 1: copied from word 6 to r1 (deferred, logged in slot 0)
    cycle 1     1: load r2, [6]            damage 1: copied from word 6 to r2 (deferred, logged in slot 1)
    cycle 2     2: load r3, [6]            damage 1: copied from word 6 to r3 (deferred, logged in slot 2)
    cycle 3     3: load r4, [6]            damage 1: copied from word 6 to r4 (deferred, logged in slot 3)
    cycle 4     4: load r5, [6]            damage 1: copied from word 6 to r5 (deferred, replacing an older record in slot 0); damage 1: its record is lost, to make room for a newer one of damage 1
    cycle 5     5: halt

    The program halted normally after 6 cycles.

    Damage 1 (a@0): carried. It was copied, but nothing depended on a copy.
      cycle 0                      word 6 is damaged
      cycle 0     0: load r1, [6]  copied from word 6 to r1 (deferred, logged in slot 0)
      cycle 1     1: load r2, [6]  copied from word 6 to r2 (deferred, logged in slot 1)
      cycle 2     2: load r3, [6]  copied from word 6 to r3 (deferred, logged in slot 2)
      cycle 3     3: load r4, [6]  copied from word 6 to r4 (deferred, logged in slot 3)
      cycle 4     4: load r5, [6]  copied from word 6 to r5 (deferred, replacing an older record in slot 0)
      cycle 4     4: load r5, [6]  its record is lost, to make room for a newer one of damage 1
      at the end                   the poison is still in word 6, r1, r2, r3, r4, r5

    Error registers at the end: 4 records, and the lost flag is SET.
      slot 0  deferred  load  site 4  word 6  damage 1
      slot 1  deferred  load  site 1  word 6  damage 1
      slot 2  deferred  load  site 2  word 6  damage 1
      slot 3  deferred  load  site 3  word 6  damage 1

    """
  with_tool(() => {
    expect mcheck("run", source, "--keep-newest --trace -d a@0")
      == CommandResult { stdout: expected }
  })
}

test "keeping the newest, a load's record is lost if the slots hold four checks" with scenarios {
  source = """
    handler h
    load r1, [a]
    out r1
    out r1
    out r1
    out r1
    load r2, [b]
    halt
    h: skip
    a: word 1
    b: word 2
    """
  expected = """

    The program halted normally after 12 cycles.

    Damage 1 (a@0): handled. The program depended on it, and its handler was called.
      cycle 0                      word 9 is damaged
      cycle 1     1: load r1, [9]  copied from word 9 to r1 (deferred, logged in slot 0)
      cycle 2     2: out r1        MACHINE CHECK: output needs r1 (recoverable, logged in slot 1)
      cycle 4     3: out r1        MACHINE CHECK: output needs r1 (recoverable, logged in slot 2)
      cycle 6     4: out r1        MACHINE CHECK: output needs r1 (recoverable, logged in slot 3)
      cycle 8     5: out r1        MACHINE CHECK: output needs r1 (recoverable, replacing a milder record in slot 0)
      cycle 8     5: out r1        its record is lost, to make room for a graver one of damage 1
      at the end                   the poison is still in word 9, r1

    Damage 2 (b@0): carried. It was copied, but nothing depended on a copy.
      cycle 0                       word 10 is damaged
      cycle 10    6: load r2, [10]  copied from word 10 to r2 (deferred, lost: the slots are full)
      at the end                    the poison is still in word 10, r2

    Error registers at the end: 4 records, and the lost flag is SET.
      slot 0  recoverable  output  site 5  r1  damage 1
      slot 1  recoverable  output  site 2  r1  damage 1
      slot 2  recoverable  output  site 3  r1  damage 1
      slot 3  recoverable  output  site 4  r1  damage 1

    """
  with_tool(() => {
    expect mcheck("run", source, "--keep-newest -d a@0 -d b@0")
      == CommandResult { stdout: expected }
  })
}

test "keeping the newest lets a handler find the word to mend" with scenarios {
  expected = """
    50

    The program halted normally after 13 cycles.

    Damage 1 (a@0): carried. It was copied, but nothing depended on a copy.
      cycle 0                       word 12 is damaged
      cycle 1     1: load r1, [12]  copied from word 12 to r1 (deferred, logged in slot 0)
      cycle 5     5: load r5, [16]  its record is lost, to make room for a newer one of damage 5
      at the end                    the poison is still in word 12, r1

    Damage 2 (b@0): carried. It was copied, but nothing depended on a copy.
      cycle 0                       word 13 is damaged
      cycle 2     2: load r2, [13]  copied from word 13 to r2 (deferred, logged in slot 1)
      cycle 6     6: out r5         its record is lost, to make room for a graver one of damage 5
      at the end                    the poison is still in word 13, r2

    Damage 3 (c@0): carried. It was copied, but nothing depended on a copy.
      cycle 0                       word 14 is damaged
      cycle 3     3: load r3, [14]  copied from word 14 to r3 (deferred, logged in slot 2)
      at the end                    the poison is still in word 14, r3

    Damage 4 (d@0): carried. It was copied, but nothing depended on a copy.
      cycle 0                       word 15 is damaged
      cycle 4     4: load r4, [15]  copied from word 15 to r4 (deferred, logged in slot 3)
      at the end                    the poison is still in word 15, r4

    Damage 5 (e@0): handled. The program depended on it, and its handler was called.
      cycle 0                      word 16 is damaged
      cycle 5  5: load r5, [16]    copied from word 16 to r5 (deferred, replacing an older record in slot 0)
      cycle 6  6: out r5           MACHINE CHECK: output needs r5 (recoverable, replacing a milder record in slot 1)
      cycle 8  9: load r5, [17]    r5 is overwritten, and is clean again
      cycle 9  10: store r5, [r8]  word 16 is overwritten, and is clean again

    Error registers at the end: 4 records, and the lost flag is SET.
      slot 0  deferred     load    site 5  word 16  damage 5
      slot 1  recoverable  output  site 6  r5       damage 5
      slot 2  deferred     load    site 3  word 14  damage 3
      slot 3  deferred     load    site 4  word 15  damage 4

    Verdict: recovered.

    """
  with_tool(() => {
    expect mcheck(
      "run",
      newest_source,
      "--keep-newest --compare -d a@0 -d b@0 -d c@0 -d d@0 -d e@0",
    ) == CommandResult { stdout: expected }
  })
}

test "a survey keeps the newest in each of its runs, if it's asked to" with scenarios {
  newest = """
    word 16 (e): 0-5 recovered, 6-7 unnoticed
    word 17 (spare): 0-7 unnoticed

    Total: 10 unnoticed, 6 recovered, 0 wrong, 0 fatal, 0 crashed, 0 hung

    """
  usual = """
    word 16 (e): 0-5 crashed, 6-7 unnoticed
    word 17 (spare): 0-7 unnoticed

    Total: 10 unnoticed, 0 recovered, 0 wrong, 0 fatal, 6 crashed, 0 hung

    """
  options = "-d a@0 -d b@0 -d c@0 -d d@0 -w e..spare"
  with_tool(() => {
    expect mcheck("survey", newest_source, "--keep-newest {options}")
      == CommandResult { stdout: newest }
    expect mcheck("survey", newest_source, options) == CommandResult { stdout: usual }
  })
}
