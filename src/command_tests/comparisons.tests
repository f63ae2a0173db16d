// What `run --compare` adds to a run: a limit and a verdict.
import server/scenarios { CommandResult, write_file }
import ../main { expect_refusal, mcheck, recover_source, with_tool }

test "a comparison adds its verdict to what run prints, and exits as run does" with scenarios {
  (damage, verdict) = each(
    ("", "unnoticed"),
    (" -d rate@0", "recovered"),
    (" -d rate@0 -d spare@0", "fatal"),
    (" -d 2@0", "crashed"),
    (" -d rate@0 --max-cycles 5", "hung"),
  )
  options = "{each("-d 99@0", "-d 99@0 --trace")}{damage}"
  with_tool(() => {
    plain = mcheck("run", recover_source, options)
    expect mcheck("run", recover_source, "{options} --compare")
      == CommandResult { ..plain, stdout: "{plain.stdout}\nVerdict: {verdict}.\n" }
  })
}

test "a handler that skips an addition is judged wrong" with scenarios {
  source = """
    handler ignore
    set r1, 100
    out r1
    load r2, [fee]
    add r1, r2
    out r1
    halt
    ignore: skip
    fee: word 41
    """
  expected = """
    100
    100

    The program halted normally after 8 cycles.

    Damage 1 (fee@0): handled. The program depended on it, and its handler was called.
      cycle 0                      word 8 is damaged
      cycle 3     3: load r2, [8]  copied from word 8 to r2 (deferred, logged in slot 0)
      cycle 4     4: add r1, r2    MACHINE CHECK: arithmetic needs r2 (recoverable, logged in slot 1)
      at the end                   the poison is still in word 8, r2

    Error registers at the end: 2 records, and the lost flag is clear.
      slot 0  deferred     load        site 3  word 8  damage 1
      slot 1  recoverable  arithmetic  site 4  r2      damage 1

    Verdict: wrong. Output 2 was 100, and should be 141.

    """
  with_tool(() => {
    expect mcheck("run", source, "-d fee@0 --compare") == CommandResult { stdout: expected }
  })
}

test "a handler that skips a damaged instruction is traced, and judged wrong" with scenarios {
  source = """
    handler h
    set r1, 5
    call r15, double
    out r1
    halt
    double: shl r1, 1
    jump r15
    h: skip
    """
  expected = """
    cycle 0                                damage 1: word 5 is damaged
    cycle 0     0: handler 7
    cycle 1     1: set r1, 5
    cycle 2     2: call r15, 5
    cycle 3     5: (poison)                damage 1: MACHINE CHECK: an instruction fetch needs word 5 (recoverable, logged in slot 0)
    cycle 4     7: skip
    cycle 5     6: jump r15
    cycle 6     3: out r1
    5
    cycle 7     4: halt

    The program halted normally after 8 cycles.

    Damage 1 (double@0): handled. The program depended on it, and its handler was called.
      cycle 0                  word 5 is damaged
      cycle 3     5: (poison)  MACHINE CHECK: an instruction fetch needs word 5 (recoverable, logged in slot 0)
      at the end               the poison is still in word 5

    Error registers at the end: 1 record, and the lost flag is clear.
      slot 0  recoverable  fetch  site 5  word 5  damage 1

    Verdict: wrong. Output 1 was 5, and should be 10.

    """
  with_tool(() => {
    expect mcheck("run", source, "-d double@0 --trace --compare")
      == CommandResult { stdout: expected }
  })
}

test "a missing value on either side is nothing" with scenarios {
  (handler, difference) = each(
    ("halt", "Output 1 was nothing, and should be 0."),
    ("out r0\nset r1, 1234\nretry", "Output 2 was 1234, and should be nothing."),
  )
  with_tool(() => {
    source = "handler mend\nload r1, [50]\nout r1\nhalt\nmend: {handler}"
    expect mcheck("run", source, "-d 50@0 --compare").stdout
      .ends_with("\n\nVerdict: wrong. {difference}\n")
  })
}

test "a comparison gives a run a limit, so a handler that only retries is judged hung"
    with scenarios {
  source = """
    handler again
    load r1, [a]
    out r1
    halt
    again: retry
    a: word 1
    """
  expected = """

    The program was still running after 1,040 cycles, which is the limit.

    Damage 1 (a@0): handled. The program depended on it, and its handler was called.
      cycle 0                      word 5 is damaged
      cycle 1     1: load r1, [5]  copied from word 5 to r1 (deferred, logged in slot 0)
      cycle 2     2: out r1        MACHINE CHECK: output needs r1 (recoverable, logged in slot 1)
      cycle 4     2: out r1        MACHINE CHECK: output needs r1 (recoverable, logged in slot 2)
      cycle 6     2: out r1        MACHINE CHECK: output needs r1 (recoverable, logged in slot 3)
      cycle 8     2: out r1        MACHINE CHECK: output needs r1 (recoverable, replacing a milder record in slot 0)
      cycle 8     2: out r1        its record is lost, to make room for a graver one of damage 1
      cycle 10    2: out r1        MACHINE CHECK: output needs r1 (recoverable, lost: the slots are full)
      ...                          510 more events
      cycle 1032  2: out r1        MACHINE CHECK: output needs r1 (recoverable, lost: the slots are full)
      cycle 1034  2: out r1        MACHINE CHECK: output needs r1 (recoverable, lost: the slots are full)
      cycle 1036  2: out r1        MACHINE CHECK: output needs r1 (recoverable, lost: the slots are full)
      cycle 1038  2: out r1        MACHINE CHECK: output needs r1 (recoverable, lost: the slots are full)
      at the end                   the poison is still in word 5, r1

    Error registers at the end: 4 records, and the lost flag is SET.
      slot 0  recoverable  output  site 2  r1  damage 1
      slot 1  recoverable  output  site 2  r1  damage 1
      slot 2  recoverable  output  site 2  r1  damage 1
      slot 3  recoverable  output  site 2  r1  damage 1

    Verdict: hung.

    """
  with_tool(() => {
    expect mcheck("run", source, "-d a@0 --compare")
      == CommandResult { exit_code: 4, stdout: expected }
  })
}

test "nothing is judged unless the undamaged run halts" with scenarios {
  (arguments, ending) = each(
    ("spin.asm -d spin@3", "was still running after 1,000,000 cycles, which is the limit"),
    ("print.asm --max-cycles 2", "was still running after 2 cycles, which is the limit"),
    ("empty.bin", "crashed at address 0 after 1 cycle: 0x00000000 isn't an instruction"),
  )
  command = each("run --compare", "run --compare --trace", "survey")
  with_tool(() => {
    write_file("spin.asm", "set r1, 1\nspin: out r1\njump spin\n")
    write_file("empty.bin", "")
    expect_refusal("{command} {arguments}", "the undamaged run didn't halt. The program {ending}.")
  })
}
