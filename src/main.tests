import random
import server/scenarios { CommandResult, read_file, read_file_bytes, run_command, write_file }
import ./isa { Op }
import ./random_runs

pub const sum_source: [u8] = embed "../examples/sum.asm"
pub const recover_source: [u8] = embed "../examples/recover.asm"
pub const overflow_source: [u8] = embed "../examples/overflow.asm"
pub const newest_source: [u8] = embed "../examples/newest.asm"
const print_source = "load r1, [value]\nout r1\nhalt\nvalue: word 42\n"

pub fn with_tool(scene: fn()) {
  scenarios.run(main, autostart: false, files: [("print.asm", print_source)], scene)
}

// Saves the source as example.asm, and runs the command on it.
pub fn mcheck(command: Str, source: [u8], options: Str = "") -> CommandResult {
  write_file("example.asm", source)
  run_command("{command} example.asm {options}")
}

pub fn expect_refusal(arguments: Str, message: Str) {
  expect run_command(arguments) == CommandResult { exit_code: 2, stderr: "mcheck: {message}\n" }
}

test "assembly and its bytes run alike" with scenarios {
  with_tool(() => {
    expected = CommandResult { stdout: "42\n\nThe program halted normally after 3 cycles.\n" }
    expect run_command("run print.asm") == expected
    expect run_command("assemble print.asm -o print.bin") == CommandResult {}
    expect read_file_bytes("print.bin") == [4, 0x10, 0, 3, 6, 0x10, 0, 0, 1, 0, 0, 0, 0, 0, 0, 42]
    expect run_command("run print.bin") == expected
  })
}

test "each other ending has its own exit code" with scenarios {
  with_tool(() => {
    write_file("empty.bin", "")
    (arguments, exit_code, ending) = each(
      (
        "print.asm -d value@0",
        1,
        "A machine check stopped the program after 2 cycles: output depended on damage 1.",
      ),
      (
        "empty.bin",
        3,
        "The program crashed at address 0 after 1 cycle: 0x00000000 isn't an instruction.",
      ),
      (
        "print.asm --max-cycles 1",
        4,
        "The program was still running after 1 cycle, which is the limit.",
      ),
    )
    result = run_command("run {arguments}")
    expect result.exit_code == exit_code and result.stdout.starts_with("\n{ending}\n")
  })
}

test "a damage that makes no sense is refused" with scenarios {
  with_tool(() => {
    expect_refusal("run print.asm -d 3", "--damage 3: expected WORD@CYCLE")
    expect_refusal("run print.asm -d 3@-1", "--damage 3@-1: the cycle has to be a number from 0 up")
    for word in ["65536", "value+65533", "nowhere", "r1", ""] {
      expect_refusal(
        "run print.asm -d {word}@0",
        "--damage {word}@0: the word has to be an address from 0 to 65535, or one of the program's labels",
      )
    }
  })
}

test "a file that isn't a program is refused" with scenarios {
  with_tool(() => {
    write_file("bad.asm", "halt\nfrob\n")
    write_file("odd.bin", "abc")
    expect_refusal("run none.asm", "\"none.asm\": no such file or folder")
    expect_refusal("run bad.asm", "bad.asm:2: 'frob' isn't an instruction")
    expect_refusal(
      "run odd.bin",
      "odd.bin: a byte program's size has to be a multiple of 4 (assembly's name ends in .asm)",
    )
  })
}

test "a lone carriage return is refused by each command that reads assembly" with scenarios {
  command = each("run", "run --compare", "survey", "assemble -o p.bin")
  with_tool(() => {
    write_file("p.asm", "set r1, 7\nout r1 ; print\rout r1\nhalt\n")
    expect_refusal("{command} p.asm", "p.asm:2: a carriage return isn't followed by a line feed")
    expect read_file_bytes("p.bin") is none
  })
}

test "lines may end in LF or CR LF, and a byte program may hold a carriage return" with scenarios {
  with_tool(() => {
    write_file("p.asm", "set r1, 7\r\nout r1 ; print\r\nout r1\nhalt\r\n")
    expect run_command("run p.asm")
      == CommandResult { stdout: "7\n7\n\nThe program halted normally after 4 cycles.\n" }

    write_file("p.bin", [2, 0x10, 0, '\r', 6, 0x10, 0, 0, 1, 0, 0, 0])
    expect run_command("run p.bin")
      == CommandResult { stdout: "13\n\nThe program halted normally after 3 cycles.\n" }
  })
}

test "assembling never overwrites the source" with scenarios {
  with_tool(() => {
    expect_refusal("assemble print.asm -o ./print.asm", "--out is the source file")
    expect read_file("print.asm") == print_source
  })
}

test "assembling leaves another program's source alone" with scenarios {
  with_tool(() => {
    write_file("one.asm", "set r1, 1\nout r1\nhalt\n")
    write_file("two.asm", "set r1, 2\nout r1\nhalt\n")
    expect_refusal(
      "assemble one.asm -o two.asm",
      "--out two.asm: a name that ends in .asm is for assembly, not bytes",
    )
    expect run_command("run two.asm")
      == CommandResult { stdout: "2\n\nThe program halted normally after 3 cycles.\n" }
  })
}

test "sum.asm does what its comment says" with scenarios {
  with_tool(() => {
    (damage, outcome) = each(
      ("total@0", "overwritten"),
      ("total@23", "fatal"),
      ("prices@0", "fatal"),
      ("prices@10", "latent"),
      ("note@0", "carried"),
      ("again@5", "fatal"),
    )
    stdout = mcheck("run", sum_source, "-d {damage}").stdout
    expect stdout.contains("Damage 1 ({damage}): {outcome}.")
    expect stdout.starts_with(if outcome == "fatal" { "\nA machine check" } else { "42\n\n" })
  })
}

test "recover.asm does what its comment says" with scenarios {
  with_tool(() => {
    mended = mcheck("run", recover_source, "-d rate@0")
    expect mended.exit_code == 0 and mended.stdout.starts_with("42\n\n")
    expect mended.stdout.contains("Damage 1 (rate@0): handled.")

    killed = mcheck("run", recover_source, "-d rate@0 -d spare@0")
    expect killed.exit_code == 1 and killed.stdout.contains("r1 now holds damage 2 instead")
    expect killed.stdout.contains(
      "Damage 2 (spare@0): fatal. It was used while the handler was running. The check at cycle 2 "
    )
  })
}

test "overflow.asm does what its comment says" with scenarios {
  with_tool(() => {
    expect mcheck("run", overflow_source, "-d a@0").stdout.starts_with("1\n2\n0\n0\n0\n\n")

    stdout = mcheck("run", overflow_source, "-d a@0 -d b@0 -d c@0 -d d@0 -d e@0").stdout
    expect stdout.starts_with("2\n1\n1\n1\n1\n\n")
    expect stdout.contains("from word 22 to r5 (deferred, lost: the slots are full)")
    expect stdout.contains("(recoverable, replacing a milder record in slot 0)")
    expect stdout.contains("its record is lost, to make room for a graver one of damage 1")
  })
}

test "newest.asm does what its comment says" with scenarios {
  options = "-d a@0 -d b@0 -d c@0 -d d@0 -d e@0"
  with_tool(() => {
    usual = mcheck("run", newest_source, options)
    expect usual.exit_code == 3 and usual.stdout.contains("there's no address 65541.")

    saved = mcheck("run", newest_source, "{options} --keep-newest")
    expect saved.exit_code == 0 and saved.stdout.starts_with("50\n\n")
    expect saved.stdout.contains("word 16 is overwritten, and is clean again")
  })
}

test "a trace shows every cycle, with the output in its place" with scenarios {
  expected = """
    cycle 0     0: load r1, [3]
    cycle 1                                damage 1: word 3 is damaged
    cycle 1     1: out r1
    42
    cycle 2     2: halt

    The program halted normally after 3 cycles.

    """
  with_tool(() => {
    expect run_command("run print.asm --trace -d value@1").stdout.starts_with(expected)
  })
}

test "a trace shows an instruction as it was fetched" with scenarios {
  with_tool(() => {
    expect mcheck("run", "store r0, [0]\njump 0", "--trace").stdout.lines()[..3]
      == ["cycle 0     0: store r0, [0]", "cycle 1     1: jump 0", "cycle 2     0: word 0x00000000"]
    expect mcheck("run", "jump end\nspace 65534\nend: set r0, 0", "--trace").stdout.lines()[2]
      == "cycle 2     65536: (no such word)"
  })
}

test "the command prints the model's output and outcomes, with or without a trace" with scenarios {
  with_tool(() => {
    var rng = random.new(3)
    for _ in 0..150 {
      trial = random_runs.draw_trial(edit rng, Op.all)
      plain = random_runs.run_model(trial)
      names = trial.damages.map(damage => "{damage.address}@{damage.cycle}")
      write_file("trial.bin", image.encode(trial.setup.program))
      options = names.map(name => " -d {name}").join("")
      command = "run trial.bin --max-cycles {random_runs.max_cycles}{options}"
      result = run_command(command)
      expect ["halted", "machine check", "", "crashed", "running"][result.exit_code] == plain.ending
      expect result.stdout.starts_with(plain.output.map(value => "{value}\n").join("") + "\n")
      for index, name in names {
        outcome = plain.outcome(index).replace("_", " ")
        expect result.stdout.contains("\nDamage {index + 1} ({name}): {outcome}. ")
      }

      expect result.stdout.contains("the lost flag is SET") == plain.has_lost

      traced = run_command("{command} --trace")
      expect traced.exit_code == result.exit_code
      expect traced.stdout.lines().filter(line => not line.starts_with("cycle "))
        == result.stdout.lines()
    }
  })
}

test "a handler can't print a damage's number" with scenarios {
  source = """
    handler h
    load r1, [50]
    out r1
    h: severity r2, 0
    out r2
    cause r2, 0
    out r2
    site r2, 0
    out r2
    place r2, 0
    out r2
    halt
    """
  with_tool(() => {
    others = " -d 60@0".repeat(each(0, 7))
    expect mcheck("run", source, "{others} -d 50@0".trim()).stdout.starts_with("1\n1\n1\n50\n\n")
  })
}

test "words that make no sense are refused" with scenarios {
  with_tool(() => {
    expect_refusal("survey print.asm -w value..2", "--words value..2: the range goes backward")
    for words in [
      "65536", "0..65536", "nowhere", "r1", "..", "1..", "..1", "1...2", "1..2..3", "1@0",
    ] {
      expect_refusal(
        "survey print.asm -w 0 -w {words}",
        "--words {words}: the word has to be an address from 0 to 65535, or one of the program's labels",
      )
    }
  })
}

test "assembly under another name is run as bytes" with scenarios {
  ending = "The program crashed at address 0 after 1 cycle: 0x73657420 isn't an instruction."
  with_tool(() => {
    write_file("p.s", "set r1, 42\nout r1\nhalt \n")
    expect run_command("run p.s") == CommandResult { exit_code: 3, stdout: "\n{ending}\n" }
  })
}

test "a lone carriage return is reported ahead of an earlier mistake" with scenarios {
  with_tool(() => {
    write_file("p.asm", "frob\nout r1\r\nhalt\r")
    expect_refusal("survey p.asm", "p.asm:3: a carriage return isn't followed by a line feed")
  })
}
