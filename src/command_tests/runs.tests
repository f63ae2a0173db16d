// What `run` prints as it goes, with and without `--trace`, and the code that it exits with.
import random
import server/scenarios { run_command, write_file }
import ../image
import ../isa { Op }
import ../main { mcheck, with_tool }
import ../random_runs
import ../test_runs { run_model }

test "each other ending has its own exit code" with scenarios {
  with_tool(() => {
    write_file("empty.bin", "")
    (arguments, exit_code, ending) = each(
      (
        "print.asm -d value@0",
        1,
        "A machine check stopped the program after 2 cycles: output depended on damage 1.",
      ),
      (
        "empty.bin",
        3,
        "The program crashed at address 0 after 1 cycle: 0x00000000 isn't an instruction.",
      ),
      (
        "print.asm --max-cycles 1",
        4,
        "The program was still running after 1 cycle, which is the limit.",
      ),
    )
    result = run_command("run {arguments}")
    expect result.exit_code == exit_code and result.stdout.starts_with("\n{ending}\n")
  })
}

test "the command prints the model's output and outcomes, with or without a trace" with scenarios {
  with_tool(() => {
    var rng = random.new(3)
    for _ in 0..150 {
      sample = random_runs.draw_sample(edit rng, Op.all)
      plain = run_model(sample.setup, sample.damages, random_runs.max_cycles)
      names = sample.damages.map(damage => "{damage.address}@{damage.cycle}")
      write_file("sample.bin", image.encode(sample.setup.program))
      options = names.map(name => " -d {name}").join("")
      command = "run sample.bin --max-cycles {random_runs.max_cycles}{options}"
      result = run_command(command)
      expect ["halted", "machine check", "", "crashed", "running"][result.exit_code] == plain.ending
      expect result.stdout.starts_with(plain.output.map(value => "{value}\n").join("") + "\n")
      for index, name in names {
        outcome = plain.outcome(index).replace("_", " ")
        expect result.stdout.contains("\nDamage {index + 1} ({name}): {outcome}. ")
      }

      expect result.stdout.contains("the lost flag is SET") == plain.has_lost

      traced = run_command("{command} --trace")
      expect traced.exit_code == result.exit_code
      expect traced.stdout.lines().filter(line => not line.starts_with("cycle "))
        == result.stdout.lines()
    }
  })
}

test "a handler can't print a damage's number" with scenarios {
  source = """
    handler h
    load r1, [50]
    out r1
    h: severity r2, 0
    out r2
    cause r2, 0
    out r2
    site r2, 0
    out r2
    place r2, 0
    out r2
    halt
    """
  with_tool(() => {
    others = " -d 60@0".repeat(each(0, 7))
    expect mcheck("run", source, "{others} -d 50@0".trim()).stdout.starts_with("1\n1\n1\n50\n\n")
  })
}

test "a trace shows every cycle, with the output in its place" with scenarios {
  expected = """
    cycle 0     0: load r1, [3]
    cycle 1                                damage 1: word 3 is damaged
    cycle 1     1: out r1
    42
    cycle 2     2: halt

    The program halted normally after 3 cycles.

    """
  with_tool(() => {
    expect run_command("run print.asm --trace -d value@1").stdout.starts_with(expected)
  })
}

test "a trace shows an instruction as it was fetched" with scenarios {
  with_tool(() => {
    expect mcheck("run", "store r0, [0]\njump 0", "--trace").stdout.lines()[..3]
      == ["cycle 0     0: store r0, [0]", "cycle 1     1: jump 0", "cycle 2     0: word 0x00000000"]
    expect mcheck("run", "jump end\nspace 65534\nend: set r0, 0", "--trace").stdout.lines()[2]
      == "cycle 2     65536: (no such word)"
  })
}
