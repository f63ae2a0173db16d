import server/scenarios { CommandResult, read_file, read_file_bytes, run_command, write_file }

const print_source = "load r1, [value]\nout r1\nhalt\nvalue: word 42\n"

fn with_tool(scene: fn()) {
  scenarios.run(main, autostart: false, files: [("print.asm", print_source)], scene)
}

fn expect_refusal(arguments: Str, message: Str) {
  expect run_command(arguments) == CommandResult { exit_code: 2, stderr: "mcheck: {message}\n" }
}

test "assembly and its bytes run alike" with scenarios {
  with_tool(() => {
    expected = CommandResult { stdout: "42\n\nThe program halted normally after 3 cycles.\n" }
    expect run_command("run print.asm") == expected
    expect run_command("assemble print.asm -o print.bin") == CommandResult {}
    expect read_file_bytes("print.bin") == [4, 0x10, 0, 3, 6, 0x10, 0, 0, 1, 0, 0, 0, 0, 0, 0, 42]
    expect run_command("run print.bin") == expected
  })
}

test "each other ending has its own exit code" with scenarios {
  with_tool(() => {
    write_file("empty.bin", "")
    (arguments, exit_code, ending) = each(
      (
        "print.asm -d value@0",
        1,
        "A machine check stopped the program after 2 cycles, because of damage 1.",
      ),
      (
        "empty.bin",
        3,
        "The program crashed at address 0 after 1 cycle: 0x00000000 isn't an instruction.",
      ),
      (
        "print.asm --max-cycles 1",
        4,
        "The program was still running after 1 cycle, which is the limit.",
      ),
    )
    result = run_command("run {arguments}")
    expect result.exit_code == exit_code and result.stdout.starts_with("\n{ending}\n")
  })
}

test "a damage that makes no sense is refused" with scenarios {
  with_tool(() => {
    expect_refusal("run print.asm -d 3", "--damage 3: expected WORD@CYCLE")
    expect_refusal("run print.asm -d 3@-1", "--damage 3@-1: the cycle has to be a number from 0 up")
    for word in ["65536", "value+65533", "nowhere", "r1", ""] {
      expect_refusal(
        "run print.asm -d {word}@0",
        "--damage {word}@0: the word has to be an address from 0 to 65535, or one of the program's labels",
      )
    }
  })
}

test "a file that isn't a program is refused" with scenarios {
  with_tool(() => {
    write_file("bad.asm", "halt\nfrob\n")
    write_file("odd.bin", "abc")
    expect_refusal("run none.asm", "\"none.asm\": no such file or folder")
    expect_refusal("run bad.asm", "bad.asm:2: 'frob' isn't an instruction")
    expect_refusal(
      "run odd.bin",
      "odd.bin: a byte program's size has to be a multiple of 4 (assembly's name ends in .asm)",
    )
  })
}

test "assembling never overwrites the source" with scenarios {
  with_tool(() => {
    expect_refusal("assemble print.asm -o ./print.asm", "--out is the source file")
    expect read_file("print.asm") == print_source
  })
}
