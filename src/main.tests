// How the command reads and writes its files, and what input it refuses. The helpers here also
// serve src/command_tests, which has a file for each kind of answer.
import server/scenarios { CommandResult, read_file, read_file_bytes, run_command, write_file }

pub const sum_source: [u8] = embed "../examples/sum.asm"
pub const recover_source: [u8] = embed "../examples/recover.asm"
pub const overflow_source: [u8] = embed "../examples/overflow.asm"
pub const newest_source: [u8] = embed "../examples/newest.asm"
const print_source = "load r1, [value]\nout r1\nhalt\nvalue: word 42\n"

pub fn with_tool(scene: fn()) {
  scenarios.run(main, autostart: false, files: [("print.asm", print_source)], scene)
}

// Saves the source as example.asm, and runs the command on it.
pub fn mcheck(command: Str, source: [u8], options: Str = "") -> CommandResult {
  write_file("example.asm", source)
  run_command("{command} example.asm {options}")
}

pub fn expect_refusal(arguments: Str, message: Str) {
  expect run_command(arguments) == CommandResult { exit_code: 2, stderr: "mcheck: {message}\n" }
}

test "assembly and its bytes run alike" with scenarios {
  with_tool(() => {
    expected = CommandResult { stdout: "42\n\nThe program halted normally after 3 cycles.\n" }
    expect run_command("run print.asm") == expected
    expect run_command("assemble print.asm -o print.bin") == CommandResult {}
    expect read_file_bytes("print.bin") == [4, 0x10, 0, 3, 6, 0x10, 0, 0, 1, 0, 0, 0, 0, 0, 0, 42]
    expect run_command("run print.bin") == expected
  })
}

test "assembly under another name is run as bytes" with scenarios {
  ending = "The program crashed at address 0 after 1 cycle: 0x73657420 isn't an instruction."
  with_tool(() => {
    write_file("p.s", "set r1, 42\nout r1\nhalt \n")
    expect run_command("run p.s") == CommandResult { exit_code: 3, stdout: "\n{ending}\n" }
  })
}

test "lines may end in LF or CR LF, and a byte program may hold a carriage return" with scenarios {
  with_tool(() => {
    write_file("p.asm", "set r1, 7\r\nout r1 ; print\r\nout r1\nhalt\r\n")
    expect run_command("run p.asm")
      == CommandResult { stdout: "7\n7\n\nThe program halted normally after 4 cycles.\n" }

    write_file("p.bin", [2, 0x10, 0, '\r', 6, 0x10, 0, 0, 1, 0, 0, 0])
    expect run_command("run p.bin")
      == CommandResult { stdout: "13\n\nThe program halted normally after 3 cycles.\n" }
  })
}

test "a file that isn't a program is refused" with scenarios {
  with_tool(() => {
    write_file("bad.asm", "halt\nfrob\n")
    write_file("odd.bin", "abc")
    expect_refusal("run none.asm", "\"none.asm\": no such file or folder")
    expect_refusal("run bad.asm", "bad.asm:2: 'frob' isn't an instruction")
    expect_refusal(
      "run odd.bin",
      "odd.bin: a byte program's size has to be a multiple of 4 (assembly's name ends in .asm)",
    )
  })
}

test "a lone carriage return is refused by each command that reads assembly" with scenarios {
  command = each("run", "run --compare", "survey", "assemble -o p.bin")
  with_tool(() => {
    write_file("p.asm", "set r1, 7\nout r1 ; print\rout r1\nhalt\n")
    expect_refusal("{command} p.asm", "p.asm:2: a carriage return isn't followed by a line feed")
    expect read_file_bytes("p.bin") is none
  })
}

test "a lone carriage return is reported ahead of an earlier mistake" with scenarios {
  with_tool(() => {
    write_file("p.asm", "frob\nout r1\r\nhalt\r")
    expect_refusal("survey p.asm", "p.asm:3: a carriage return isn't followed by a line feed")
  })
}

test "a damage that makes no sense is refused" with scenarios {
  with_tool(() => {
    expect_refusal("run print.asm -d 3", "--damage 3: expected WORD@CYCLE")
    expect_refusal("run print.asm -d 3@-1", "--damage 3@-1: the cycle has to be a number from 0 up")
    for word in ["65536", "value+65533", "nowhere", "r1", ""] {
      expect_refusal(
        "run print.asm -d {word}@0",
        "--damage {word}@0: the word has to be an address from 0 to 65535, or one of the program's labels",
      )
    }
  })
}

test "words that make no sense are refused" with scenarios {
  with_tool(() => {
    expect_refusal("survey print.asm -w value..2", "--words value..2: the range goes backward")
    for words in [
      "65536", "0..65536", "nowhere", "r1", "..", "1..", "..1", "1...2", "1..2..3", "1@0",
    ] {
      expect_refusal(
        "survey print.asm -w 0 -w {words}",
        "--words {words}: the word has to be an address from 0 to 65535, or one of the program's labels",
      )
    }
  })
}

test "assembling never overwrites the source" with scenarios {
  with_tool(() => {
    expect_refusal("assemble print.asm -o ./print.asm", "--out is the source file")
    expect read_file("print.asm") == print_source
  })
}

test "assembling leaves another program's source alone" with scenarios {
  with_tool(() => {
    write_file("one.asm", "set r1, 1\nout r1\nhalt\n")
    write_file("two.asm", "set r1, 2\nout r1\nhalt\n")
    expect_refusal(
      "assemble one.asm -o two.asm",
      "--out two.asm: a name that ends in .asm is for assembly, not bytes",
    )
    expect run_command("run two.asm")
      == CommandResult { stdout: "2\n\nThe program halted normally after 3 cycles.\n" }
  })
}
