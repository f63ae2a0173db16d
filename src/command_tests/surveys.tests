// What `survey` prints: its words and their names, its verdicts, and its long and endless runs.
import random
import server/scenarios { CommandResult, run_command, write_file }
import ../image
import ../main { mcheck, recover_source, sum_source, with_tool }
import ../verdicts

test "a survey of sum.asm" with scenarios {
  expected = """
    word 0: 0 fatal, 1-25 unnoticed
    word 1: 0-1 fatal, 2-25 unnoticed
    word 2: 0-2 fatal, 3-25 unnoticed
    word 3: 0-3 fatal, 4-25 unnoticed
    word 4 (again): 0-16 fatal, 17-25 unnoticed
    word 5 (again+1): 0-17 fatal, 18-25 unnoticed
    word 6 (again+2): 0-18 fatal, 19-25 unnoticed
    word 7 (again+3): 0-19 fatal, 20-25 unnoticed
    word 8 (again+4): 0-20 fatal, 21-25 unnoticed
    word 9 (again+5): 0-21 fatal, 22-25 unnoticed
    word 10 (again+6): 0-22 fatal, 23-25 unnoticed
    word 11 (again+7): 0-23 fatal, 24-25 unnoticed
    word 12 (again+8): 0-24 fatal, 25 unnoticed
    word 13 (again+9): 0-25 fatal
    word 14 (prices): 0-4 fatal, 5-25 unnoticed
    word 15 (prices+1): 0-10 fatal, 11-25 unnoticed
    word 16 (prices+2): 0-16 fatal, 17-25 unnoticed
    word 17 (total): 0-22 unnoticed, 23 fatal, 24-25 unnoticed
    word 18 (note): 0-25 unnoticed
    word 19 (backup): 0-25 unnoticed

    Total: 261 unnoticed, 0 recovered, 0 wrong, 259 fatal, 0 crashed, 0 hung

    """
  with_tool(() => {
    expect mcheck("survey", sum_source) == CommandResult { stdout: expected }
  })
}

test "a survey of recover.asm" with scenarios {
  expected = """
    word 0: 0 fatal, 1-4 unnoticed
    word 1: 0-1 crashed, 2-4 unnoticed
    word 2: 0-2 crashed, 3-4 unnoticed
    word 3: 0-3 crashed, 4 unnoticed
    word 4: 0-4 crashed
    word 5 (mend): 0-4 unnoticed
    word 6 (mend+1): 0-4 unnoticed
    word 7 (mend+2): 0-4 unnoticed
    word 8 (mend+3): 0-4 unnoticed
    word 9 (mend+4): 0-4 unnoticed
    word 10 (mend+5): 0-4 unnoticed
    word 11 (mend+6): 0-4 unnoticed
    word 12 (rate): 0-1 recovered, 2-4 unnoticed
    word 13 (spare): 0-4 unnoticed

    Total: 53 unnoticed, 2 recovered, 0 wrong, 1 fatal, 14 crashed, 0 hung

    """
  with_tool(() => {
    expect mcheck("survey", recover_source) == CommandResult { stdout: expected }
  })
}

test "a survey of chosen words, while the handler mends another" with scenarios {
  expected = """
    word 3: 0-11 crashed, 12 recovered
    word 11 (mend+6): 0-9 fatal, 10-12 recovered
    word 12 (rate): 0-12 recovered
    word 13 (spare): 0-4 fatal, 5-12 recovered

    Total: 0 unnoticed, 25 recovered, 0 wrong, 15 fatal, 12 crashed, 0 hung

    """
  with_tool(() => {
    expect mcheck("survey", recover_source, "-d rate@0 -w spare --words mend+6..spare -w 3")
      == CommandResult { stdout: expected }
  })
}

test "a survey names a word by the first of its labels, and sees what a program reads of the error registers"
    with scenarios {
  source = """
    load r1, [tip]
    store r1, [500]
    set r1, 7
    severity r2, 0
    out r2
    halt
    tip:
    extra: word 5, 6
    """
  expected = """
    word 0: 0 fatal, 1-5 unnoticed
    word 1: 0-1 fatal, 2-5 unnoticed
    word 2: 0-2 fatal, 3-5 unnoticed
    word 3: 0-3 fatal, 4-5 unnoticed
    word 4: 0-4 fatal, 5 unnoticed
    word 5: 0-5 fatal
    word 6 (tip): 0 wrong, 1-5 unnoticed
    word 7 (tip+1): 0-5 unnoticed
    word 500: 0-5 unnoticed

    Total: 32 unnoticed, 0 recovered, 1 wrong, 21 fatal, 0 crashed, 0 hung

    """
  with_tool(() => {
    expect mcheck("survey", source) == CommandResult { stdout: expected }
  })
}

test "a word has no name beyond the program's end, or in a byte program" with scenarios {
  with_tool(() => {
    expect mcheck("survey", "start: halt\nend:", "-w 65535 -w start..end").stdout.lines()[..3]
      == ["word 0 (start): 0 fatal", "word 1: 0 unnoticed", "word 65535: 0 unnoticed"]
    expect run_command("assemble example.asm -o example.bin").exit_code == 0
    expect run_command("survey example.bin").stdout.starts_with("word 0: 0 fatal\n\n")
  })
}

// Reads a line such as "word 3: 0-2 fatal, 3 hung", and returns the verdict of each cycle.
fn verdicts_in(line: Str) -> List<Text> {
  var verdicts = List<Text>()
  for span in (line.cut(':').1 else "").split(',') {
    (cycles, some(verdict)) = span.trim().cut(' ') else panic("a span has a verdict")
    (first, last) = cycles.cut('-')
    expect first.to_int() == verdicts.size
    verdicts.grow_to(((last else first).to_int() else panic("it's a cycle")) + 1, verdict)
  }

  verdicts
}

test "a survey prints the verdicts that run --compare prints" with scenarios {
  with_tool(() => {
    var rng = random.new(6)
    for _ in 0..30 {
      (standard, damages) = verdicts.draw_case(edit rng)
      write_file("sample.bin", image.encode(standard.setup.program))
      limit = if rng.below(2) == 0 { " --max-cycles {standard.limit}" } else { "" }
      options = damages.map(damage => " -d {damage.address}@{damage.cycle}").join("") + limit
      lines = run_command("survey sample.bin{options}").stdout.lines()
      for _ in 0..10 {
        word = rng.below(standard.setup.program.size)
        expect lines[word].starts_with("word {word}: ")
        surveyed = verdicts_in(lines[word])
        cycle = rng.below(surveyed.size)
        expect run_command("run sample.bin{options} -d {word}@{cycle} --compare").stdout
          .contains("\n\nVerdict: {surveyed[cycle]}.")
      }
    }
  })
}

test "a survey of a long run" with scenarios {
  source = """
    handler again
    set r1, 50000
    first: sub r1, 1
    jnz r1, first
    load r2, [a]
    set r1, 50000
    second: sub r1, 1
    jnz r1, second
    out r2
    store r1, [b]
    halt
    again: retry
    a: word 9
    b: word 0
    """
  expected = """
    word 12 (a): 0-100002 hung, 100003-200006 unnoticed
    word 13 (b): 0-200006 unnoticed

    Total: 300011 unnoticed, 0 recovered, 0 wrong, 0 fatal, 0 crashed, 100003 hung

    """
  with_tool(() => {
    expect mcheck("survey", source, "-w a..b") == CommandResult { stdout: expected }
  })
}

test "a survey whose base run hangs covers each cycle up to the limit" with scenarios {
  source = """
    handler h
    load r1, [a]
    out r1
    halt
    h: retry
    a: word 1
    """
  expected = """
    word 0: 0 fatal, 1-11 hung
    word 1: 0-11 hung
    word 2: 0-11 hung
    word 3: 0-11 hung
    word 4 (h): 0-11 fatal
    word 5 (a): 0-11 hung

    Total: 0 unnoticed, 0 recovered, 0 wrong, 13 fatal, 0 crashed, 59 hung

    """
  with_tool(() => {
    expect mcheck("survey", source, "-d a@0 --max-cycles 12") == CommandResult { stdout: expected }
  })
}

test "a survey doesn't wait for the limit if a handler with a loop retries for ever"
    with scenarios {
  source = """
    handler h
    load r1, [a]
    out r1
    halt
    h: set r8, 0
    l: clear r8
    add r8, 1
    move r9, r8
    less r9, 4
    jnz r9, l
    retry
    a: word 1
    """
  expected = """
    word 0: 0 fatal, 1-3 unnoticed
    word 1: 0-1 hung, 2-3 unnoticed
    word 2: 0-2 hung, 3 unnoticed
    word 3: 0-3 hung
    word 4 (h): 0-3 unnoticed
    word 5 (l): 0-3 unnoticed
    word 6 (l+1): 0-3 unnoticed
    word 7 (l+2): 0-3 unnoticed
    word 8 (l+3): 0-3 unnoticed
    word 9 (l+4): 0-3 unnoticed
    word 10 (l+5): 0-3 unnoticed
    word 11 (a): 0-1 hung, 2-3 unnoticed

    Total: 36 unnoticed, 0 recovered, 0 wrong, 1 fatal, 0 crashed, 11 hung

    """
  with_tool(() => {
    expect mcheck("survey", source, "--max-cycles 1000000000000")
      == CommandResult { stdout: expected }
  })
}

test "a handler that mends the damage at its 5,000th try isn't hung" with scenarios {
  source = """
    handler h
    load r1, [a]
    out r1
    halt
    h: set r8, 0
    l: clear r8
    add r8, 1
    move r9, r8
    less r9, 4
    jnz r9, l
    load r9, [tries]
    sub r9, 1
    store r9, [tries]
    jnz r9, again
    set r1, 1
    again: set r9, 0
    retry
    a: word 1
    tries: word 5000
    """
  expected = """
    word 17 (a): 0-1 recovered, 2-3 unnoticed

    Total: 2 unnoticed, 2 recovered, 0 wrong, 0 fatal, 0 crashed, 0 hung

    """
  with_tool(() => {
    expect mcheck("survey", source, "-w a --max-cycles 1000000000000")
      == CommandResult { stdout: expected }
  })
}
