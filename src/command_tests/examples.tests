// Each program in examples/ does what its comment says.
import server/scenarios
import ../main { mcheck, newest_source, overflow_source, recover_source, sum_source, with_tool }

test "sum.asm does what its comment says" with scenarios {
  with_tool(() => {
    (damage, outcome) = each(
      ("total@0", "overwritten"),
      ("total@23", "fatal"),
      ("prices@0", "fatal"),
      ("prices@10", "latent"),
      ("note@0", "carried"),
      ("again@5", "fatal"),
    )
    stdout = mcheck("run", sum_source, "-d {damage}").stdout
    expect stdout.contains("Damage 1 ({damage}): {outcome}.")
    expect stdout.starts_with(if outcome == "fatal" { "\nA machine check" } else { "42\n\n" })
  })
}

test "recover.asm does what its comment says" with scenarios {
  with_tool(() => {
    mended = mcheck("run", recover_source, "-d rate@0")
    expect mended.exit_code == 0 and mended.stdout.starts_with("42\n\n")
    expect mended.stdout.contains("Damage 1 (rate@0): handled.")

    killed = mcheck("run", recover_source, "-d rate@0 -d spare@0")
    expect killed.exit_code == 1 and killed.stdout.contains("r1 now holds damage 2 instead")
    expect killed.stdout.contains(
      "Damage 2 (spare@0): fatal. It was used while the handler was running. The check at cycle 2 "
    )
  })
}

test "overflow.asm does what its comment says" with scenarios {
  with_tool(() => {
    expect mcheck("run", overflow_source, "-d a@0").stdout.starts_with("1\n2\n0\n0\n0\n\n")

    stdout = mcheck("run", overflow_source, "-d a@0 -d b@0 -d c@0 -d d@0 -d e@0").stdout
    expect stdout.starts_with("2\n1\n1\n1\n1\n\n")
    expect stdout.contains("from word 22 to r5 (deferred, lost: the slots are full)")
    expect stdout.contains("(recoverable, replacing a milder record in slot 0)")
    expect stdout.contains("its record is lost, to make room for a graver one of damage 1")
  })
}

test "newest.asm does what its comment says" with scenarios {
  options = "-d a@0 -d b@0 -d c@0 -d d@0 -d e@0"
  with_tool(() => {
    usual = mcheck("run", newest_source, options)
    expect usual.exit_code == 3 and usual.stdout.contains("there's no address 65541.")

    saved = mcheck("run", newest_source, "{options} --keep-newest")
    expect saved.exit_code == 0 and saved.stdout.starts_with("50\n\n")
    expect saved.stdout.contains("word 16 is overwritten, and is clean again")
  })
}
