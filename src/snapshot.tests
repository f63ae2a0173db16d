import ./assembler
import ./machine { Setup }
import ./storage { Tag }

test "a snapshot matches just when the whole machine is as it was" {
  // A lap changes a word, the handler or the error registers. An `xor` changes its word back.
  lap = each(
    "set r5, 1",
    "store r1, [65535]",
    "handler 9",
    "load r2, [200]",
    "out r2",
    "xor r0, 1",
    "xor r5, 1",
  )
  source = "handler on\nload r2, [200]\nset r1, 1\non: {lap}\njump on"
  var now = Machine.new(Setup { program: assembler.assemble(source).program })
  _ = now.damage(200, Tag(0))
  for _ in 0..each(3, 5, 9) { _ = now.step() }

  earlier = copy now
  var snapshot = Snapshot.new(now)
  for _ in 0..12 {
    _ = now.step()
    expect snapshot.may_match(now) or now != earlier
    expect snapshot.matches(now) == (now == earlier)
  }
}
