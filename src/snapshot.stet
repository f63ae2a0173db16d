// Tells exactly when a machine is back to how it was, cheaply enough to ask at every cycle.
import ./machine { Machine }
import ./storage { Place, Word, register }

// Comparing all of the words is slow, so a snapshot watches one that it last saw differ, which is
// its witness. The rest are only compared once that one is as it was again.
pub type Snapshot { pub readonly machine: Machine, witness: Place, witness_word: Word }
  claim @witness_word == @machine.words.get(@witness)

pub fn Snapshot.new(machine: Machine) -> Snapshot {
  claim result.machine == machine

  Snapshot { machine, witness: register(0), witness_word: machine.words.get(register(0)) }
}

// A quick test for the hot loop. Most machines that differ fail it.
pub inline fn Snapshot.may_match(self, now: Machine) -> Bool {
  // The harm: the hot loop runs past a repeat.
  claim if now == @machine { result }

  now.pc == @machine.pc and now.words.get(@witness) == @witness_word
}

// The cheap parts are compared first. If one of a machine's fields is left out here, the first
// claim can't be proved.
pub inline fn Snapshot.matches(edit self, now: Machine) -> Bool {
  claim result == (now == @machine)
  claim @machine == old @machine

  if not @may_match(now) or now.errors != @machine.errors { return false }
  if now.handler != @machine.handler or now.interrupted != @machine.interrupted { return false }

  // The search starts at the witness, so the words take turns, and a few that often change back
  // can't hide one that never does.
  @witness = now.words.find_difference(@machine.words, @witness) else return true
  @witness_word = @machine.words.get(@witness)
  false
}
