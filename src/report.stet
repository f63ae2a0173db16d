// Puts a run into words.
import ./decide { Mistake }
import ./session { Finish }
import ./storage { Tag }

pub fn ending_text(finish: Finish) -> Text {
  after = "after {finish.cycles.with_noun("cycle")}"
  match finish.ending {
    :halted => "The program halted normally {after}."
    :machine_check(_, tag) =>
      "A machine check stopped the program {after}, because of {damage_name(tag)}."
    :crashed(mistake) =>
      "The program crashed at address {finish.machine.pc} {after}: {mistake_text(mistake)}."
    :out_of_cycles => "The program was still running {after}, which is the limit."
  }
}

// People count damages from 1.
fn damage_name(tag: Tag) -> Text { "damage {Int(u32(tag)) + 1}" }

fn mistake_text(mistake: Mistake) -> Text {
  match mistake {
    :not_an_instruction(bits) => "0x{Int(bits).hex(8)} isn't an instruction"
    :bad_address(address) => "there's no address {address}"
    :bad_slot(slot) => "there's no error slot {slot}"
    :not_in_handler => "there's no handler to return from"
  }
}
