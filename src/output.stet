// Standard output. All text is printed into one buffer, which is quick and never fails. It's a
// flush that sends the text on, and finds out if any was lost.
import io
import ./report
import ./session { Cycle, Happening }

// A program may never end, so a run flushes this often. A flush for every line would be ten times
// slower.
const cycles_per_flush = 1 << 16

pub data LostOutput { error: io.Error }

// Prints the text and a newline, and flushes them.
pub fn print_now(text: Str) {
  Console.print(text)
  flush()
}

// Prints what a run shows as it goes: the program's output, and the trace if there is one.
pub type RunPrinter { is_traced: Bool, flushed_at: Cycle = 0 }

pub fn RunPrinter.new(is_traced: Bool) -> RunPrinter { RunPrinter { is_traced } }

// A call would slow every run that has many events.
pub inline fn RunPrinter.observe(edit self, happening: Happening) {
  if @is_traced { Console.print(report.trace_line(happening)) }
  :ran(step) = happening else return
  if step.event is :printed(value) { Console.print("{value}") }
  if step.cycle - @flushed_at >= cycles_per_flush {
    flush()
    @flushed_at = step.cycle
  }
}

// Waits for a slow reader, and fails if anything that was printed has been lost. `with_stdout` ends
// by doing just that, and it gives an io.Error, which `Stdout.flush` doesn't.
fn flush() {
  io.with_stdout(_ => {}) catch error { fail LostOutput { error } }
}
