// Standard output and standard error. A write that fails is remembered, and the run goes on.
import system { Stdout }
import unix { Stderr }
import ./pulse { Pulse }
import ./pulse_log

pub type Output {
  has_csv: Bool,  // The CSV takes standard output, and moves the story to standard error.
  pub readonly is_whole: Bool = true,
}

// Prints the CSV's header, if there's to be one.
pub fn Output.start(has_csv: Bool) -> Output {
  if has_csv { Console.print(pulse_log.header) }
  Output { has_csv }
}

pub fn Output.log_pulse(self, attempt_number: Int, pulse: Pulse) {
  if @has_csv { Console.print(pulse_log.row(attempt_number, pulse)) }
}

// Prints a part of the story.
pub fn Output.tell(edit self, text: Str) {
  claim @is_whole == (old @is_whole and every Stderr.write(_) returned answer { answer is :done })

  if @has_csv { @print_error(text) } else { Console.print(text) }
}

pub fn Output.print_error(edit self, text: Str) {
  if Stderr.write("{text}\n") is :failed(_) { @is_whole = false }
}

// The runtime checks standard output too, but only if main returns 0.
pub fn Output.finish(edit self) {
  if Stdout.flush() is :done { return }
  @is_whole = false
  @print_error("The program couldn't write its standard output.")
}
