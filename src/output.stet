// Standard output and standard error. A write that fails is remembered, and the run goes on.
import system { Stdout }
import unix { Stderr }

pub type Output {
  // A CSV takes standard output, and moves the story to standard error.
  pub readonly has_csv: Bool,
  pub readonly is_whole: Bool = true,
}

pub fn Output.new(has_csv: Bool) -> Output { Output { has_csv } }

// Prints a part of the story.
pub fn Output.tell(edit self, text: Str) {
  claim @is_whole == (old @is_whole and every Stderr.write(_) returned answer { answer is :done })

  if @has_csv { @print_error(text) } else { Console.print(text) }
}

pub fn Output.print_error(edit self, text: Str) {
  if Stderr.write("{text}\n") is :failed(_) { @is_whole = false }
}

// The runtime checks standard output too, but only if main returns 0.
pub fn Output.finish(edit self) {
  if Stdout.flush() is :done { return }
  @is_whole = false
  @print_error("The program couldn't write its standard output.")
}
