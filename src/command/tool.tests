// The tests in this folder run the real main on a simulated machine, with a file for each subject.
import server/scenarios { CommandResult, run_command }
import /src/main

pub fn autopatch(arguments: Str) -> CommandResult {
  var result = CommandResult {}
  scenarios.run(main.main, autostart: false, () => { result = run_command(arguments) })
  result
}

// Each file is all that one command prints on standard output, and is named for its arguments. To
// add one, or to change one on purpose, save the built program's output there:
//
//     tmp/main --trouble ideal --seed 5 > src/command/transcripts/trouble_ideal_seed_5.txt
const transcripts: [(Str, Str)] = embed "transcripts/"

pub fn transcript_of(arguments: Str) -> Text {
  name = arguments.words().map(word => word.trim_chars("-")).join("_") + ".txt"
  file = transcripts.first_where(file => file.0 == name) else panic("transcripts/ has no {name}")
  file.1
}

// Expects the command to print exactly its transcript, and nothing on standard error. `highlights`
// are the parts of it that the test is about, in the order that they're printed.
pub fn expect_transcript(arguments: Str, highlights: [Str], exit_code: Int = 0) {
  result = autopatch(arguments)
  expect result == CommandResult { exit_code, stdout: transcript_of(arguments) }

  var rest: Str = result.stdout
  for highlight in highlights {
    rest = rest.cut_text(highlight).1 else panic("the transcript doesn't go on to say: {highlight}")
  }
}
