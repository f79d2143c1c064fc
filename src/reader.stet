// Runs the reader helper on one page.
import error
import exec
import json
import ./books { Reading }

// An answer is four short fields. This only stops a helper that has gone wrong from filling the
// memory.
const max_output_bytes = 16 << 20

pub data Reader { program: Setting, timeout: Duration }

pub type Outcome =
  | answered(Reading)
  | illegible(reason: Text)  // The helper did its work, so another try wouldn't help.
  | failed(reason: Text)

// Fails if the helper can't be started or the task is canceled, since that's no fault of the
// page's.
pub fn Reader.read_page(self, file: Path) -> Outcome {
  // With a tree, whatever the helper has started is stopped when it exits or times out.
  options = exec.Start { error: :inherit, group: :tree(0s) }
  command: Command = "{@program} {exec.any_argument(file)}"
  run = exec.run(command, options, timeout: @timeout, max_output_bytes: max_output_bytes) catch e {
    match e.result.status {
      :not_runnable | :failed(_) | :canceled => fail error.other("can't run the reader: {e}")
      :timed_out => return :failed("the reader timed out")
      :too_large => return :failed("the reader printed too much")
      :needs_terminal => return :failed("the reader asked for the terminal")
      :exited(_) | :killed(_) => e.result  // It only left a process behind.
    }
  }

  if run.status is not :exited(0) { return :failed("the reader failed with code {run.code()}") }
  :answered(json.decode<Reading>(run.unchecked_output) catch e {
    return :illegible("the reader's answer is no use: {e}")
  })
}
