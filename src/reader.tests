import exec { FakeExec, FakeStreams, Script, Scripts }

with Exec, Scripts = FakeExec.new(), Net = FakeStreams.new()

const answer = `{"client":"Ann","issuer":"Acme","form":"W-2","page":1,"confidence":0.9}`

fn outcome(script: Script) -> Outcome {
  Exec.register("ocr", script)
  Reader { program: "ocr", timeout: 1m }.read_page("page.png")
}

test "an answer may have other fields" {
  expect outcome(Script { steps: [:sleep(59s), :stdout(answer)] })
    == :answered(Reading { client: "Ann", issuer: "Acme", form: "W-2", page: 1 })
}

test "an answer doesn't count unless the helper ends well" {
  expect outcome(Script { steps: [:stdout(answer), :sleep(1h)] }) == :failed("the reader timed out")
  expect outcome(Script { steps: [:stdout(answer)], code: 3 })
    == :failed("the reader failed with code 3")
}

test "an answer that names no page is illegible" {
  output = each(
    "",
    "null",
    `{"client":"Ann"}`,
    answer.replace("Ann", " "),
    answer.replace("Ann", `\u001b`),
  )
  expect outcome(Script { steps: [:stdout(output)] }) is :illegible(_)
}

test "a helper that can't start isn't blamed on the page" {
  expect outcome(Script { runnable: false }) fails error.Error { .. }
}
