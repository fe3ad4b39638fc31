// The warnings of synonyms that are apart.
import ./fixtures { reported }
import ./samples { Sample }

test "synonyms that are apart are reported, even once they've been renamed" {
  expect reported("(('é',A1),A);", names_unlisted: true) == [
    "t:1:3: é isn't on the list",
    "t:1:7: renamed A1 to A",
    "t:1:7: warning: A1 is one of 2 separate branches of A",
    "t:1:11: warning: A is one of 2 separate branches of A",
  ]
  expect reported("((B,A),A);").size == 2
  expect reported("((A,A),B);(A,B);").is_empty()
}

test "a second run warns of the same synonyms" (sample: Sample) {
  input = sample.input()
  warnings_on = [input.text, input.new_text()].map(text => {
    input.with_text(text)
      .report()
      .filter_map(line => line.cut_text(" is one of ").1.map(rest => "{rest}"))
  })

  expect warnings_on[0] == warnings_on[1]
}
