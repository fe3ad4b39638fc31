// Lists each node as its parent, its label and its length.
fn outline(text: Str) -> Text {
  var parts = List<Text>()
  _ = read_trees(text, parsed => {
    for at, node in parsed.tree.nodes {
      parent = node.parent.map(fork => "{fork}") else "root"
      parts.push("{parent}/{parsed.layouts[at].label}/{node.length?.text() else ""}")
    }
  })

  parts.join(" ")
}

fn error_in(text: Str) -> Text {
  _ = outline(text) catch e { return "{e.line}:{e.column}: {e.message}" }
  "no error"
}

test "forks, labels and lengths are read" {
  expect outline("((A:1,B:2e-1)G:3,C);") == "root// 0/G/3 1/A/1 1/B/0.2 0/C/"
  expect outline("('it''s (a), [b]':1,,:2);") == "root// 0/'it''s (a), [b]'/1 0// 0//2"
  expect outline("\u{feff}[&R] A;\r\n(B)C:1; [end]") == "root/A/ root/C/1 0/B/"
  expect outline("( [a [b] it's] A [c] : [d] 1 [e] ) [f] G [g] ;") == "root/G/ 0/A/1"
}

test "a comment belongs to the node that a reader would give it to" {
  text = "[file]\n( [fork]\n  [above] A:1, [on A]\n  B, [before C] C [on C]\n  [last]\n) [x] G;\n"
  rest = read_trees(text, parsed => {
    [fork, a, b, c] = parsed.layouts else panic("there are four nodes")
    expect parsed.preface == "[file]\n"
    expect (fork.opening, fork.closing, fork.label_gap) == (" [fork]", "\n  [last]\n", " [x] ")
    expect (a.indent, a.lead, a.remark) == ("\n  ", "[above] ", " [on A]")
    expect (b.remark, c.lead, c.trail) == ("", "[before C] ", " [on C]")
  })

  expect rest == "\n"
}

test "a mistake is reported with its place" {
  hint = "(a name with spaces or punctuation needs single quotes)"
  expect error_in(" [only] ") == "1:9: there's no tree in this file"
  expect error_in("(A,B)") == "1:6: expected a semicolon, but the file ends"
  expect error_in("(A,B));") == "1:6: expected a semicolon"
  expect error_in("((A,B);") == "1:7: expected a comma or a closing parenthesis"
  expect error_in("(A,\nHomo sapiens);") == "2:6: expected a comma or a closing parenthesis {hint}"
  expect error_in("(A:,B);") == "1:4: expected a branch length, such as 0.25 or 1e-3"
  expect error_in("(A,'B\n,'C');") == "1:4: this quote isn't closed on its line"
  expect error_in("(A, [a [b] B);") == "1:5: this comment isn't closed"
  expect error_in("(A,B); junk") == "1:12: expected a semicolon, but the file ends"
}
