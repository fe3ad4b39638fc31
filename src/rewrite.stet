// Writes the nodes that a plan keeps, from the pieces of their original text.
import ./annotations { Inherited }
import ./labeling { Labeling }
import ./newick { Parsed }
import ./plan { Plan }
import ./renaming { NewNames }

type Writer {
  labeling: read Labeling,
  parsed: read Parsed,
  plan: read Plan,
  new_names: read NewNames,
  inherited: read Map<Size, Inherited>,
  text: Text = "",
}

// Returns the new text of the tree, from its first token to its semicolon.
pub fn tree_text(
  labeling: Labeling,
  parsed: Parsed,
  plan: Plan,
  new_names: NewNames,
  inherited: Map<Size, Inherited>,
) -> Text {
  var writer = Writer { labeling, parsed, plan, new_names, inherited }

  // This is the path from the root to the last node that was started.
  var unfinished = List<Size>()
  for at, node in plan.pruned.nodes {
    if not plan.keeps(at) { continue }

    var previous_sibling: Size? = none
    while unfinished.last() != node.parent {
      done = unfinished.pop() else panic("a node's parent is started before it")
      writer.finish(done, has_next_sibling: unfinished.last() == node.parent)
      previous_sibling = done
    }

    writer.start(at, previous_sibling)
    unfinished.push(at)
  }

  for done in reverse unfinished { writer.finish(done, has_next_sibling: false) }
  writer.text.add(";")
  writer.text
}

fn Writer.start(edit self, at: Size, previous_sibling: Size?) {
  @text.add(@indent_of(at, previous_sibling))
  if @inherited.get(at) is some(given) {
    for comment in given.before { @text.add("{comment} ") }
  }

  layout = @parsed.layouts[at]
  @text.add(layout.lead)
  if not @parsed.tree.nodes[at].is_tip {
    @text.add("(")
    @text.add(layout.opening)
  }
}

// A line break is kept wherever a comment would otherwise be read as another node's.
fn Writer.indent_of(self, at: Size, previous_sibling: Size?) -> Text {
  usual = @parsed.layouts[@place_taken_by(at, is_first_child: previous_sibling is none)].indent
  if newick.has_line_break(usual) or @is_root(at) { return usual }

  if previous_sibling is some(before) and not @parsed.layouts[before].remark.is_empty() {
    return @parsed.layouts[before].next_indent
  }

  layout = @parsed.layouts[at]
  if newick.starts_with_remark(layout.lead) { layout.indent } else { usual }
}

fn Writer.is_root(self, at: Size) -> Bool { @plan.pruned.nodes[at].parent is none }

// A node is indented like the one whose place it takes. That's its fork's old first child if it's
// now the first, and otherwise the topmost fork that it replaces, if there is one.
fn Writer.place_taken_by(self, at: Size, is_first_child: Bool) -> Size {
  if is_first_child {
    return @plan.pruned.nodes[at].parent.map(fork => fork + 1) else 0
  }

  var place = at
  while @parsed.tree.nodes[place].parent is some(fork) and not @plan.keeps(fork) { place = fork }
  place
}

fn Writer.finish(edit self, at: Size, has_next_sibling: Bool) {
  layout = @parsed.layouts[at]
  if not @parsed.tree.nodes[at].is_tip {
    @text.add(layout.closing)
    @text.add(")")
  }

  @text.add(layout.label_gap)
  @add_label(at)
  @add_length(at)
  trail = @trail_of(at)
  if has_next_sibling {
    @text.add("{trail},{layout.remark}")
  } else if @is_root(at) {
    @text.add(trail + layout.remark)
  } else {
    @text.add(newick.with_comments_on_first_line(trail + layout.remark))
  }
}

fn Writer.add_label(edit self, at: Size) {
  label = @parsed.layouts[at].label
  if @new_names[at] is some(new) {
    @text.add(@labeling.tip_label(new, label, @plan.taxa[at].name))
  } else if @inherited.get(at) is some(given) and given.label is some(moved) {
    @text.add(moved)
  } else {
    @text.add(label)
  }
}

// A length keeps its spelling unless its value has changed.
fn Writer.add_length(edit self, at: Size) {
  layout = @parsed.layouts[at]
  length = @plan.pruned.nodes[at].length else return
  @text.add(if layout.colon.is_empty() { ":" } else { layout.colon })
  if @parsed.tree.nodes[at].length is some(original) and original.equals(length) {
    @text.add(layout.length)
  } else {
    @text.add(length.text())
  }
}

// A node's own comments come first, since a fork's support or a program's data belongs right after
// the length.
fn Writer.trail_of(self, at: Size) -> Text {
  trail = @parsed.layouts[at].trail
  given = @inherited.get(at) else return trail
  own_comments = trail.trim_end()
  var text: Text = own_comments
  for comment in given.after { text.add(" {comment}") }
  text + trail[own_comments.size..]
}
