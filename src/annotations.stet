// Moves what the curators wrote on the nodes that go to the nodes that take their place.
import ./length
import ./names
import ./newick { Layout, Parsed }
import ./plan { Plan }
import ./report { Event, Finding }

// What a node that stays is given: a label in place of its own, and comments to go on each side.
pub data Inherited { label: Text? = none, before: List<Text> = [], after: List<Text> = [] }

// The result has an entry only for the nodes that are given something.
pub fn move(parsed: Parsed, plan: Plan, edit findings: List<Finding>) -> Map<Size, Inherited> {
  heirs = find_heirs(parsed, plan)
  label_sources = choose_labels(parsed, heirs)
  var inherited = Map<Size, Inherited>()
  for at, layout in parsed.layouts {
    if not parsed.tree.nodes[at].is_tip and not layout.label.is_empty() {
      if place_label(layout.label, at, heirs[at], label_sources, edit inherited) is some(event) {
        findings.push(Finding { offset: layout.offset, event })
      }
    }

    if not plan.keeps(at) {
      move_comments(layout, heirs[at], edit inherited, edit findings)
    }
  }

  inherited
}

// A comment stays on the side of the branch that it was on. One that starts with & is a program's
// data about one node, such as its age, so it would be false on any other.
fn move_comments(
  layout: Layout,
  heir: Size?,
  edit inherited: Map<Size, Inherited>,
  edit findings: List<Finding>,
) {
  front = newick.comments_in(layout.lead + layout.opening)
  back = newick.comments_in(
    layout.closing + layout.label_gap + layout.colon + layout.trail + layout.remark
  )
  for index, comment in front + back {
    if heir is some(to) and not comment.starts_with("[&") {
      edit given = inherited.get_or_insert(to, Inherited {})
      if index < front.size { given.before.push(comment) } else { given.after.push(comment) }
    } else {
      findings.push(Finding { offset: layout.offset, event: :comment_removed(comment) })
    }
  }
}

// A node's heir is the kept node that now stands for its tips. It has none if they were all
// withdrawn, and a node that's kept is its own heir.
fn find_heirs(parsed: Parsed, plan: Plan) -> List<Size?> {
  var heirs = copy plan.merges.keepers
  for at, fate in reverse plan.pruned.fates {
    match fate {
      :kept => heirs[at] = at
      :bypassed(child) => heirs[at] = heirs[child]
      :removed => if parsed.tree.nodes[at].parent is some(fork) and heirs[at] is some(heir) {
        // If that fork is removed too, all of its tips merged into this one heir or were withdrawn.
        heirs[fork] = heir
      }
    }
  }

  heirs
}

// Maps each kept fork that will have a label to the fork that the label comes from. A name wins
// over a support value, and otherwise the innermost wins, as it's the most specific.
fn choose_labels(parsed: Parsed, heirs: [Size?]) -> Map<Size, Size> {
  var sources = Map<Size, Size>()
  for at, layout in reverse parsed.layouts {
    heir = heirs[at] else continue
    if parsed.tree.nodes[heir].is_tip or layout.label.is_empty() { continue }

    edit source = sources.get_or_insert(heir, at)
    if source != at and is_support(parsed.layouts[source].label) and not is_support(layout.label) {
      source = at
    }
  }

  sources
}

// Returns none if the label stays where it is.
fn place_label(
  label: Str,
  at: Size,
  heir: Size?,
  sources: Map<Size, Size>,
  edit inherited: Map<Size, Inherited>,
) -> Event? {
  to = heir else return :label_removed(label)
  if sources.get(to) == at {
    if to == at { return none }
    inherited.get_or_insert(to, Inherited {}).label = some(label)
    return :label_moved(label)
  }

  // A support value means nothing once its fork has gone.
  if is_support(label) and to != at { return :label_removed(label) }

  inherited.get_or_insert(to, Inherited {}).after.push(as_comment(label))
  :label_commented(label)
}

// Whether a fork's label is a measure of confidence, such as 95, 0.98, 80% or 88.5/100.
fn is_support(label: Str) -> Bool {
  label.split('/').all(part => is_number(part.trim_suffix("%")))
}

fn is_number(text: Str) -> Bool {
  _ = length.parse(text) catch _ { return false }
  true
}

fn as_comment(label: Str) -> Text {
  kind = if is_support(label) { "support" } else { "group" }
  "[{kind} {names.of_label(label).replace("[", "(").replace("]", ")")}]"
}
