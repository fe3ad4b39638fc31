// Moves what the curators wrote on the nodes that go to the nodes that take their place.
part proofs/annotations

import ./length
import ./names
import ./newick { Layout, Parsed }
import ./plan { Plan }
import ./report { Event, Finding }

// What a node that stays is given: a label in place of its own, and comments to go on each side.
pub data Inherited { label: Text? = none, before: List<Text> = [], after: List<Text> = [] }

// What a fork's label says. Where labels meet, a later kind wins over an earlier one.
type LabelKind = blank | support | name

// Whether the kept fork `to` may have `label`: it holds just the surviving tips of a fork that had
// it.
pub spec fn may_have_label(parsed: Parsed, plan: Plan, to: Int, label: Str) -> Bool {
  any from, layout in parsed.layouts {
    layout.label == label and plan.pruned.stands_for(parsed.tree.nodes, to, from)
  }
}

// Whether the label of the fork `from` is still a label, there or on a fork that stands for it.
pub spec fn is_still_a_label(
  parsed: Parsed,
  plan: Plan,
  inherited: Map<Size, Inherited>,
  from: Size,
) -> Bool {
  any to in 0..parsed.layouts.size {
    plan.pruned.stands_for(parsed.tree.nodes, to, from)
      and if inherited.get(to) is some(given) and given.label is some(moved) {
        from < parsed.layouts.size and moved == parsed.layouts[from].label
      } else {
        to == from
      }
  }
}

pub spec fn is_quoted(findings: [Finding], label: Str) -> Bool {
  any finding in findings {
    match finding.event {
      :label_commented(quoted) | :label_removed(quoted) => quoted == label
      else => false
    }
  }
}

// The result has an entry only for the nodes that are given something.
pub fn move(parsed: Parsed, plan: Plan, edit findings: List<Finding>) -> Map<Size, Inherited> {
  proved require plan.fits(parsed.tree), parsed.layouts.size == parsed.tree.nodes.size

  // A label only moves to a fork that holds the same surviving tips.
  claim every to, given in result {
    if given.label is some(moved) { may_have_label(parsed, plan, to, moved) }
  }

  // Each fork's label is still a label of the same surviving tips, or else it's quoted.
  claim every at, layout in parsed.layouts {
    if not parsed.tree.nodes[at].is_tip and not layout.label.is_empty() {
      is_still_a_label(parsed, plan, result, at) or is_quoted(findings, layout.label)
    }
  }

  heirs = find_heirs(parsed, plan)
  label_sources = choose_labels(parsed, heirs)
  var inherited = Map<Size, Inherited>()
  for at, layout in parsed.layouts {
    invariant every to in 0..parsed.layouts.size {
      label_given(inherited, to) == label_due(parsed, label_sources, at, to)
    }

    invariant every to, _ in inherited { to < parsed.layouts.size }
    invariant every done in 0..at {
      if not parsed.tree.nodes[done].is_tip and not parsed.layouts[done].label.is_empty() {
        (heirs[done] is some(heir) and label_sources.get(heir) == done)
          or is_quoted(findings, parsed.layouts[done].label)
      }
    }

    if not parsed.tree.nodes[at].is_tip and not layout.label.is_empty() {
      if place_label(layout.label, at, heirs[at], label_sources, edit inherited) is some(event) {
        findings.push(Finding { offset: layout.offset, event })
      }
    }

    if not plan.keeps(at) {
      move_comments(layout, parsed.tree.nodes[at].is_tip, heirs[at], edit inherited, edit findings)
    }
  }

  inherited
}

// A comment stays on the side of the branch that it was on. One that starts with & is a program's
// data about one node, such as its age, so it would be false on any other. So would a fork's
// support.
fn move_comments(
  layout: Layout,
  is_tip: Bool,
  heir: Size?,
  edit inherited: Map<Size, Inherited>,
  edit findings: List<Finding>,
) {
  claim every to: Size { label_given(inherited, to) == label_given(old inherited, to) }
  claim every to, _ in inherited { (old inherited).has(to) or to == heir }
  claim (old findings).is_prefix_of(findings)

  front = newick.comments_in(layout.lead + layout.opening)
  middle = newick.comments_in(layout.closing + layout.label_gap + layout.colon)
  back = newick.comments_in(layout.trail + layout.remark)
  has_support = not is_tip and has_support_after_length(layout)
  for index, comment in front + middle + back {
    is_forks_support = has_support and index == front.size + middle.size
    if heir is some(to) and not comment.starts_with("[&") and not is_forks_support {
      edit given = inherited.get_or_insert(to, Inherited {})
      if index < front.size { given.before.push(comment) } else { given.after.push(comment) }
    } else {
      findings.push(Finding { offset: layout.offset, event: :comment_removed(comment) })
    }
  }
}

// RAxML writes support as in `:0.2[95]`. Anywhere else, a number may be a curator's year or
// footnote.
fn has_support_after_length(layout: Layout) -> Bool {
  not layout.length.is_empty()
    and layout.trail.strip_prefix("[") is some(rest)
    and kind_of(rest.cut(']').0) is :support
}

// A node's heir is the kept node that now stands for its tips. It has none if they were all
// withdrawn, and a node that's kept is its own heir.
fn find_heirs(parsed: Parsed, plan: Plan) -> List<Size?> {
  proved require plan.fits(parsed.tree)
  claim result.size == parsed.tree.nodes.size
  claim every at, heir in result { is_heir(parsed, plan, at, heir) }

  var heirs = copy plan.merges.keepers
  for at, fate in reverse plan.pruned.fates {
    invariant every done in at..heirs.size { is_heir(parsed, plan, done, heirs[done]) }
    invariant every later in 0..at { is_tip_or_none(parsed, heirs[later]) }

    match fate {
      :kept => heirs[at] = at
      :bypassed(child) => heirs[at] = heirs[child]
      :removed => if parsed.tree.nodes[at].parent is some(fork) and heirs[at] is some(heir) {
        // If that fork is removed too, all of its tips merged into this one heir or were withdrawn.
        heirs[fork] = heir
      }
    }
  }

  heirs
}

// Maps each kept fork that will have a label to the fork that the label comes from. Among labels
// of one kind the innermost wins, as it's the most specific.
fn choose_labels(parsed: Parsed, heirs: [Size?]) -> Map<Size, Size> {
  claim every to, from in result { is_source(parsed, heirs, to, from) }

  var sources = Map<Size, Size>()
  for at, layout in reverse parsed.layouts {
    heir = heirs[at] else continue
    if parsed.tree.nodes[heir].is_tip or layout.label.is_empty() { continue }

    edit source = sources.get_or_insert(heir, at)
    if source != at and Int(kind_of(layout.label)) > Int(kind_of(parsed.layouts[source].label)) {
      source = at
    }
  }

  sources
}

// Returns none if the label stays where it is.
fn place_label(
  label: Str,
  at: Size,
  heir: Size?,
  sources: Map<Size, Size>,
  edit inherited: Map<Size, Inherited>,
) -> Event? {
  to = heir else return :label_removed(label)
  if sources.get(to) == at {
    if to == at { return none }
    inherited.get_or_insert(to, Inherited {}).label = some(label)
    return :label_moved(label)
  }

  // A support value means nothing once its fork has gone.
  kind = kind_of(label)
  if kind is :blank or (kind is :support and to != at) { return :label_removed(label) }

  inherited.get_or_insert(to, Inherited {}).after.push(as_comment(label))
  :label_commented(label)
}

// Quotes are only spelling, so '95' is a support value and '' is blank.
fn kind_of(label: Str) -> LabelKind {
  text = names.of_label(label)
  if text.is_empty() { :blank } else if is_support(text) { :support } else { :name }
}

// Whether a text is a measure of confidence, such as 95, 0.98, 80% or 88.5/100. Of several
// measures, some may be left out or marked, as in /100 or */95/-.
fn is_support(text: Str) -> Bool {
  parts = text.split('/').map(part => part.trim())
  measures = parts.filter(part => part is not "" | "-" | "*")
  not measures.is_empty() and measures.all(measure => is_number(measure.trim_suffix("%")))
}

fn is_number(text: Str) -> Bool {
  _ = length.parse(text) catch _ { return false }
  true
}

fn as_comment(label: Str) -> Text {
  word = if kind_of(label) is :support { "support" } else { "group" }
  "[{word} {names.of_label(label).replace("[", "(").replace("]", ")")}]"
}
