// Why a label stays on its tips: it only moves to its fork's heir, and only if that's a fork. The
// heir of a removed node is a tip, and that of any other stands for it.
part of annotations

spec fn is_tip_or_none(parsed: Parsed, heir: Size?) -> Bool {
  if heir is some(tip) {
    tip < parsed.tree.nodes.size and parsed.tree.nodes[tip].is_tip
  }
}

spec fn is_heir(parsed: Parsed, plan: Plan, at: Int, heir: Size?) -> Bool {
  0 <= at < plan.pruned.fates.size
    and if plan.pruned.fates[at] is :removed {
      is_tip_or_none(parsed, heir)
    } else {
      heir is some(to) and plan.pruned.stands_for(parsed.tree.nodes, to, at)
    }
}

spec fn is_source(parsed: Parsed, heirs: [Size?], to: Size, from: Size) -> Bool {
  from < heirs.size
    and heirs[from] == to
    and to < parsed.tree.nodes.size
    and not parsed.tree.nodes[to].is_tip
    and from < parsed.layouts.size
    and not parsed.layouts[from].label.is_empty()
}

spec fn label_given(inherited: Map<Size, Inherited>, to: Size) -> Text? {
  if inherited.get(to) is some(given) { given.label } else { none }
}

// The label that `to` has been given, once the nodes before `end` have been dealt with.
spec fn label_due(parsed: Parsed, sources: Map<Size, Size>, end: Int, to: Size) -> Text? {
  if sources.get(to) is some(from)
      and from != to
      and from < end
      and from < parsed.layouts.size
      and from < parsed.tree.nodes.size
      and not parsed.tree.nodes[from].is_tip {
    some(parsed.layouts[from].label)
  } else {
    none
  }
}
