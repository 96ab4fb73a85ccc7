// Lemmas about terms that are alike, and about what stays true as a store grows.
part of terms

proof fn alike_is_transitive(nodes: [Node], kind: Kind, a: [Term], b: [Term], c: [Term]) {
  claim if are_alike(nodes, kind, a, b) and are_alike(nodes, kind, b, c) {
    are_alike(nodes, kind, a, c)
  }
}

proof fn alike_have_one_hash(nodes: [Node], links: [Term], kind: Kind, a: [Term], b: [Term]) {
  require are_all_linked(nodes, links), are_compounds_sound(nodes, links)
  require are_in(nodes, a), are_in(nodes, b)
  claim if are_alike(nodes, kind, a, b) { hash_for(nodes, kind, a) == hash_for(nodes, kind, b) }

  hashes_follow_keys(nodes, links, a)
  hashes_follow_keys(nodes, links, b)
}

proof fn hashes_follow_keys(nodes: [Node], links: [Term], parts: [Term]) {
  require are_all_linked(nodes, links), are_compounds_sound(nodes, links), are_in(nodes, parts)
  claim every part in parts {
    hash_at(nodes, part) == hash_at(nodes, Term(key_of(nodes, part)))
  }

  claim parts.sum(part => hash_at(nodes, part))
    == keys_of(nodes, parts).sum(key => Int(hash_at(nodes, Term(key))))
}

proof fn growing_keeps_keys(nodes: [Node], more: [Node], kind: Kind, parts: [Term]) {
  require nodes.is_prefix_of(more), are_in(nodes, parts)
  claim keys_of(more, parts) == keys_of(nodes, parts)
  claim hash_for(more, kind, parts) == hash_for(nodes, kind, parts)

  prove parts.sum(part => hash_at(more, part)) == parts.sum(part => hash_at(nodes, part))
}

proof fn growing_keeps_alike(nodes: [Node], more: [Node], kind: Kind, a: [Term], b: [Term]) {
  require nodes.is_prefix_of(more), are_in(nodes, a), are_in(nodes, b)
  claim are_alike(more, kind, a, b) == are_alike(nodes, kind, a, b)

  growing_keeps_keys(nodes, more, kind, a)
  growing_keeps_keys(nodes, more, kind, b)
}

proof fn growing_keeps_parts(nodes: [Node], links: [Term], more_links: [Term], index: Int) {
  require are_all_linked(nodes, links), are_compounds_sound(nodes, links)
  require links.is_prefix_of(more_links), 0 <= index < nodes.size
  claim parts_of(nodes[index], more_links) == parts_of(nodes[index], links)
  claim are_in(nodes, parts_of(nodes[index], links))
}

proof fn adding_keeps_compounds_sound(
  nodes: [Node],
  links: [Term],
  node: Node,
  more_links: [Term],
) {
  require are_all_linked(nodes, links), are_compounds_sound(nodes, links)
  require links.is_prefix_of(more_links)
  require node.depth == 0 or is_new_compound(nodes, links, node, parts_of(node, more_links))
  claim are_compounds_sound(nodes + [node], more_links)

  more = nodes + [node]
  prove every index in 0..more.size {
    if more[index].depth > 0 { is_sound_compound(more, more_links, index) }
  } by {
    if index < nodes.size {
      old_compound_stays_sound(nodes, links, more, more_links, index)
    } else {
      new_compound_is_sound(nodes, links, node, more_links)
    }
  }

  prove every index in 0..more.size {
    every earlier in 0..index {
      if more[index].depth > 0 and more[earlier].depth > 0 {
        are_distinct(more, more_links, earlier, index)
      }
    }
  } by {
    growing_keeps_parts(nodes, links, more_links, earlier)
    if index < nodes.size { growing_keeps_parts(nodes, links, more_links, index) }
    growing_keeps_alike(
      nodes,
      more,
      more[earlier].kind,
      parts_of(more[earlier], more_links),
      parts_of(more[index], more_links),
    )
  }
}

proof fn old_compound_stays_sound(
  nodes: [Node],
  links: [Term],
  more: [Node],
  more_links: [Term],
  index: Int,
) {
  require are_all_linked(nodes, links), are_compounds_sound(nodes, links)
  require nodes.is_prefix_of(more), links.is_prefix_of(more_links)
  require 0 <= index < nodes.size, nodes[index].depth > 0
  claim is_sound_compound(more, more_links, index)

  node = nodes[index]
  growing_keeps_parts(nodes, links, more_links, index)
  growing_keeps_keys(nodes, more, node.kind, parts_of(node, links))
  growing_keeps_alike(
    nodes,
    more,
    node.kind,
    parts_of(nodes[Int(node.original)], links),
    parts_of(node, links),
  )
}

proof fn new_compound_is_sound(nodes: [Node], links: [Term], node: Node, more_links: [Term]) {
  require are_all_linked(nodes, links), are_compounds_sound(nodes, links)
  require links.is_prefix_of(more_links)
  require node.depth > 0, is_new_compound(nodes, links, node, parts_of(node, more_links))
  claim is_sound_compound(nodes + [node], more_links, nodes.size)

  (more, parts, original) = (nodes + [node], parts_of(node, more_links), Int(node.original))
  growing_keeps_keys(nodes, more, node.kind, parts)
  if original != nodes.size {
    prove is_sound_compound(nodes, links, original)
    growing_keeps_alike(nodes, more, node.kind, parts_of(nodes[original], links), parts)
    alike_have_one_hash(nodes, links, node.kind, parts_of(nodes[original], links), parts)
  }
}

// This is why it's enough to look for an original under the parts' hash.
proof fn originals_stand_for_all(store: Store, kind: Kind, parts: [Term]) {
  require are_in(store.nodes, parts)

  spec nodes = store.nodes
  spec links = store.used_links
  claim every index in 0..nodes.size {
    if is_original_for(nodes, links, index, kind, parts) {
      index >= preset_count and nodes[index].hash == hash_for(nodes, kind, parts)
    }
  } by {
    alike_have_one_hash(nodes, links, kind, parts_of(nodes[index], links), parts)
  }

  claim every node in nodes {
    if node.depth > 0 and node.kind == kind and parts_of(node, links) == parts {
      node.hash == hash_for(nodes, kind, parts)
        and is_original_for(nodes, links, Int(node.original), kind, parts)
    }
  }

  claim every a in 0..nodes.size {
    every b in 0..a {
      not (is_original_for(nodes, links, a, kind, parts)
        and is_original_for(nodes, links, b, kind, parts))
    }
  } by {
    alike_is_transitive(nodes, kind, parts_of(nodes[b], links), parts, parts_of(nodes[a], links))
  }
}

// The two lists' keys agree up to `start`, and differ there unless that's the end.
proof fn alike_after_same_start(nodes: [Node], kind: Kind, a: [Term], b: [Term], start: Int) {
  require 0 <= start <= a.size, a.size == b.size
  require every at in 0..start { key_of(nodes, a[at]) == key_of(nodes, b[at]) }
  require start == a.size or key_of(nodes, a[start]) != key_of(nodes, b[start])
  claim are_alike(nodes, kind, a, b)
    == if kind.is_unordered and start < a.size {
      is_permutation(keys_of(nodes, a[start..]), keys_of(nodes, b[start..]))
    } else {
      start == a.size
    }

  same = keys_of(nodes, a[..start])
  prove keys_of(nodes, a) == same + keys_of(nodes, a[start..])
  prove keys_of(nodes, b) == same + keys_of(nodes, b[start..])
}

proof fn pairs_in_any_order(a: [u32], b: [u32]) {
  require a.size == 2, b.size == 2, a[0] != b[0]
  claim is_permutation(a, b) == (a[0] == b[1] and a[1] == b[0])
}

proof fn sorting_tells_permutations(a: [u32], b: [u32]) {
  require a.size <= 1 << 48, b.size <= 1 << 48
  claim is_permutation(a, b) == (a.sorted() == b.sorted())
}

pub proof fn hashes_ignore_order(store: Store, kind: Kind, a: [Term], b: [Term]) {
  require store.has_all(a), store.has_all(b)
  claim if store.are_alike(kind, a, b) { store.hash_for(kind, a) == store.hash_for(kind, b) }

  alike_have_one_hash(store.nodes, store.used_links, kind, a, b)
}

pub proof fn term_is_kept(earlier: Store, later: Store, term: Term) {
  require later.extends(earlier), earlier.has(term)
  claim later.has(term) and later.kind_of(term) == earlier.kind_of(term)
  claim later.key_of(term) == earlier.key_of(term) and later.hash_at(term) == earlier.hash_at(term)
  claim later.parts(term) == earlier.parts(term)
}

pub proof fn likeness_is_kept(earlier: Store, later: Store, kind: Kind, a: [Term], b: [Term]) {
  require later.extends(earlier), earlier.has_all(a), earlier.has_all(b)
  claim later.are_alike(kind, a, b) == earlier.are_alike(kind, a, b)
  claim later.hash_for(kind, a) == earlier.hash_for(kind, a)

  growing_keeps_alike(earlier.nodes, later.nodes, kind, a, b)
  growing_keeps_keys(earlier.nodes, later.nodes, kind, a)
}

pub proof fn parts_are_older(store: Store, term: Term) {
  require store.has(term)
  claim every part in store.parts(term) { Int(part) < Int(term) }
}
