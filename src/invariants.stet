// Says what's true of every store, for the claims on that type.
//
// Throughout, `links` is the part of the store's list that's in use, without any draft.
part of terms

pub spec fn Store.has(self, term: Term) -> Bool { Int(term) < @nodes.size }

// Says whether this store has all of an earlier one's terms, unchanged.
pub spec fn Store.extends(self, earlier: Store) -> Bool {
  earlier.nodes.is_prefix_of(@nodes) and earlier.used_links.is_prefix_of(@used_links)
}

pub spec fn Store.parts(self, term: Term) -> [Term] {
  if @has(term) { parts_of(@nodes[Int(term)], @used_links) } else { [] }
}

// Says whether the term is the one with this kind and these parts, in this order.
pub spec fn Store.is_made_of(self, term: Term, kind: Kind, parts: [Term]) -> Bool {
  @has(term) and not kind.is_leaf and @nodes[Int(term)].kind == kind and @parts(term) == parts
}

pub spec fn Store.are_alike(self, kind: Kind, a: [Term], b: [Term]) -> Bool {
  are_alike(@nodes, kind, a, b)
}

pub spec fn Store.has_all(self, parts: [Term]) -> Bool { are_in(@nodes, parts) }

// These say what `kind`, `unordered_key` and `unordered_hash` do, for any term.
pub spec fn Store.kind_of(self, term: Term) -> Kind { @nodes.get(Int(term))?.kind else :number }

pub spec fn Store.key_of(self, term: Term) -> u32 { key_of(@nodes, term) }

pub spec fn Store.hash_at(self, term: Term) -> u32 { hash_at(@nodes, term) }

pub spec fn Store.hash_for(self, kind: Kind, parts: [Term]) -> u32 { hash_for(@nodes, kind, parts) }

spec fn Store.has_same_terms(self, other: Store) -> Bool {
  @nodes == other.nodes and @used_links == other.used_links
}

spec fn is_preset(node: Node, at: Int) -> Bool {
  node.depth == 0
    and Int(node.original) == at
    and if at < preset_numbers {
      node.kind is :number and node.payload == lowest_preset + at + max_small and node.count == 1
    } else {
      node.kind is :letter and node.payload == 'A' + (at - preset_numbers) and node.count == 0
    }
}

spec fn parts_of(node: Node, links: [Term]) -> [Term] {
  end = Int(node.payload) + node.count
  if node.depth == 0 or end > links.size { [] } else { links[node.payload..end] }
}

spec fn filing_hash(node: Node, index: Int, links: [Term]) -> u32 {
  if Int(node.original) == index {
    node.hash
  } else {
    ordered_hash(node.kind, parts_of(node, links))
  }
}

// A node's parts are in the list, and only a node that has parts can have another as its original.
spec fn is_linked(node: Node, index: Int, links: [Term]) -> Bool {
  if node.depth == 0 {
    Int(node.original) == index
  } else {
    Int(node.payload) + node.count <= links.size
  }
}

// The table has every node but the presets, so that looking for one again will find it.
spec fn are_all_filed(nodes: [Node], links: [Term], table: Slots) -> Bool {
  opaque
  every index in preset_count..nodes.size {
    table.has(filing_hash(nodes[index], index, links), index)
  }
}

spec fn are_all_linked(nodes: [Node], links: [Term]) -> Bool {
  every index, node in nodes { is_linked(node, index, links) }
}

spec fn is_small(node: Node) -> Bool { node.kind is :number and node.count > 0 }

spec fn is_large(node: Node) -> Bool { node.kind is :number and node.count == 0 }

// This is true of each number and register that isn't a preset, and no letter is added.
spec fn is_sound_leaf(node: Node, large_numbers: [Fraction]) -> Bool {
  top = Int(node.payload) - max_small
  if is_small(node) {
    ratio.is_reduced(top, node.count)
      and not is_preset_number(top, node.count)
      and node.hash == scramble(:number, u64(node.payload) | (u64(node.count) << 32))
  } else if is_large(node) {
    large_numbers.get(node.payload) is some(value)
      and value.to_small() is none
      and node.hash == scramble(:number, value.fingerprint())
  } else {
    node.kind is :register and node.hash == scramble(:register, node.payload)
  }
}

spec fn is_preset_number(top: Int, bottom: Int) -> Bool {
  bottom == 1 and lowest_preset <= top < lowest_preset + preset_numbers
}

spec fn are_equal_leaves(a: Node, b: Node, large_numbers: [Fraction]) -> Bool {
  a.kind == b.kind
    and if is_large(a) and is_large(b) {
      large_numbers.get(a.payload) == large_numbers.get(b.payload)
    } else {
      a.payload == b.payload and (a.kind is not :number or a.count == b.count)
    }
}

// No number, letter or register is stored twice, and each small number is in lowest terms.
spec fn are_leaves_sound(nodes: [Node], large_numbers: [Fraction]) -> Bool {
  opaque
  every index in preset_count..nodes.size {
    node = nodes[index]
    (node.depth == 0) == node.kind.is_leaf
      and if node.kind.is_leaf {
        is_sound_leaf(node, large_numbers) and every earlier in 0..index {
          not are_equal_leaves(nodes[earlier], node, large_numbers)
        }
      } else {
        true
      }
  }
}

spec fn are_in(nodes: [Node], parts: [Term]) -> Bool {
  every part in parts { Int(part) < nodes.size }
}

spec fn key_of(nodes: [Node], term: Term) -> u32 {
  if Int(term) < nodes.size { u32(nodes[Int(term)].original) } else { 0 }
}

spec fn hash_at(nodes: [Node], term: Term) -> u32 {
  if Int(term) < nodes.size { nodes[Int(term)].hash } else { 0 }
}

spec fn keys_of(nodes: [Node], parts: [Term]) -> [u32] { parts.map(part => key_of(nodes, part)) }

// Says whether two lists of parts have the same keys, in any order if that's all right for the
// kind.
spec fn are_alike(nodes: [Node], kind: Kind, a: [Term], b: [Term]) -> Bool {
  opaque
  if kind.is_unordered {
    is_permutation(keys_of(nodes, a), keys_of(nodes, b))
  } else {
    keys_of(nodes, a) == keys_of(nodes, b)
  }
}

spec fn hash_for(nodes: [Node], kind: Kind, parts: [Term]) -> u32 {
  opaque
  first = if kind.is_unordered or parts.size == 0 { 0 } else { Int(hash_at(nodes, parts[0])) }
  scramble(
    kind,
    u64((first * (1 << 32) + parts.sum(part => hash_at(nodes, part))).floor_mod(1 << 64)),
  )
}

// A term's parts are older and shallower. Its original is alike, and is its own original.
spec fn is_sound_compound(nodes: [Node], links: [Term], index: Int) -> Bool {
  require 0 <= index < nodes.size

  node = nodes[index]
  parts = parts_of(node, links)
  (every part in parts { Int(part) < index and nodes[Int(part)].depth < node.depth })
    and node.hash == hash_for(nodes, node.kind, parts)
    and Int(node.original) <= index
    and is_original(nodes, Int(node.original))
    and nodes[Int(node.original)].depth > 0
    and nodes[Int(node.original)].kind == node.kind
    and nodes[Int(node.original)].hash == node.hash
    and are_alike(nodes, node.kind, parts_of(nodes[Int(node.original)], links), parts)
}

spec fn is_original(nodes: [Node], index: Int) -> Bool {
  0 <= index < nodes.size and Int(nodes[index].original) == index
}

// Two terms differ in kind or in their parts, and two originals differ by more than order.
spec fn are_distinct(nodes: [Node], links: [Term], a: Int, b: Int) -> Bool {
  require 0 <= a < nodes.size, 0 <= b < nodes.size

  (kind, left, right) = (nodes[a].kind, parts_of(nodes[a], links), parts_of(nodes[b], links))
  kind != nodes[b].kind
    or (left != right
      and not (is_original(nodes, a)
        and is_original(nodes, b)
        and are_alike(nodes, kind, left, right)))
}

spec fn are_compounds_sound(nodes: [Node], links: [Term]) -> Bool {
  opaque
  every index in 0..nodes.size {
    if nodes[index].depth > 0 {
      is_sound_compound(nodes, links, index) and every earlier in 0..index {
        if nodes[earlier].depth > 0 { are_distinct(nodes, links, earlier, index) }
      }
    }
  }
}

// Says whether a node with these parts would be sound, and unlike all the others.
spec fn is_new_compound(nodes: [Node], links: [Term], node: Node, parts: [Term]) -> Bool {
  (every part in parts {
    Int(part) < nodes.size and nodes[Int(part)].depth < node.depth
  })
    and node.hash == hash_for(nodes, node.kind, parts)
    and is_missing(nodes, links, node.kind, parts, nodes.get(Int(node.original))?.original)
    and (Int(node.original) == nodes.size or is_original(nodes, Int(node.original)))
}

// Says that no term has this kind and these parts, and which original is alike, if any is.
spec fn is_missing(
  nodes: [Node],
  links: [Term],
  kind: Kind,
  parts: [Term],
  original: Term?,
) -> Bool {
  opaque
  (every node in nodes {
    node.depth == 0 or node.kind != kind or parts_of(node, links) != parts
  })
    and match original {
      some(term) => is_original_for(nodes, links, Int(term), kind, parts)
      none => every index in 0..nodes.size { not is_original_for(nodes, links, index, kind, parts) }
    }
}

spec fn is_original_for(
  nodes: [Node],
  links: [Term],
  index: Int,
  kind: Kind,
  parts: [Term],
) -> Bool {
  is_original(nodes, index)
    and nodes[index].depth > 0
    and nodes[index].kind == kind
    and are_alike(nodes, kind, parts_of(nodes[index], links), parts)
}
