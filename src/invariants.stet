// Says what's true of every store, for the claims on that type.
//
// Throughout, `links` is the part of the store's list that's in use, without any draft.
part of terms

pub spec fn Store.has(self, term: Term) -> Bool { Int(term) < @nodes.size }

// Says whether this store has all of an earlier one's terms, unchanged.
pub spec fn Store.extends(self, earlier: Store) -> Bool {
  earlier.nodes.is_prefix_of(@nodes) and earlier.used_links.is_prefix_of(@used_links)
}

spec fn Store.has_same_terms(self, other: Store) -> Bool {
  @nodes == other.nodes and @used_links == other.used_links
}

spec fn is_preset(node: Node, at: Int) -> Bool {
  node.depth == 0
    and Int(node.original) == at
    and if at < preset_numbers {
      node.kind is :number and node.payload == lowest_preset + at + max_small and node.count == 1
    } else {
      node.kind is :letter and node.payload == 'A' + (at - preset_numbers) and node.count == 0
    }
}

spec fn parts_of(node: Node, links: [Term]) -> [Term] {
  end = Int(node.payload) + node.count
  if node.depth == 0 or end > links.size { [] } else { links[node.payload..end] }
}

spec fn filing_hash(node: Node, index: Int, links: [Term]) -> u32 {
  if Int(node.original) == index {
    node.hash
  } else {
    ordered_hash(node.kind, parts_of(node, links))
  }
}

// A node's parts are in the list, and only a node that has parts can have another as its original.
spec fn is_linked(node: Node, index: Int, links: [Term]) -> Bool {
  if node.depth == 0 {
    Int(node.original) == index
  } else {
    Int(node.payload) + node.count <= links.size
  }
}

// The table has every node but the presets, so that looking for one again will find it.
spec fn are_all_filed(nodes: [Node], links: [Term], table: Slots) -> Bool {
  opaque
  every index in preset_count..nodes.size {
    table.has(filing_hash(nodes[index], index, links), index)
  }
}

spec fn are_all_linked(nodes: [Node], links: [Term]) -> Bool {
  every index, node in nodes { is_linked(node, index, links) }
}

spec fn is_small(node: Node) -> Bool { node.kind is :number and node.count > 0 }

spec fn is_large(node: Node) -> Bool { node.kind is :number and node.count == 0 }

// This is true of each number and register that isn't a preset, and no letter is added.
spec fn is_sound_leaf(node: Node, large_numbers: [Fraction]) -> Bool {
  top = Int(node.payload) - max_small
  if is_small(node) {
    ratio.is_reduced(top, node.count)
      and not is_preset_number(top, node.count)
      and node.hash == scramble(:number, u64(node.payload) | (u64(node.count) << 32))
  } else if is_large(node) {
    large_numbers.get(node.payload) is some(value)
      and value.to_small() is none
      and node.hash == scramble(:number, value.fingerprint())
  } else {
    node.kind is :register and node.hash == scramble(:register, node.payload)
  }
}

spec fn is_preset_number(top: Int, bottom: Int) -> Bool {
  bottom == 1 and lowest_preset <= top < lowest_preset + preset_numbers
}

spec fn are_equal_leaves(a: Node, b: Node, large_numbers: [Fraction]) -> Bool {
  a.kind == b.kind
    and if is_large(a) and is_large(b) {
      large_numbers.get(a.payload) == large_numbers.get(b.payload)
    } else {
      a.payload == b.payload and (a.kind is not :number or a.count == b.count)
    }
}

// No number, letter or register is stored twice, and each small number is in lowest terms.
spec fn are_leaves_sound(nodes: [Node], large_numbers: [Fraction]) -> Bool {
  opaque
  every index in preset_count..nodes.size {
    node = nodes[index]
    (node.depth == 0) == node.kind.is_leaf
      and if node.kind.is_leaf {
        is_sound_leaf(node, large_numbers) and every earlier in 0..index {
          not are_equal_leaves(nodes[earlier], node, large_numbers)
        }
      } else {
        true
      }
  }
}
