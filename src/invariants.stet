// Says what's true of every store, for the claims on that type.
//
// Throughout, `links` is the part of the store's list that's in use, without any draft.
part of terms

pub spec fn Store.has(self, term: Term) -> Bool { Int(term) < @nodes.size }

// Says whether this store has all of an earlier one's terms, unchanged.
pub spec fn Store.extends(self, earlier: Store) -> Bool {
  earlier.nodes.is_prefix_of(@nodes) and earlier.used_links.is_prefix_of(@used_links)
}

spec fn Store.has_same_terms(self, other: Store) -> Bool {
  @nodes == other.nodes and @used_links == other.used_links
}

spec fn is_preset(node: Node, at: Int) -> Bool {
  node.depth == 0
    and Int(node.original) == at
    and if at < preset_numbers {
      node.kind is :number and node.payload == lowest_preset + at + max_small and node.count == 1
    } else {
      node.kind is :letter and node.payload == 'A' + (at - preset_numbers) and node.count == 0
    }
}

spec fn parts_of(node: Node, links: [Term]) -> [Term] {
  end = Int(node.payload) + node.count
  if node.depth == 0 or end > links.size { [] } else { links[node.payload..end] }
}

spec fn filing_hash(node: Node, index: Int, links: [Term]) -> u32 {
  if Int(node.original) == index {
    node.hash
  } else {
    ordered_hash(node.kind, parts_of(node, links))
  }
}

// A node's parts are in the list, and only a node that has parts can have another as its original.
spec fn is_linked(node: Node, index: Int, links: [Term]) -> Bool {
  if node.depth == 0 {
    Int(node.original) == index
  } else {
    Int(node.payload) + node.count <= links.size
  }
}

// The table has every node but the presets, so that looking for one again will find it.
spec fn are_all_filed(nodes: [Node], links: [Term], table: Slots) -> Bool {
  opaque
  every index in preset_count..nodes.size {
    table.has(filing_hash(nodes[index], index, links), index)
  }
}

spec fn are_all_linked(nodes: [Node], links: [Term]) -> Bool {
  every index, node in nodes { is_linked(node, index, links) }
}
