// Simulated signatures. Only this module can make a signed value, and it needs the signer's key to
// do so, which gives the nodes what real signatures would: a node can pass on what another has
// signed, but can't alter it.

// Nodes are numbered from 0 here, and from 1 where a person sees them.
pub type NodeId = Size

pub fn node_ids(nodes: Size) -> List<NodeId> { List.filled_by(nodes, node => node) }

pub type Key { pub readonly node: NodeId }

pub type Signed<T> { pub readonly signer: NodeId, pub readonly content: T }

pub fn issue_keys(nodes: Size) -> List<Key> {
  claim result.size == nodes and every node, key in result { key.node == node }

  List.filled_by(nodes, node => Key { node })
}

pub fn Key.sign<T>(self, take content: T) -> Signed<T> { Signed { signer: @node, content } }

// One statement with the signatures of several nodes.
pub type Cosigned<T> { pub readonly signers: Set<NodeId>, pub readonly content: T }

pub fn Key.cosign<T>(self, take content: T) -> Cosigned<T> {
  claim every node: NodeId { result.signers.has(node) == (node == @node) }

  Cosigned { signers: Set.of([@node]), content }
}

pub fn Cosigned.add_signers<T: Equal>(edit self, other: Cosigned<T>) {
  require @content == other.content
  claim identical(@content, old @content)
  claim every node: NodeId {
    @signers.has(node) == ((old @signers).has(node) or other.signers.has(node))
  }

  @signers.add_all(other.signers)
}
