// The rule that a closing keeps what was delivered in time. When a node first sees a report's
// closing proposed in a round, any newer version of that report that it holds becomes *owed*. For
// the rest of the round, the node refuses to close the report with only the start of that version.
//
// Later versions aren't owed, or a cheat could stall the round by always having another.
import ./changes { SignedReport, Updates, adds_to, update_for }
import ./ledger { Proposal }
import ./replica { Replica }
import ./signing { NodeId }
import ./voting { Votes, shows_prepared }

// What's owed at one node, in one round.
pub type Owed {
  // The reports whose closing has been proposed.
  noted: Set<NodeId> = Set(),
  // The version that's owed, for each of those of which the node held a newer one.
  versions: Map<NodeId, SignedReport> = Map(),
}
  claim every node, _ in @versions { @noted.has(node) }

pub fn Owed.new() -> Owed { Owed {} }

// Whether a node holds the proposal to this rule. A faulty one is refused anyway, and mustn't
// settle what's owed. Once a quorum has prepared one, some nodes may have committed to it, so it's
// too late to object.
pub fn applies_to(proposal: Frozen<Proposal>, at: Replica) -> Bool {
  not proposal.closings.nodes.is_empty()
    and at.ledger.objection_to_changes(proposal.updates, proposal.closings) is none
    and not at.voter.was_prepared(proposal, 0, at.voter.view)
}

// Takes in a proposal to close these reports. `held` has the node's newer versions.
pub fn Owed.note(edit self, to_close: [NodeId], held: Updates) {
  claim every node: NodeId {
    @noted.has(node) == ((old @noted).has(node) or to_close.has(node))
  }

  // What's owed is what the node holds, unless that was settled earlier in the round.
  claim every node: NodeId {
    @versions.get(node)
      == if to_close.has(node) and not (old @noted).has(node) {
        update_for(held, node)
      } else {
        (old @versions).get(node)
      }
  }

  for node in to_close {
    if not @noted.has(node) and held[node] is some(version) { @versions[node] = version }
    @noted.add(node)
  }
}

// The nodes whose reports the proposal would close without the version that's owed.
pub fn Owed.dropped_by(self, proposal: Proposal) -> List<NodeId> {
  claim (result.size > 0) == @is_dropped_by(proposal)

  proposal.closings.nodes.filter(
    node => @versions.get(node) is some(version) and drops(proposal, version)
  )
}

pub spec fn Owed.is_dropped_by(self, proposal: Proposal) -> Bool {
  any node in proposal.closings.nodes {
    @versions.get(node) is some(version) and drops(proposal, version)
  }
}

// Whether the proposal would close a report with only the start of this version, which is newer
// than the agreed one. A version that contradicts the proposal's is a cheat's, and is no loss.
fn drops(proposal: Proposal, version: SignedReport) -> Bool {
  proposal.closings.nodes.has(version.signer)
    and if update_for(proposal.updates, version.signer) is some(kept) {
      adds_to(version.content.value, kept.content.value)
    } else {
      true
    }
}

// A node may back a proposal if it has noted each closing and none drops what's owed, or else if a
// quorum prepared the proposal in an earlier view.
pub spec fn Owed.allows_backing(
  self,
  proposal: Frozen<Proposal>,
  view: Size,
  certificates: [Votes],
) -> Bool {
  shows_prepared(certificates, proposal, 0, view)
    or (not @is_dropped_by(proposal.value)
      and every node in proposal.closings.nodes { @noted.has(node) })
}
