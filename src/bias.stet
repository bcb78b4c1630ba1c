// A node that favors one application. It runs the usual rules, and tampers with what it sends. It
// has its own key and no other.
import ./batches { Batch }
import ./changes { SignedReport }
import ./closing { Asks }
import ./counts { Application, Report }
import ./ledger { Ledger, Proposal }
import ./node { Message, Offer }
import ./signing { Key, NodeId }
import ./voting { Choice, Vote }

pub type Trick =
  | reorder     // proposes a queue with the favorite first
  | forge       // passes off reports with the favorite first as the other nodes'
  | omit        // leaves out the reports that are worst for the favorite
  | lie         // reports that it received the favorite before anything else
  | equivocate  // gives half of the nodes a proposal that omits reports, and votes for both
  | stall       // proposes nothing
  | withhold    // never lets its report out
  | silence     // proposes closing the report that's worst for the favorite, on its own ask alone

pub data Bias { trick: Trick, favorite: Application }

pub type Cheat { key: Key, bias: Bias }

pub fn Cheat.new(take key: Key, bias: Bias) -> Cheat { Cheat { key, bias } }

// What to send to one node in place of the honest message. `agreed` is the cheat's own ledger.
pub fn Cheat.tamper(self, message: Message, to: NodeId, agreed: Ledger) -> List<Message> {
  match message {
    :report(report) if @bias.trick is :lie => [:report(@promoted(report))]
    // It keeps the report from itself too, or it would put that in its own proposals.
    :report(_) if @bias.trick is :withhold => []
    :offer(offer) => @tamper_with_offer(offer.content, to, agreed)
    else => [message]
  }
}

fn Cheat.tamper_with_offer(self, honest: Offer, to: NodeId, agreed: Ledger) -> List<Message> {
  fair = honest.proposal.value
  is_placed = agreed.queue.any(batch => batch.has(@bias.favorite))
  proposal = match @bias.trick {
    _ if is_placed => fair
    :lie | :withhold => fair
    :reorder => @reordered(fair)
    :forge => @forged(fair)
    :omit => @thinned(fair, agreed)
    :equivocate => if to % 2 == 0 { @thinned(fair, agreed) } else { fair }
    :silence => @silencing(fair, agreed)
    :stall => return []
  }

  offer = Offer { ..honest, proposal: Frozen.of(proposal) }
  var messages: List<Message> = [:offer(@key.sign(offer))]
  if @bias.trick is :equivocate {
    for choice in [Choice.prepare(offer.proposal), Choice.commit(offer.proposal)] {
      messages.push(:votes(@key.cosign(Vote { round: offer.round, view: offer.view, choice })))
    }
  }

  messages
}

fn Cheat.promoted(self, report: SignedReport) -> SignedReport {
  var arrivals: Report = [@bias.favorite]
  arrivals.append(@others(report.content.value))
  @key.sign(Frozen.of(arrivals))
}

fn Cheat.reordered(self, fair: Proposal) -> Proposal {
  var batches: List<Batch> = [[@bias.favorite]]
  batches.append(fair.batches.map(batch => @others(batch)).filter(batch => not batch.is_empty()))
  Proposal { ..fair, batches }
}

// Its own report stays true. A false one would be properly signed, and so a lie and not a forgery.
fn Cheat.forged(self, fair: Proposal) -> Proposal {
  var updates = fair.updates.map(update => update.map(report => @promoted(report)))
  updates[@key.node] = fair.updates[@key.node]
  Proposal { ..@reordered(fair), updates }
}

// Drops each report that has another application ahead of the favorite, as long as the others would
// still accept the proposal. The reports that rank it lowest go first.
fn Cheat.thinned(self, fair: Proposal, agreed: Ledger) -> Proposal {
  reports =
    fair.updates.filter_map(update => update).filter(report => @rank(report.content.value) > 0)
  var thinned = fair
  for report in reports.sorted_by(report => -@rank(report.content.value)) {
    var fewer = thinned.updates
    fewer[report.signer] = none
    thinned = agreed.propose(fewer, fair.closings) catch _ { continue }
  }

  thinned
}

fn Cheat.silencing(self, fair: Proposal, agreed: Ledger) -> Proposal {
  nodes = signing.node_ids(agreed.reports.size)
  victim = nodes
      .filter(
        node => node != @key.node
          and not agreed.reports[node].is_closed
          and not fair.closings.nodes.has(node)
      )
      .max_by(node => @rank(fair.updates[node]?.content.value else agreed.reports[node].listed))
    else panic("over two thirds of the reports stay open, and a biased node has company")

  asks: Asks = nodes.map(node => if node == victim { [@bias.favorite] } else { [] })
  var proposal = fair
  proposal.closings.nodes.push(victim)
  proposal.closings.asks.push(@key.sign(Frozen.of(asks)))
  proposal
}

fn Cheat.rank(self, report: Report) -> Int { report.find(@bias.favorite) else report.size }

fn Cheat.others(self, applications: [Application]) -> List<Application> {
  applications.filter(application => application != @bias.favorite)
}
