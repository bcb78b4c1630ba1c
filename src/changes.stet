// What a round does to the agreed reports. It replaces some with newer versions, and closes some.
import ./closing { count_closed }
import ./counts { AgreedReport, Application, Report }
import ./signing { NodeId, Signed }

// Reports are copied into many messages, so they're shared.
pub type SignedReport = Signed<Frozen<Report>>

// A newer report for each node, or none to keep the one that's agreed.
pub type Updates = List<SignedReport?>

pub data Change { updates: Updates, to_close: List<NodeId> = [] }

pub fn update_for(updates: Updates, node: NodeId) -> SignedReport? { try updates.get(node) }

// Whether `report` is `earlier` with more at its end.
pub fn adds_to(report: Report, earlier: Report) -> Bool {
  claim result == (earlier.is_prefix_of(report) and report.size > earlier.size)

  report.size > earlier.size and report.starts_with(earlier)
}

// Each update is signed by its own node, and is that node's open report with more at its end.
pub spec fn are_newer(updates: [SignedReport?], agreed: [AgreedReport]) -> Bool {
  updates.size == agreed.size and every node, update in updates {
    if update is some(signed) {
      signed.signer == node
        and not agreed[node].is_closed
        and agreed[node].listed.is_prefix_of(signed.content.value)
        and agreed[node].listed.size < signed.content.value.size
    }
  }
}

// The agreed reports after the change.
pub spec fn changed(agreed: [AgreedReport], change: Change) -> [AgreedReport] {
  range_list(0, agreed.size).map(node => {
    report = agreed.get(node) else AgreedReport {}
    AgreedReport {
      listed: if change.updates.get(node) is some(some(signed)) {
        signed.content.value
      } else {
        report.listed
      },
      is_closed: report.is_closed or change.to_close.any(each_node => each_node == node),
    }
  })
}

pub fn Change.applied_to(self, agreed: [AgreedReport]) -> List<AgreedReport> {
  require @updates.size == agreed.size, every node in @to_close { node < agreed.size }
  claim result == changed(agreed, self)
  claim count_closed(result) <= count_closed(agreed) + @to_close.size

  var reports = List.filled_by(agreed.size, node => AgreedReport {
    listed: if @updates[node] is some(signed) { signed.content.value } else { agreed[node].listed },
    is_closed: agreed[node].is_closed,
  })

  for node in @to_close { reports[node].is_closed = true }

  reports
}

// What the change adds to the end of this node's agreed report.
pub fn Change.added_to(self, agreed: [AgreedReport], node: NodeId) -> [Application] {
  claim if are_newer(@updates, agreed) {
    changed(agreed, self)[node].listed == agreed[node].listed + result
  }

  signed = @updates[node] else return []
  signed.content.value[agreed[node].listed.size..]
}
