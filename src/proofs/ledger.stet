part of ledger

proof fn reporting_nodes_have_reports(
  agreed: [AgreedReport],
  updates: [SignedReport?],
  to_close: [NodeId],
  reports: [AgreedReport],
  end: Int,
) {
  require are_newer(updates, agreed),
    is_updated(agreed, updates, to_close, reports),
    0 <= end <= agreed.size
  claim count_reporting(updates, agreed, end)
    == reports[..end].count(report => report.listed.size > 0)
  decreases end

  if end > 0 {
    reporting_nodes_have_reports(agreed, updates, to_close, reports, end - 1)
  }
}

proof fn updates_close_nothing(
  agreed: [AgreedReport],
  updates: [SignedReport?],
  reports: [AgreedReport],
  end: Int,
) {
  require are_newer(updates, agreed), reports == updated(agreed, updates), 0 <= end <= agreed.size
  claim count_closed(reports[..end]) == count_closed(agreed[..end])
  decreases end

  if end > 0 { updates_close_nothing(agreed, updates, reports, end - 1) }
}
