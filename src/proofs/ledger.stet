part of ledger

proof fn reporting_nodes_have_reports(agreed: [AgreedReport], change: Change, end: Int) {
  require are_newer(change.updates, agreed), 0 <= end <= agreed.size
  claim count_reporting(change.updates, agreed, end)
    == changed(agreed, change)[..end].count(report => report.listed.size > 0)
  decreases end

  if end > 0 { reporting_nodes_have_reports(agreed, change, end - 1) }
}

proof fn same_are_closed(agreed: [AgreedReport], reports: [AgreedReport], end: Int) {
  require reports.size == agreed.size, 0 <= end <= agreed.size
  require every node, report in agreed { reports[node].is_closed == report.is_closed }
  claim count_closed(reports[..end]) == count_closed(agreed[..end])
  decreases end

  if end > 0 { same_are_closed(agreed, reports, end - 1) }
}
