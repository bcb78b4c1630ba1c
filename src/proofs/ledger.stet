part of ledger

proof fn reporting_nodes_have_reports(agreed: [AgreedReport], change: Change, end: Int) {
  require are_newer(change.updates, agreed), 0 <= end <= agreed.size
  claim count_reporting(change.updates, agreed, end)
    == changed(agreed, change)[..end].count(report => report.listed.size > 0)
  decreases end

  if end > 0 { reporting_nodes_have_reports(agreed, change, end - 1) }
}
