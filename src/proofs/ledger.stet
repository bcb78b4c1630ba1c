part of ledger

proof fn reporting_nodes_have_reports(
  agreed: [Report],
  updates: [SignedReport?],
  reports: [Report],
  end: Int,
) {
  require are_newer(updates, agreed), is_updated(agreed, updates, reports), 0 <= end <= agreed.size
  claim count_reporting(updates, agreed, end) == reports[..end].count(report => report.size > 0)
  decreases end

  if end > 0 {
    reporting_nodes_have_reports(agreed, updates, reports, end - 1)
  }
}
