part of ledger

proof fn reporting_nodes_have_reports(
  agreed: [AgreedReport],
  updates: [SignedReport?],
  reports: [AgreedReport],
  end: Int,
) {
  require are_newer(updates, agreed), is_updated(agreed, updates, reports), 0 <= end <= agreed.size
  claim count_reporting(updates, agreed, end)
    == reports[..end].count(report => report.listed.size > 0)
  decreases end

  if end > 0 {
    reporting_nodes_have_reports(agreed, updates, reports, end - 1)
  }
}
