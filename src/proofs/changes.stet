part of changes

pub proof fn same_are_closed(agreed: [AgreedReport], reports: [AgreedReport], end: Int) {
  require reports.size == agreed.size, 0 <= end <= agreed.size
  require every node, report in agreed { reports[node].is_closed == report.is_closed }
  claim count_closed(reports[..end]) == count_closed(agreed[..end])
  decreases end

  if end > 0 { same_are_closed(agreed, reports, end - 1) }
}
