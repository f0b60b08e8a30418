// How many people got a subject line, and how many of them clicked.

// Far more mail than anyone sends. The intervals' floating-point arithmetic is tested up to here.
pub const max_recipients = 1_000_000_000_000

pub data Counts { clicks: Int, recipients: Int }
  where 1 <= recipients <= max_recipients and 0 <= clicks <= recipients

pub fn Counts.rate(self) -> F64 {
  claim (result * F64(@recipients) - F64(@clicks)).abs() <= 0.001

  F64(@clicks) / F64(@recipients)
}

pub fn total(groups: [Counts]) -> Counts {
  require not groups.is_empty()

  Counts {
    clicks: groups.sum(group => group.clicks),
    recipients: groups.sum(group => group.recipients),
  }
}
