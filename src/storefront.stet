// The rules by which the storefront places an aborted order again.

// What the storefront remembers of one order, across its attempts. This is on its disk, so a crash
// loses none of it.
pub type Customer {
  pub readonly latest: Size,  // The number of the order's latest attempt.
  pub readonly retries_left: Size,
  pub readonly retry_via: Size? = none,  // Where the retry that it's waiting to place will start.
}
  claim if @retry_via is not none { @retries_left > 0 }

pub fn Customer.new(first_attempt: Size, retries: Size) -> Customer {
  Customer { latest: first_attempt, retries_left: retries }
}

// This coordinator is the first to say that the latest attempt has aborted.
pub fn Customer.hear_abort(edit self, coordinator: Size) {
  if @retries_left > 0 { @retry_via = coordinator }
}

// The wait is over. Returns the coordinator at which the new attempt starts.
pub fn Customer.retry(edit self, attempt: Size) -> Size {
  coordinator = @retry_via.take() else panic("the storefront is waiting to place a retry")
  @latest = attempt
  @retries_left -= 1
  coordinator
}
