// The rules by which the storefront places an aborted order again.

// What the storefront remembers of one order, across its attempts. This is on its disk, so a crash
// loses none of it.
pub type Customer {
  pub readonly latest: Size,  // The number of the order's latest attempt.
  pub readonly retries_left: Size,
  pub readonly retry_via: Size? = none,  // Where the retry that it's waiting to place will start.
  pub readonly is_sold_out: Bool = false,
}
  claim if @retry_via is not none { @retries_left > 0 and not @is_sold_out }

pub fn Customer.new(first_attempt: Size, retries: Size) -> Customer {
  Customer { latest: first_attempt, retries_left: retries }
}

// This coordinator is the first to say that the latest attempt has aborted.
pub fn Customer.hear_abort(edit self, coordinator: Size) {
  if @retries_left > 0 and not @is_sold_out { @retry_via = coordinator }
}

// This may be about any of the order's attempts.
pub fn Customer.hear_sold_out(edit self) {
  @is_sold_out = true
  @retry_via = none
}

// The wait is over. Returns the coordinator at which the new attempt starts.
pub fn Customer.retry(edit self, attempt: Size) -> Size {
  coordinator = @retry_via.take() else panic("the storefront is waiting to place a retry")
  @latest = attempt
  @retries_left -= 1
  coordinator
}
