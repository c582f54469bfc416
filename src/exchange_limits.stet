// The limits on changing money, which both the checks and the wording of their refusals use.

// A rate is used for up to this many days after its date.
pub const max_rate_age = 7

// Rates move, so a transfer's receipts may be worth this much more than its net.
pub const margin_percent = 5

// No figure times the rate may be further from zero than this.
pub const max_converted = 1_000_000_000_000_000
