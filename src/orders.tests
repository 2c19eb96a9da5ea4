// Leaves the order as a build did that counted no misnamed credits, and maybe no garbled
// references.
pub fn dispute_as_older_build(edit order: Order, now: Moment, counted_garbled: Bool) {
  order.dispute(now)
  order.counted_garbled = counted_garbled
  order.counted_misnamed = false
}
