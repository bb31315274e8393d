// What has been ordered, by when, and how much of it is finished.

import ./refusal { Refusal }
import ./style { StyleId }

// The caller's number for an order. It may be used again once that order is closed.
pub type OrderId = u64

// How many garments an order wants in one size.
pub data Quantity { size: u32, count: u32 }

pub data Order {
  style: StyleId,
  // On the caller's clock. Smaller is sooner.
  due_time: Int,
  // How many garments it wants, by size.
  wanted: Map<u32, u32> = Map(),
  // How many it has had, in each size that has had any.
  finished: Map<u32, Size> = Map(),
}

pub fn Order.finished_in(self, size: u32) -> Size { @finished.get(size) else 0 }

pub type Orders = Map<OrderId, Order>

// Returns the order as it is after another report of it.
pub fn Order.revised(self, style: StyleId, due_time: Int, quantities: [Quantity]) -> Order
    fails Refusal {
  claim succeeds == (style == @style and quantities.all_distinct(it => it.size))
  claim if succeeds {
    identical(result, Order { ..self, due_time, wanted: result.wanted })
  }

  claim if succeeds { result.wants(quantities, @wanted) }

  if style != @style { fail :wrong_style }
  if Set.of(quantities.map(it => it.size)).size < quantities.size { fail :repeated_size }

  var wanted = copy @wanted
  for quantity in quantities { wanted[quantity.size] = quantity.count }
  Order { ..self, due_time, wanted }
}

// Whether it wants these quantities, and in every other size just what it did before.
pub spec fn Order.wants(self, quantities: [Quantity], before: Map<u32, u32>) -> Bool {
  every it in quantities { @wanted.get(it.size) == it.count } and every size: u32 {
    @wanted.get(size) == before.get(size) or any it in quantities { it.size == size }
  }
}

// Whether a bundle of this style and size may be for this order, or for none.
pub spec fn may_be_for(orders: Orders, id: OrderId?, style: StyleId, size: u32) -> Bool {
  number = id else return true
  orders.get(number) is some(order) and order.style == style and order.wanted.has(size)
}

// Refuses an order that a bundle of this style and size can't be for.
pub fn check_order(orders: Orders, id: OrderId?, style: StyleId, size: u32) fails Refusal {
  claim succeeds == may_be_for(orders, id, style, size)

  number = id else return
  order = orders.get(number) else fail :unknown_order
  if order.style != style { fail :wrong_style }
  if not order.wanted.has(size) { fail :unknown_size }
}

// Counts finished garments toward their order, if they have one.
pub fn credit_order(edit orders: Orders, id: OrderId?, size: u32, count: u32) {
  claim if id is some(number) {
    has_gained(orders, old orders, number, size, count)
  } else {
    identical(orders, old orders)
  }

  number = id else return
  orders[number].finished.get_or_insert(size, 0) += count
}

// Whether one order has had more garments finished in one size, and nothing else has changed.
pub spec fn has_gained(now: Orders, before: Orders, id: OrderId, size: u32, count: Int) -> Bool {
  now.get(id) is some(order)
    and before.get(id) is some(was)
    and identical(order, Order { ..was, finished: order.finished })
    and every it: u32 {
      order.finished_in(it) == was.finished_in(it) + if it == size { count } else { 0 }
    }
    and every other: OrderId { other == id or identical(now.get(other), before.get(other)) }
}
