// What an order asks of each service.

pub type Service = depot | courier | promotion

// How many there are of each name: units of an item, a courier's deliveries or a coupon's uses.
pub type Goods = Map<Text, Size>

pub fn amount(goods: Goods, name: Str) -> Size {
  claim result == if goods.has(name) { goods[name] } else { 0 }

  goods.get(name) else 0
}

// Each service's part, in the order of `Service.all`. The promotion service's may be empty.
pub type Basket = [Goods; 3]

pub type Outcome = committed | aborted

pub data Order { name: Text, basket: Basket, first_coordinator: Size }

// One try at committing an order. Like the basket, this is known to any node that has its number.
pub data Attempt { order: Size, first_coordinator: Size }
