// What an order asks of each service.

pub type Service = depot | courier | promotion

// What a scenario and the report call this service's goods.
pub table kind(service: Service) -> Str {
  :depot     => "item"
  :courier   => "courier"
  :promotion => "coupon"
}

// How many there are of each name: units of an item, a courier's deliveries or a coupon's uses.
pub type Goods = Map<Text, Size>

pub fn amount(goods: Goods, name: Str) -> Size {
  claim result == if goods.has(name) { goods[name] } else { 0 }

  goods.get(name) else 0
}

// More of one name, which a service takes in during a run.
pub data Restock { name: Text, count: Size }

// Each service's part, in the order of `Service.all`. The promotion service's may be empty.
pub type Basket = [Goods; 3]

pub type Outcome = committed | aborted

pub data Order { name: Text, basket: Basket, first_coordinator: Size }

// What people call the attempt that comes after this many others. No order's name has a # in it.
pub fn Order.label(self, earlier: Size) -> Text {
  if earlier == 0 { @name } else { "{@name}#{earlier + 1}" }
}

// One try at committing an order. Like the basket, this is known to any node that has its number.
pub data Attempt {
  order: Size,
  earlier: List<Size> = [],  // The numbers of the order's earlier attempts, from its first.
  first_coordinator: Size,
}
