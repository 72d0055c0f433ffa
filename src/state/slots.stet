// Which slots are taken: the index of sales by hour, and the counts that the limits go by.
part of state

pub spec fn is_featured(stored: Private<Product>, hour: Int) -> Bool {
  product_in(stored) is some(product) and product.book.has_sale_in(hour)
}

pub spec fn is_featured_in(stored: Private<Product>, category: Str, hour: Hour) -> Bool {
  product_in(stored) is some(product) and product.category == category and is_featured(stored, hour)
}

// The date book. It's an index of the products' own sales, so the two can't disagree.
pub data Slots { hour: store.Index<Hour>, category_hour: store.Index<(Text, Hour)> }

Slots is store.Indexes<(Text, Text), Private<Product>> {
  fn add_keys(edit self, _key: (Text, Text), stored: Private<Product>) {
    claim every hour: Hour {
      @hour.has(hour) == ((old @hour).has(hour) or is_featured(stored, hour))
    }

    claim every key: (Text, Hour) {
      @category_hour.has(key)
        == ((old @category_hour).has(key) or is_featured_in(stored, key.0, key.1))
    }

    product = stored.read_for_index(@hour)
    prove product_in(stored) == product
    for done, sale in product.book.sales {
      invariant every hour: Hour {
        @hour.has(hour)
          == ((old @hour).has(hour) or any each in product.book.sales[..done] { each.hour == hour })
      }

      invariant every key: (Text, Hour) {
        @category_hour.has(key)
          == ((old @category_hour).has(key)
            or (key.0 == product.category
              and any each in product.book.sales[..done] { each.hour == key.1 }))
      }

      @hour.add(sale.hour)
      @category_hour.add((product.category, sale.hour))
    }
  }
}

// What an hour's deals are, going by every product's own sales and not by the index.
pub spec fn State.featured(self, hour: Hour) -> Int {
  @products.contents().filter((_, stored) => is_featured(stored, hour)).size()
}

pub spec fn State.featured_in(self, category: Str, hour: Hour) -> Int {
  @products.contents().filter((_, stored) => is_featured_in(stored, category, hour)).size()
}

pub spec fn State.featured_by(self, seller: Str, hour: Int) -> Int {
  @products.contents().filter((key, stored) => key.0 == seller and is_featured(stored, hour)).size()
}

// The seller's sales on the day that begins at `midnight`. A product has at most one in each hour.
pub spec fn State.featured_on(self, seller: Str, midnight: Int) -> Int {
  range_list(0, 24).sum(i => @featured_by(seller, midnight + i))
}

pub fn State.deal_count(self, hour: Hour) -> Int {
  claim result == min(@featured(hour), 1 << 50)

  @products.count_by(it => it.hour, hour)
}

pub fn State.category_deal_count(self, category: Str, hour: Hour) -> Int {
  claim result == min(@featured_in(category, hour), 1 << 50)

  @products.count_by(it => it.category_hour, (category, hour))
}

// An hour has at most 100 deals to look through.
fn State.seller_hour_count(self, seller: Str, hour: Hour) -> Int {
  claim result == @featured_by(seller, hour)

  keys = @products.all_with_key(it => it.hour, hour).keys()
  spec own = keys.filter(key => key.0 == seller)
  spec wanted =
    @products.contents().filter((key, stored) => key.0 == seller and is_featured(stored, hour))
  prove keys.all_distinct(key => key)
  prove own.all_distinct(key => key)
  prove wanted.keys().all_distinct(key => key)
  prove every key in own { wanted.keys().has(key) }
  prove every key in wanted.keys() { own.has(key) }
  prove is_permutation(own, wanted.keys())
  prove own.size == wanted.keys().size
  keys.count(key => key.0 == seller)
}

pub fn State.seller_day_count(self, seller: Str, midnight: Int) -> Int {
  claim result == @featured_on(seller, midnight)

  var total = 0
  for i in 0..24 {
    invariant total == range_list(0, i).sum(j => @featured_by(seller, midnight + j))

    total += @seller_hour_count(seller, midnight + i)
  }

  total
}

pub spec fn State.has_room(self, category: Str, hour: Hour) -> Bool {
  @featured(hour) < @policy.deals_per_hour
    and @categories.row(category) is some(limits)
    and @featured_in(category, hour) < limits.deals_per_hour
}

// Whether each of `product`'s sales is one that's saved under `key` already, or has a free slot.
pub spec fn State.has_room_for(self, key: (Text, Text), product: Product) -> Bool {
  every sale in product.book.sales {
    @has_room(product.category, sale.hour)
      or (@products.row(key) is some(stored)
        and is_featured_in(stored, product.category, sale.hour))
  }
}

// An hour that has gained a deal is within the marketplace's limit, and so is each category that
// has.
pub spec fn State.overbooks_nothing(self, before: State) -> Bool {
  every hour: Hour {
    @featured(hour) <= max(before.featured(hour), @policy.deals_per_hour) and every category: Text {
      @featured_in(category, hour)
        <= max(before.featured_in(category, hour), @categories.row(category)?.deals_per_hour else 0)
    }
  }
}
