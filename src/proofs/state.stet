// Lemmas about the stored data. Nothing here runs.
part of state

// Saving a product takes no slots but those of its new sales.
pub proof fn saving_takes_own_slots(
  before: State,
  after: State,
  key: (Text, Text),
  product: Product,
) {
  require after.products.differs_only_at(before.products, key)
  require after.products.row(key) is some(stored) and product_in(stored) == product
  require after.policy == before.policy and identical(after.categories, before.categories)
  claim if before.has_room_for(key, product) { after.overbooks_nothing(before) }

  prove every hour: Hour {
    after.featured(hour) - before.featured(hour)
      == (if product.book.has_sale_in(hour) { 1 } else { 0 })
        - (if before.products.row(key) is some(was) and is_featured(was, hour) { 1 } else { 0 })
  } by {
    prove after.products.contents().filter((_, stored) => is_featured(stored, hour)).without(key)
      == before.products.contents().filter((_, stored) => is_featured(stored, hour)).without(key)
  }

  prove every hour: Hour {
    every category: Text {
      after.featured_in(category, hour) - before.featured_in(category, hour)
        == (if product.category == category and product.book.has_sale_in(hour) { 1 } else { 0 })
          - (if before.products.row(key) is some(was) and is_featured_in(was, category, hour) {
            1
          } else {
            0
          })
    }
  } by {
    prove after.products.contents()
        .filter((_, stored) => is_featured_in(stored, category, hour))
        .without(key)
      == before.products.contents()
        .filter((_, stored) => is_featured_in(stored, category, hour))
        .without(key)
  }
}
