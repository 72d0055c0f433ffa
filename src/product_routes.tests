import server/scenarios { kill, start }
import ./scenes { add_product, add_seller, with_market }

test "a product is listed once, in a category that exists, and survives a crash" with scenarios {
  with_market((_, ayse) => {
    expect add_product(ayse, "kite").text_at("error") == "sku_taken"
    expect add_product(ayse, "pan", "kitchen").text_at("field") == "category"
    kill()
    start([])
    kite = ayse.get("/products/kite")
    expect kite.text_at("name") == "Uçurtma" and kite.int_at("price") == 10_000
    expect kite.text_at("prices.0.from").starts_with("2027-03-01T12:0")
  })
}

test "each seller pages through their own products" with scenarios {
  with_market((operator, ayse) => {
    burak = add_seller(operator, "burak")
    expect burak.get("/products/kite").status() == 404
    expect add_product(burak, "kite").status() == 201
    expect add_product(ayse, "yoyo").status() == 201
    expect burak.get("/products").int_at("items.size") == 1
    first = ayse.get("/products?limit=1")
    expect first.text_at("items.0.sku") == "kite"
    expect ayse.get("/products?from={first.text_at("next")}").text_at("items.0.sku") == "yoyo"
  })
}
