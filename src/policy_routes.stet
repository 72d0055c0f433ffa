// The routes by which the operator sets the marketplace's policy.
import server/http { Request, Response, Staff }
import server/verbs { Verbs }
import ./policy { Category, CategoryName }
import ./state { database }

pub fn add_routes(edit router: http.Router<Text>) {
  // allow(mass-assignment): the operator sets every field of a category.
  router.write("PUT /categories/:name", put_category)
}

fn put_category(
  caller: Staff<Text>,
  request: Request,
  name: CategoryName,
  category: Category,
) -> Response {
  database.write(request, caller, (state, _) => {
    state.categories.put(name, category)
    http.json_of(200, category)
  })
}
