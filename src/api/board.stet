// The owner's endpoints for the board as a whole.
import json { Json }
import server/http { Request, Response, Staff }
import server/verbs { Verbs }
import /src/state { database }
import /src/stock

pub fn add_routes(edit router: http.Router<Text>) { router.write("POST /stock", add_stock) }

type StockChange = Int where -1_000_000 <= it <= 1_000_000
data StockForm is Json { flyers: StockChange }

fn add_stock(owner: Staff<Text>, request: Request, form: StockForm) -> Response {
  database.write(request, owner, (state, _) => {
    stock.receive(edit state, form.flyers)
    http.json_of(200, state.stock)
  })
}
