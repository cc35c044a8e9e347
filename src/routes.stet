// The game's routes. Each reads a request, and leaves the decisions to the ship.
import json { Json }
import server/http { Created, Request, Response, SignedIn }
import server/verbs { Verbs }
import ./ship { ShipName }
import ./state { database }
import ./views

pub fn add_routes(edit router: http.Router<Text>) {
  router.write("POST /ship", launch)
  router.read("GET /ship", show_ship)
}

data NewShip is Json { name: ShipName }

fn launch(caller: SignedIn<Text>, request: Request, new: NewShip) -> Response {
  database.write(request, caller, (state, tx) => {
    Created(views.of_ship(state.launch(tx, new.name))).respond()
  })
}

fn show_ship(caller: SignedIn<Text>, request: Request) -> views.ShipView {
  database.read(request, state => views.of_ship(state.ship_of(caller)))
}
