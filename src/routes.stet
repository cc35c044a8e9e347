// The game's routes. Each reads a request, and leaves the decisions to the ship.
import json { Json }
import server/http { Anyone, Request, Response, SignedIn }
import server/verbs { Verbs }
import ./handbook { Handbook }
import ./hull { Fuel }
import ./lading { Ballast, Stowage }
import ./loading_plan { Acceptance, NotCleared }
import ./plan_reader
import ./refusals
import ./ship { ShipName }
import ./state { database, save_order }
import ./survey { Route }
import ./views

pub fn add_routes(edit router: http.Router<Text>) {
  router.read("GET /handbook", (_: Anyone) => Handbook())
  router.write("POST /ship", launch)
  router.read("GET /ship", show_ship)
  router.read("GET /offers", list_offers)
  router.write("PUT /ship/ballast", set_ballast)
  router.write("PUT /ship/fuel", fill_fuel)
  router.write("PUT /ship/top-up", set_top_up)
  router.write("POST /ship/cargo", accept)
  router.write("PUT /ship/stowage", restow)
  router.write("POST /ship/cargo/:id/unload", put_ashore)
  router.read("GET /ship/unloadings", list_unloadings)
  router.read("GET /ship/survey", preview)
  router.write("POST /ship/sail", sail)
  router.with_errors(refusals.reply_for_plans, group => {
    group.read("POST /ship/trial", try_plan)
    group.write("POST /ship/plan", carry_out)
  })
}

data NewShip is Json { name: ShipName }

fn launch(caller: SignedIn<Text>, request: Request, new: NewShip) -> Response {
  save_order(request, caller, 201, (state, tx) => state.launch(tx, new.name))
}

fn show_ship(caller: SignedIn<Text>, request: Request) -> views.ShipView {
  now = Clock.now()
  database.read(request, state => views.of_ship(state.ship_of(caller), now))
}

fn list_offers(caller: SignedIn<Text>, request: Request) -> views.OffersView {
  now = Clock.now()
  database.read(request, state => views.of_offers(state.offers_for(caller, now), now))
}

data BallastOrder is Json { tanks: Ballast }

fn set_ballast(caller: SignedIn<Text>, request: Request, order: BallastOrder) -> Response {
  save_order(request, caller, 200, (state, tx) => {
    state.command(tx, ship => ship.set_ballast(order.tanks))
  })
}

data FuelLevel is Json { tons: Fuel }

fn fill_fuel(caller: SignedIn<Text>, request: Request, level: FuelLevel) -> Response {
  save_order(request, caller, 200, (state, tx) => {
    state.command(tx, ship => ship.fill_fuel_to(level.tons))
  })
}

fn set_top_up(caller: SignedIn<Text>, request: Request, level: FuelLevel) -> Response {
  save_order(request, caller, 200, (state, tx) => {
    state.command(tx, ship => ship.set_top_up(level.tons))
  })
}

fn accept(caller: SignedIn<Text>, request: Request, acceptance: Acceptance) -> Response {
  save_order(request, caller, 201, (state, tx) => {
    state.accept(tx, acceptance.offer, acceptance.stowage)
  })
}

data StowageOrder is Json { loads: Map<Text, Stowage> }

fn restow(caller: SignedIn<Text>, request: Request, order: StowageOrder) -> Response {
  save_order(request, caller, 200, (state, tx) => {
    state.command(tx, ship => ship.restow(order.loads))
  })
}

fn put_ashore(caller: SignedIn<Text>, request: Request, id: Str) -> Response {
  save_order(request, caller, 200, (state, tx) => state.put_ashore(tx, id))
}

type PageSize = Int where 1 <= it <= 200
data WantedPage is http.Query { from: Text = "", limit: PageSize = 50 }

fn list_unloadings(
  caller: SignedIn<Text>,
  request: Request,
  wanted: WantedPage,
) -> views.UnloadingsView {
  database.read(request, state => {
    page = state.unloadings_of(caller, wanted.from, wanted.limit)
    views.UnloadingsView { unloadings: page.items.map(views.of_unloading), next: page.next }
  })
}

data WantedRoute is http.Query { call: Route }

fn preview(caller: SignedIn<Text>, request: Request, wanted: WantedRoute) -> views.PreviewView {
  database.read(request, state => views.of_preview(state.ship_of(caller).preview(wanted.call)))
}

data SailingOrder is Json { calls: Route }

// Being held isn't an error: it's saved, and the reply has the survey.
fn sail(caller: SignedIn<Text>, request: Request, order: SailingOrder) -> Response {
  save_order(request, caller, 200, (state, tx) => {
    state.command(tx, ship => ship.sail(order.calls, tx.now))
  })
}

fn try_plan(caller: SignedIn<Text>, request: Request, body: http.TextBody) -> views.TrialView {
  plan = plan_reader.read(body.text)
  now = Clock.now()
  database.read(request, state => views.of_trial(state.trial_for(caller, plan, now), now))
}

fn carry_out(caller: SignedIn<Text>, request: Request, body: http.TextBody) -> Response {
  plan = plan_reader.read(body.text)
  save_order(request, caller, 200, (state, tx) => {
    state.carry_out(tx, plan) catch NotCleared(held) { fail views.of_not_cleared(held) }
  })
}
