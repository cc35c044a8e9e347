// What players are sent. These types are apart from the stored ones, so that either can change.
import error
import format
import json { Json }
import ./chart { Port }
import ./hull { CubicMetres, Hold }
import ./lading { Ballast, Lading, Load, Stowage }
import ./limits { Limit }
import ./loading_plan { Estimate, NotCleared, Trial }
import ./market { Commodity, Offer }
import ./refusals
import ./ship { Detention, Passage, Ship, Unloading }
import ./stability { Figures }
import ./survey { Condition, Stage, Survey }

pub data LoadView is Json { offer: format.Flat<OfferView>, stowage: Stowage }
pub data HoldView is Json { tons: Int, free_m3: CubicMetres }

pub type StatusView = in_port | held | at_sea

pub data ShipView is Json {
  name: Text,
  status: StatusView,
  port: Port,  // where she is, or the port that she last left
  voyage: VoyageView?,
  held: DetentionView?,
  figures: Figures,
  findings: List<Finding>,  // about her as she lies in port
  fuel_tons: Int,
  top_up_tons: Int?,
  ballast: Ballast,
  cargo: List<LoadView>,
  holds: Map<Hold, HoldView>,
  tons_accepted: Int,
  tons_aboard: Int,
  tons_unloaded: Int,
  freight_earned: Int,
  fuel_bills: Int,
  balance: Int,
}

pub fn of_ship(ship: Ship, now: Moment) -> ShipView {
  aboard = ship.lading_at(now)
  figures = aboard.figures()
  broken: List<Limit> = if ship.status is :at_sea(_) {
    []
  } else {
    limits.broken(figures, ship.port)
  }

  ShipView {
    name: ship.name,
    status: match ship.status {
      :in_port => :in_port
      :held(_) => :held
      :at_sea(_) => :at_sea
    },
    port: ship.port,
    voyage: if ship.status is :at_sea(passage) { of_passage(passage) } else { none },
    held: if ship.status is :held(detention) { of_detention(detention) } else { none },
    figures,
    findings: findings(broken, figures, ship.port),
    fuel_tons: aboard.fuel,
    top_up_tons: if ship.top_up > 0 { ship.top_up } else { none },
    ballast: aboard.ballast,
    cargo: aboard.cargo.map(of_load),
    holds: Map.of(Hold.all, hold => (hold, of_hold(aboard, hold))),
    tons_accepted: ship.tons_accepted,
    tons_aboard: aboard.cargo_tons(),
    tons_unloaded: ship.tons_unloaded,
    freight_earned: ship.freight_earned,
    fuel_bills: ship.fuel_bills,
    balance: ship.freight_earned - ship.fuel_bills,
  }
}

pub data VoyageView is Json {
  to: Port,
  departed_at: Moment,
  arrives_at: Moment,
  onward: List<Port>,
}

fn of_passage(passage: Passage) -> VoyageView {
  Passage { to, departed_at, arrives_at, onward } = passage
  VoyageView { to, departed_at, arrives_at, onward }
}

pub data DetentionView is Json { since: Moment, survey: SurveyView, onward: List<Port> }

fn of_detention(detention: Detention) -> DetentionView {
  Detention { since, onward, .. } = detention
  DetentionView { since, survey: of_survey(detention.survey), onward }
}

fn of_load(load: Load) -> LoadView {
  LoadView { offer: format.Flat(of_offer(load.offer)), stowage: load.stowage }
}

fn of_hold(aboard: Lading, hold: Hold) -> HoldView {
  HoldView {
    tons: aboard.tons_in(hold),
    free_m3: hold.capacity - lading.volume_in(aboard.cargo, hold),
  }
}

pub data OfferView is Json {
  id: Text,
  commodity: Commodity,
  tons: Int,
  volume_m3: CubicMetres,
  origin: Port,
  destination: Port,
  freight: Int,
}

fn of_offer(offer: Offer) -> OfferView {
  Offer { id, commodity, tons, origin, destination, freight } = offer
  OfferView { id, commodity, tons, volume_m3: commodity.space * tons, origin, destination, freight }
}

pub data OffersView is Json { offers: List<OfferView>, expire_at: Moment }

pub fn of_offers(offers: [Offer], now: Moment) -> OffersView {
  OffersView { offers: offers.map(of_offer), expire_at: market.next_offers_at(now) }
}

pub data UnloadingView is Json {
  offer: format.Flat<OfferView>,
  unloaded_in: Port,
  at: Moment,
  freight_paid: Int,
}

pub data UnloadingsView { unloadings: List<UnloadingView>, next: Text? }
pub UnloadingsView is Json { writes_null = true }

pub fn of_unloading(unloading: Unloading) -> UnloadingView {
  Unloading { offer, port, at } = unloading
  UnloadingView {
    offer: format.Flat(of_offer(offer)),
    unloaded_in: port,
    at,
    freight_paid: unloading.freight_paid(),
  }
}

pub data Finding is Json { limit: Limit, explanation: Text }

fn findings(broken: [Limit], figures: Figures, port: Port) -> List<Finding> {
  broken.map(limit => Finding { limit, explanation: limits.explain(limit, figures, port) })
}

pub data ConditionView is Json {
  stage: Stage,
  port: Port,
  fuel_tons: Int,
  figures: Figures,
  findings: List<Finding>,
}

pub data SurveyView is Json {
  from: Port,
  to: Port,
  cleared: Bool,
  reasons: List<Text>,  // each fault once, at the stage where it would first arise
  conditions: List<ConditionView>,
}

fn of_survey(leg: Survey) -> SurveyView {
  // A player is given a reason exactly when she's refused.
  claim result.cleared == leg.is_clear()
  claim if leg.fuel_short >= 0 { result.reasons.is_empty() == leg.is_clear() }

  conditions = leg.conditions.map(of_condition)
  var reasons = List<Text>(), reported = List<limits.Fault>()
  for done, condition in conditions {
    invariant reasons.size == reported.size

    for at, finding in condition.findings {
      invariant reasons.is_empty()
        == (at == 0 and conditions[..done].all(it => it.findings.is_empty()))

      fault = limits.fault(finding.limit, condition.figures, condition.port)
      if reported.has(fault) { continue }
      reported.push(fault)
      reasons.push("{occasion(condition)}: {finding.explanation}")
    }
  }

  if leg.fuel_short > 0 {
    reasons.push("She needs {leg.fuel_short} t more fuel to reach {leg.to.title}.")
  }

  SurveyView { from: leg.from, to: leg.to, cleared: leg.is_clear(), reasons, conditions }
}

fn of_condition(condition: Condition) -> ConditionView {
  Condition { stage, port, fuel, figures, broken } = condition
  ConditionView { stage, port, fuel_tons: fuel, figures, findings: findings(broken, figures, port) }
}

fn occasion(condition: ConditionView) -> Text {
  match condition.stage {
    :departure => "On leaving {condition.port.title}"
    :arrival => "On reaching {condition.port.title}"
    :discharged => "After unloading at {condition.port.title}"
  }
}

pub data PreviewView is Json { cleared: Bool, legs: List<SurveyView> }

pub fn of_preview(legs: [Survey]) -> PreviewView {
  PreviewView { cleared: legs.all(leg => leg.is_clear()), legs: legs.map(of_survey) }
}

pub data EstimateView is Json {
  hours: Int,
  fuel_burned_tons: Int,
  freight: Int,
  undelivered: List<Text>,
  fuel_bill: Int,  // for all that the plan buys, in port and by her top-ups
}

fn of_estimate(estimate: Estimate, port_fuel_bill: Int) -> EstimateView {
  EstimateView {
    hours: estimate.hours,
    fuel_burned_tons: estimate.fuel_burned,
    freight: estimate.freight,
    undelivered: estimate.undelivered.map(load => copy load.offer.id),
    fuel_bill: port_fuel_bill + estimate.top_up_bill,
  }
}

pub data TrialView is Json { ship: ShipView, survey: PreviewView?, estimate: EstimateView? }

pub fn of_trial(trial: Trial, now: Moment) -> TrialView {
  TrialView {
    ship: of_ship(trial.ship, now),
    survey: trial.legs.map(legs => of_preview(legs)),
    estimate: trial.legs.map(legs => {
      of_estimate(loading_plan.estimate(trial.ship.lading.cargo, legs), trial.port_fuel_bill)
    }),
  }
}

pub fn of_not_cleared(held: NotCleared) -> error.Error {
  NotCleared { number, leg } = held
  reason = of_survey(leg).reasons[0]
  refusals.with_message(
    error.conflict(code: "not_cleared"),
    "Leg {number}, from {leg.from.title} to {leg.to.title}, wouldn't be cleared. {reason}",
  )
}
