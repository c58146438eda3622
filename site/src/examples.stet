// Finished diagrams to explore. The first is what a new visitor sees.
import ./rules/arrow { Arrow, FactorId, Sign }
import ./rules/diagram { Diagram }

// This isn't a constant, since the prover can't work out the keys of a constant's names.
pub fn all() -> List<Diagram> {
  ([rising_overtime(), wider_roads(), word_of_mouth()]) catch _ {
    panic("an example breaks a rule")
  }
}

fn link(from: FactorId, sign: Sign, to: FactorId, is_delayed: Bool = false) -> Arrow {
  Arrow { from, to, sign, is_delayed }
}

fn connect(edit diagram: Diagram, arrows: [Arrow]) {
  for arrow in arrows { diagram.add_arrow(arrow) }
}

fn rising_overtime() -> Diagram {
  var diagram = Diagram("Why does overtime keep rising?")
  overtime = diagram.add_factor("Overtime", 340, 170)
  backlog = diagram.add_factor("Backlog", 70, 230)
  work_done = diagram.add_factor("Work done", 300, 390)
  fatigue = diagram.add_factor("Fatigue", 630, 170)
  mistakes = diagram.add_factor("Mistakes", 340, 0)
  focus = diagram.add_factor("Focus", 550, 340)
  resignations = diagram.add_factor("Resignations", 710, 490)
  team_size = diagram.add_factor("Team size", 400, 600)
  hiring = diagram.add_factor("Hiring", 70, 510)
  connect(edit diagram, [
    link(backlog, :same, overtime),
    link(overtime, :same, work_done),
    link(work_done, :opposite, backlog),
    link(overtime, :same, fatigue, is_delayed: true),
    link(fatigue, :same, mistakes),
    link(mistakes, :same, backlog),
    link(fatigue, :opposite, focus),
    link(focus, :same, work_done),
    link(fatigue, :same, resignations, is_delayed: true),
    link(resignations, :opposite, team_size),
    link(team_size, :same, work_done),
    link(backlog, :same, hiring),
    link(hiring, :same, team_size, is_delayed: true),
  ])

  diagram.name_loop([overtime, work_done, backlog], "Catching up")
  diagram.name_loop([overtime, fatigue, mistakes, backlog], "Rework")
  diagram.name_loop([backlog, hiring, team_size, work_done], "More hands")
  diagram.name_loop([overtime, fatigue, focus, work_done, backlog], "Burnout")
  diagram.name_loop([overtime, fatigue, resignations, team_size, work_done, backlog], "Exodus")
  diagram
}

fn wider_roads() -> Diagram {
  var diagram = Diagram("Why don't wider roads end traffic jams?")
  congestion = diagram.add_factor("Congestion", 300, 220)
  building = diagram.add_factor("Road building", 130, 0)
  capacity = diagram.add_factor("Road capacity", 560, 0)
  appeal = diagram.add_factor("Appeal of driving", 540, 330)
  cars = diagram.add_factor("Cars on the road", 270, 440)
  riders = diagram.add_factor("Bus riders", 530, 600)
  service = diagram.add_factor("Bus service", 790, 470)
  sprawl = diagram.add_factor("Suburban sprawl", 20, 300)
  connect(edit diagram, [
    link(congestion, :same, building),
    link(building, :same, capacity, is_delayed: true),
    link(capacity, :opposite, congestion),
    link(congestion, :opposite, appeal),
    link(appeal, :same, cars),
    link(cars, :same, congestion),
    link(appeal, :opposite, riders),
    link(riders, :same, service, is_delayed: true),
    link(service, :opposite, appeal),
    link(building, :same, sprawl, is_delayed: true),
    link(sprawl, :same, cars),
  ])

  diagram.name_loop([congestion, building, capacity], "More lanes")
  diagram.name_loop([congestion, appeal, cars], "Filling the space")
  diagram.name_loop([appeal, riders, service], "Empty buses")
  diagram.name_loop([congestion, building, sprawl, cars], "Moving out")
  diagram
}

fn word_of_mouth() -> Diagram {
  var diagram = Diagram("Why has our growth stalled?")
  customers = diagram.add_factor("Customers", 330, 130)
  referrals = diagram.add_factor("Referrals", 0, 270)
  sign_ups = diagram.add_factor("Sign-ups", 280, 480)
  wait = diagram.add_factor("Wait for support", 610, 280)
  reputation = diagram.add_factor("Reputation", 560, 560)
  staff = diagram.add_factor("Support staff", 760, -40)
  connect(edit diagram, [
    link(customers, :same, referrals),
    link(referrals, :same, sign_ups),
    link(sign_ups, :same, customers),
    link(customers, :same, wait),
    link(wait, :opposite, reputation, is_delayed: true),
    link(reputation, :same, sign_ups),
    link(wait, :same, staff, is_delayed: true),
    link(staff, :opposite, wait),
  ])

  diagram.name_loop([wait, staff], "Staffing up")
  diagram.name_loop([customers, referrals, sign_ups], "Word of mouth")
  diagram.name_loop([customers, wait, reputation, sign_ups], "Growing pains")
  diagram
}
