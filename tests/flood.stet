// Runs publishers and consoles on threads of their own, and has each console check the rules from
// what it receives alone. The simulation beside this file runs a small flood, and test/ a large
// one.
//
// In round r, each publisher posts one frame with a value for each of its sensors. So what a
// console should have seen can be worked out from the last round that it saw.

import cores
import tasks
import telemetry { Bus, Delivery, Sample, Update }

pub data Plan {
  publisher_count: Size,
  sensor_count: Size,
  round_count: Size,
  // A publisher's first noisy_count sensors go into or out of alarm every alarm_period rounds.
  noisy_count: Size,
  alarm_period: Size,
  consoles: List<ConsolePlan>,
}

pub data ConsolePlan { publishers: List<Size>, alarm_capacity: Size, pause: Duration = 0s }

data Reading { publisher: Size, sensor: Size, round: Size }

locked port Telemetry = Bus<Reading>

locked port Tally = Totals {
  open_console,
  open_count,
  finish_publisher,
  add_overflows,
  overflow_count,
}

type Totals { open_consoles: Int = 0, finished_publishers: Int = 0, overflows: Int = 0 }

fn Totals.open_console(edit self) { @open_consoles += 1 }

fn Totals.open_count(self) -> Int { @open_consoles }

fn Totals.finish_publisher(edit self) -> Int {
  @finished_publishers += 1
  @finished_publishers
}

fn Totals.add_overflows(edit self, count: Int) { @overflows += count }

fn Totals.overflow_count(self) -> Int { @overflows }

// Panics if a rule is broken, and otherwise returns how many overflows there were.
pub fn run(plan: Plan) -> Int {
  with Telemetry = Bus<Reading>.new(plan.publisher_count * plan.sensor_count), Tally = Totals {} {
    cores.each(plan.publisher_count + plan.consoles.size, thread => {
      if thread < plan.publisher_count {
        run_publisher(plan, thread)
      } else {
        run_console(plan, plan.consoles[thread - plan.publisher_count])
      }
    })

    Tally.overflow_count()
  }
}

fn run_publisher(plan: Plan, publisher: Size) {
  var frame = List.filled_by(plan.sensor_count, sensor => Sample {
    topic: Telemetry.register("sat{publisher}/sensor{sensor}"),
    value: Reading { publisher, sensor, round: 0 },
  })

  for round in 1..=plan.round_count {
    // Consoles subscribe during the first half, and none may be so late that it misses the second.
    while round == plan.round_count / 2 and Tally.open_count() < plan.consoles.size {
      if tasks.sleep(1ms) is not :woke { return }
    }

    is_alarmed = round / plan.alarm_period % 2 == 1
    for sensor, edit sample in frame {
      sample.value.round = round
      sample.level = if is_alarmed and sensor < plan.noisy_count { :critical } else { :normal }
    }

    Telemetry.publish_all(frame)
  }

  if Tally.finish_publisher() == plan.publisher_count { Telemetry.close() }
}

fn run_console(plan: Plan, own: ConsolePlan) {
  branches = own.publishers.map(publisher => "sat{publisher}")
  var audit = Audit { rounds: List.filled(plan.publisher_count, List.filled(plan.sensor_count, 0)) }
  telemetry.with_subscription(
    Telemetry,
    branches.map(b => b[..]),
    own.alarm_capacity,
    (edit console) => {
      Tally.open_console()
      while console.receive(Telemetry) {
        audit.check(plan, own, console.delivery())
        if own.pause > 0s { _ = tasks.sleep(own.pause) }
      }
    },
  )

  for publisher, rounds in audit.rounds {
    last_round = if own.publishers.has(publisher) { plan.round_count } else { 0 }
    insist(rounds[0] == last_round, "a console ends on the last values of its own branches")
  }

  Tally.add_overflows(audit.overflow_count)
}

// rounds has the last round that was seen of each publisher's each sensor.
type Audit { rounds: List<List<Int>>, last_alarm_sequence: Int = 0, overflow_count: Int = 0 }

fn Audit.check(edit self, plan: Plan, own: ConsolePlan, delivery: Delivery<Reading>) {
  alarms_before = @alarms_published(plan)
  match delivery {
    :opening(picture) => @show_picture(picture)
    :changes(changes) => {
      alarm_count = @show_changes(plan, changes)
      insist(alarms_before + alarm_count == @alarms_published(plan), "no alarm change is missing")
    }
    :overflowed(overflow) => {
      @overflow_count += 1
      alarm_count = @show_changes(plan, overflow.alarms)
      @show_picture(overflow.picture)
      insist(alarm_count == own.alarm_capacity, "only a full queue overflows")
      accounted_for = alarms_before + alarm_count + overflow.lost_alarms
      insist(accounted_for == @alarms_published(plan), "the lost alarm changes are counted")
    }
  }

  for rounds in @rounds {
    insist(rounds.all(round => round == rounds[0]), "a delivery ends at one instant")
  }
}

fn Audit.alarms_published(self, plan: Plan) -> Int {
  @rounds.sum(rounds => rounds[0] / plan.alarm_period * plan.noisy_count)
}

fn Audit.show_picture(edit self, picture: [Update<Reading>]) {
  for update in picture {
    edit seen = @rounds[update.value.publisher][update.value.sensor]
    insist(update.value.round >= seen, "a picture never goes backward")
    seen = update.value.round
  }

  heard_count = @rounds.sum(rounds => rounds.count(round => round > 0))
  insist(picture.size == heard_count, "a picture has every name once")
}

// Returns how many were alarm changes.
fn Audit.show_changes(edit self, plan: Plan, changes: [Update<Reading>]) -> Int {
  for update in changes {
    Reading { publisher, sensor, round } = update.value
    edit seen = @rounds[publisher][sensor]
    insist(round > seen, "the stream never goes backward or repeats")
    seen = round

    is_change = sensor < plan.noisy_count and round % plan.alarm_period == 0
    insist(update.is_alarm_change() == is_change, "alarm changes are marked")
    if is_change {
      insist(update.sequence > @last_alarm_sequence, "alarm changes come in order")
      @last_alarm_sequence = update.sequence
    }
  }

  changes.count(update => update.is_alarm_change())
}

fn insist(holds: Bool, rule: Str) {
  if not holds { panic("this rule was broken: {rule}") }
}
