// Runs a controllers' shift: one thread keeps raising and clearing alarms, while two consoles on
// other threads acknowledge all that they're shown, and a third has stopped reading. The simulation
// beside this file runs a small shift, and test/ a large one.

import cores
import tasks
import telemetry { Acknowledgement, Bus, Delivery, Level, Sample, Subscriber, Update }

pub data Plan {
  frame_count: Size,
  // The names of one frame always have the same value and level.
  frame_size: Size,
  round_count: Size,
  // Each acknowledging console's.
  alarm_capacities: [Size; 2],
  methods: [Method; 2] = [:by_list, :by_list],
}

// How a console acknowledges what it's shown.
pub type Method = by_list | by_branch

fn Plan.name_count(self) -> Size { @frame_count * @frame_size }

// A name's value is the number of the round, and its level goes around these.
const levels = [Level.normal, :critical, :normal, :warning, :critical, :warning]

locked port Telemetry = Bus<Int>

locked port Shift = Progress { open_console, open_count, stop_publishing, has_stopped }

type Progress { open_consoles: Int = 0, is_stopped: Bool = false }

fn Progress.open_console(edit self) { @open_consoles += 1 }

fn Progress.open_count(self) -> Int { @open_consoles }

fn Progress.stop_publishing(edit self) { @is_stopped = true }

fn Progress.has_stopped(self) -> Bool { @is_stopped }

// Panics if a rule is broken, and fails if an acknowledgement is refused. Returns how many updates
// the acknowledgements published.
pub fn run(plan: Plan) -> Int {
  with Telemetry = Bus<Int>.new(plan.name_count()), Shift = Progress {} {
    var stalled = telemetry.subscribe(Telemetry, [""], 64), screen = blank_screen(plan)
    _ = stalled.receive(Telemetry)
    cores.each(3, thread => {
      if thread == 2 { return publish(plan) }
      acknowledge(plan, plan.alarm_capacities[thread], plan.methods[thread])
    })

    _ = stalled.receive(Telemetry, 0s)
    show(edit screen, in_order(stalled.delivery()))
    insist(
      screen.all(
        shown => shown?.value == plan.round_count and shown?.unacknowledged_level == Level.normal
      ),
      "a stalled console gets each name's last value, acknowledged",
    )

    newcomer = telemetry.subscribe(Telemetry, [""], 0)
    var fresh = blank_screen(plan)
    show(edit fresh, in_order(newcomer.delivery()))
    insist(screen == fresh, "a stalled console ends with what a new one is shown")

    last_sequence = screen.map(shown => shown?.sequence else 0).max() else 0
    last_sequence - plan.round_count * plan.name_count()
  }
}

fn publish(plan: Plan) {
  var samples = List.filled_by(plan.name_count(), n => Sample {
    topic: Telemetry.register("sensor/{n}"),
    value: 0,
  })

  while Shift.open_count() < 2 {
    if tasks.sleep(1ms) is not :woke { return }
  }

  for round in 1..=plan.round_count {
    for n, edit sample in samples {
      sample.value = round
      sample.level = levels[(round + n / plan.frame_size) % levels.size]
    }

    for frame in samples.chunks(plan.frame_size) { Telemetry.publish_all(frame) }
  }

  Shift.stop_publishing()
}

fn acknowledge(plan: Plan, alarm_capacity: Size, method: Method) {
  var screen = blank_screen(plan)
  telemetry.with_subscription(Telemetry, [""], alarm_capacity, (edit console) => {
    _ = console.receive(Telemetry)
    Shift.open_console()
    loop {
      has_stopped = Shift.has_stopped()
      _ = console.receive(Telemetry, 1ms)
      updates = in_order(console.delivery())
      if has_stopped and updates.is_empty() { break }

      show(edit screen, updates)
      check_frames(plan, screen)
      match method {
        :by_list => console.acknowledge(Telemetry, list_for(updates))
        :by_branch => _ = console.acknowledge_branch(Telemetry, "sensor")
      }
    }
  })
}

fn list_for(updates: [Update<Int>]) -> List<Acknowledgement> {
  updates
    .filter(update => update.unacknowledged_level is not :normal)
    .map(update => Acknowledgement { topic_id: update.topic_id, sequence: update.sequence })
}

// A frame's names are raised together and acknowledged in one call, so at any instant they agree.
fn check_frames(plan: Plan, screen: [Update<Int>?]) {
  for frame in screen.chunks(plan.frame_size) {
    insist(
      frame.all(
        shown => shown?.value == frame[0]?.value
          and shown?.unacknowledged_level == frame[0]?.unacknowledged_level
      ),
      "no delivery has just a part of a frame, a list or a branch",
    )
  }
}

fn blank_screen(plan: Plan) -> List<Update<Int>?> { List.filled(plan.name_count(), none) }

fn show(edit screen: [Update<Int>?], updates: [Update<Int>]) {
  for update in updates { screen[update.topic_id] = update }
}

fn in_order(delivery: Delivery<Int>) -> List<Update<Int>> {
  match delivery {
    :opening(updates) | :changes(updates) => copy updates
    :overflowed(overflow) => overflow.alarms + overflow.picture
  }
}

fn insist(holds: Bool, rule: Str) {
  if not holds { panic("this rule was broken: {rule}") }
}
