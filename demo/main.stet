// One thread floods the bus with made-up telemetry, while a quick plotter and two sluggish displays
// read it. One of the displays has too short an alarm queue.

import cores
import tasks
import telemetry { Bus, Level, Sample, Subscriber, Update }

locked port Telemetry = Bus<F64>

const frame_count = 1000

fn main() {
  with Telemetry = Bus<F64>.new(max_names: 100) {
    cores.each(4, thread => match thread {
      0 => fly_satellite()
      1 => telemetry.with_subscription(Telemetry, ["sat1/attitude"], 64, plot)
      2 => telemetry.with_subscription(Telemetry, ["sat1/power"], 64, (edit console) => {
        display("power", edit console)
      })
      else => telemetry.with_subscription(Telemetry, ["sat1/thermal"], 2, (edit console) => {
        display("thermal", edit console)
      })
    })
  }
}

fn fly_satellite() {
  wheel = Telemetry.register("sat1/attitude/wheel")
  battery = Telemetry.register("sat1/power/battery")
  heater = Telemetry.register("sat1/thermal/heater")
  for frame in 0..frame_count {
    time = F64(frame) / F64(frame_count)

    // The battery sags once, and the heater flickers around its limit for a while.
    volts = 28.0 - 6.0 * (-((time - 0.4) * 20.0).powi(2)).exp()
    degrees = if 0.6 < time < 0.7 { 58.0 + 4.0 * (time * 400.0).sin() } else { 40.0 + time }
    Telemetry.publish_all([
      Sample { topic: wheel, value: 3000.0 + 50.0 * (time * 30.0).sin() },
      Sample { topic: battery, value: volts, level: battery_level(volts) },
      Sample {
        topic: heater,
        value: degrees,
        level: if degrees > 60.0 { :warning } else { :normal },
      },
    ])

    _ = tasks.sleep(1ms)
  }

  Telemetry.close()
}

fn battery_level(volts: F64) -> Level {
  if volts < 23.0 { :critical } else if volts < 26.0 { :warning } else { :normal }
}

fn plot(edit console: Subscriber<F64>) {
  var point_count = 0
  while console.receive(Telemetry) {
    point_count += match console.delivery() {
      :opening(points) | :changes(points) => points.size
      :overflowed(overflow) => overflow.alarms.size + overflow.picture.size
    }
  }

  Console.print("plotter: drew {point_count} of the wheel's {frame_count} values")
}

fn display(title: Str, edit console: Subscriber<F64>) {
  while console.receive(Telemetry) {
    match console.delivery() {
      :opening(picture) => show_picture(title, picture)
      :changes(changes) => show_changes(title, changes)
      :overflowed(overflow) => {
        show_changes(title, overflow.alarms)
        Console.print("{title}: OVERFLOW, {overflow.lost_alarms} more alarm changes were lost")
        show_picture(title, overflow.picture)
      }
    }

    _ = tasks.sleep(300ms)  // This stands for a slow redraw.
  }
}

fn show_picture(title: Str, picture: [Update<F64>]) {
  for update in picture {
    Console.print("{title}: picture {described(update)} ({update.level})")
  }
}

fn show_changes(title: Str, changes: [Update<F64>]) {
  for update in changes {
    if update.is_alarm_change() {
      Console.print("{title}: ALARM {described(update)}, {update.previous_level} to {update.level}")
    } else {
      Console.print("{title}: {described(update)}")
    }
  }
}

fn described(update: Update<F64>) -> Text {
  name = Telemetry.name_of(update.topic_id) else panic("an update's topic is registered")
  "{name} = {update.value.to_fixed(2)}"
}
