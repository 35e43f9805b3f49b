// The state that threads share. Each method of Bus runs with the bus locked.

part of telemetry

// Every name needs a TopicId.
pub type NameCount = Int where 0 <= it <= 1 << 32

// A name that has been looked up, so that publishing doesn't have to. Any thread can have a copy.
pub type Topic { pub readonly id: TopicId, bus_key: tasks.Notify }

pub port type Bus<T: Plain> {
  // Nothing waits on this. It's unique, so it tells this bus's topics from another's.
  key: tasks.Notify,
  max_names: NameCount,
  ids: Map<Text, TopicId> = Map(),
  // These two lists are indexed by TopicId.
  topic_names: List<Text> = [],
  current: List<Update<T>?> = [],
  last_sequence: Int = 0,
}

// Returns a bus for values of type T, with room for max_names different names.
pub fn Bus.new(max_names: NameCount) -> Bus<T> uses tasks {
  var bus = Bus<T> { key: tasks.Notify.new(), max_names }

  // Growing these later would hold up every publisher while they were moved.
  bus.ids.reserve(max_names)
  bus.topic_names.reserve_exact(max_names)
  bus.current.reserve_exact(max_names)
  bus
}

// Returns the topic for a name such as "sat1/power/battery", and adds the name if it's new.
pub fn Bus.register(edit self, name: Str) -> Topic fails Problem {
  id = @ids.get(name) else @add_name(name)
  Topic { id, bus_key: @key }
}

fn Bus.add_name(edit self, name: Str) -> TopicId {
  if not names.is_name(name) { fail Problem.invalid_name(name) }
  if @topic_names.size >= @max_names { fail Problem.too_many_names(@max_names) }

  id = u32(@topic_names.size)
  @ids[name] = id
  @topic_names.push(name)
  @current.push(none)
  id
}

// Returns a topic's name. A name never changes, so a console can look each one up once and keep it.
pub fn Bus.name_of(self, id: TopicId) -> Text? { copy @topic_names.get(id) }

// Posts a value. It's an alarm change if its level differs from the topic's last one.
pub fn Bus.publish(edit self, topic: Topic, value: T, level: Level) fails Problem {
  if topic.bus_key != @key { fail :wrong_bus }

  edit current = @current[topic.id]
  @last_sequence += 1
  previous_level = current?.level else :normal
  current = Update<T> { topic_id: topic.id, sequence: @last_sequence, value, level, previous_level }
}
