// An in-process publishing bus for readers that may be far slower than its publishers.

pub module

part bus, subscribers, rules

import masks
import tasks
import ./directories { Directory }
import ./groups { Group, any_has, are_in_order }
import ./histories {
  Cut, alarm_changes, are_latest, goes_worse, has_only_lowerings, has_only_repeats, is_history,
  is_queue_of, latest, severity, unacknowledged_in,
}
import ./mailboxes { Tray }
import ./names
import ./raises { Raises }
import ./subscriptions { Collected, Subscription, Subscriptions, Ticket }
import ./tables { Table }
import ./timing
import ./updates

pub type Acknowledgement = updates.Acknowledgement
pub type Level = updates.Level
pub type Raise<T: Plain> = updates.Raise<T>
pub type TopicId = updates.TopicId
pub type Update<T: Plain> = updates.Update<T>

// A call that fails with one of these leaves the bus as it was.
pub type Problem =
  | invalid_name(Text)
  | too_many_names(Size)
  | wrong_bus
  | closed
  // The rest are only for acknowledging.
  | no_opening_picture
  | not_in_branches(TopicId)
  | beyond_last_delivery(Int)

Problem is Shown {
  fn text(self) -> Text {
    match self {
      :invalid_name(name) => "\"{name}\" has an empty part, so it isn't a name"
      :too_many_names(limit) => "the bus already has its max_names of {limit}"
      :wrong_bus => "the topic or subscriber belongs to another bus"
      :closed => "the bus is closed"
      :no_opening_picture => "the subscriber has yet to receive its opening picture"
      :not_in_branches(id) => "no name in the subscriber's branches has the id {id}"
      :beyond_last_delivery(sequence) =>
        "sequence {sequence} is beyond the subscriber's last delivery"
    }
  }
}
