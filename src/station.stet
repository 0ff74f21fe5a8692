// The station's folder, which has a running order for each day, as in 2027-01-07.json.
import io
import json
import time { Date }
import ./order { Order }
import ./seconds

const first_sign_on = 6 * seconds.hour

pub data BadFile { name: Text, reason: LogLine }

BadFile is Shown {
  fn text(self) -> LogLine { "{@name}: {@reason}" }
}

fn read_if_there(folder: Path, name: Str) -> Text? {
  io.read_text("{folder}/{name}") catch io.Error { reason: :missing, .. } { none }
}

fn order_name(date: Date) -> Text { "{date}.json" }

fn read_order(folder: Path, date: Date) -> Order? {
  name = order_name(date)
  text = try read_if_there(folder, name)
  json.decode_saved<Order>(text) catch e { fail BadFile { name, reason: "{e}" } }
}

pub fn open_order(folder: Path, date: Date) -> Order {
  read_order(folder, date) else Order.new(first_sign_on)
}

pub fn save(folder: Path, date: Date, order: Order) {
  io.save("{folder}/{order_name(date)}", json.pretty(json.encode(order)) + "\n")
}
