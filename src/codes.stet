// The codes for why a customer rang, and for the answer that they got.
import json { Json }

// Two reasons are related if they have the same topic.
pub type Topic = booking | travel | money | baggage | seating | assistance | loyalty | other

pub table Reason     | topic: Topic {
  new_booking        | :booking
  name_correction    | :booking
  change_flight      | :travel
  rebooking          | :travel
  missed_connection  | :travel
  flight_status      | :travel
  cancel_booking     | :money
  refund             | :money
  voucher            | :money
  wrong_charge       | :money
  compensation       | :money
  bag_allowance      | :baggage
  delayed_bag        | :baggage
  damaged_bag        | :baggage
  seat               | :seating
  upgrade            | :seating
  special_assistance | :assistance
  loyalty            | :loyalty
  other              | :other
}

// Whether the customer may have to wait for money to reach them. A voucher is issued on the spot.
pub fn Reason.is_payment(self) -> Bool {
  self is :cancel_booking | :refund | :wrong_charge | :compensation
}

// The kind of answer that ended a call. `completed` is only what the agent recorded, and doesn't
// make a problem resolved.
pub type Outcome =
  | completed
  | explained
  | refused
  | told_to_wait
  | callback_promised
  | sent_to_website
  | referred_elsewhere
  | disconnected

pub Topic is Json
pub Reason is Json
pub Outcome is Json
