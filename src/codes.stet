// The codes for why a customer rang, and for the answer that they got.
import json { Json }

// Two reasons are related if they have the same topic.
pub type Topic = booking | travel | money | baggage | seating | assistance | loyalty | other

// After a payment call, the customer may have to wait for money to reach them. A voucher is issued
// on the spot.
pub table Reason     | topic: Topic | is_payment: Bool {
  new_booking        | :booking     | false
  name_correction    | :booking     | false
  change_flight      | :travel      | false
  rebooking          | :travel      | false
  missed_connection  | :travel      | false
  flight_status      | :travel      | false
  cancel_booking     | :money       | true
  refund             | :money       | true
  voucher            | :money       | false
  wrong_charge       | :money       | true
  compensation       | :money       | true
  bag_allowance      | :baggage     | false
  delayed_bag        | :baggage     | false
  damaged_bag        | :baggage     | false
  seat               | :seating     | false
  upgrade            | :seating     | false
  special_assistance | :assistance  | false
  loyalty            | :loyalty     | false
  other              | :other       | false
}

// The kind of answer that ended a call. `completed` is only what the agent recorded, and doesn't
// make a problem resolved.
pub type Outcome =
  | completed
  | explained
  | refused
  | told_to_wait
  | callback_promised
  | sent_to_website
  | referred_elsewhere
  | disconnected

pub Topic is Json
pub Reason is Json
pub Outcome is Json
