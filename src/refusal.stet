// Why a request was turned down. A refusal never changes anything.
pub type Reason =
  | bad_request
  | unauthorized
  | forbidden
  | bad_revision
  | wrong_edition
  | unknown_edition
  | unknown_record
  | bad_record
  | bad_base
  | bad_answer
  | bad_send
  | bad_settlement
  | outdated_edition
  | too_large

pub data Refusal { reason: Reason, message: Text }

pub fn Refusal.new(reason: Reason, take message: Text) -> Refusal { Refusal { reason, message } }
