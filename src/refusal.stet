// A request that isn't carried out, and changes nothing. The operator is shown the message.
pub data Refusal { message: Text }

pub fn refusal(take message: Text) -> Refusal { Refusal { message } }
