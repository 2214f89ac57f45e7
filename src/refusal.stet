// Why the tool won't go on, in words for its user.
pub data Refusal { message: Text }

pub fn refuse(message: Str) -> Refusal { Refusal { message } }
