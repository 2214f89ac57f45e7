// Why the tool won't go on, in words for its user.
pub data Refusal { message: Text }

pub fn refuse(message: Str) -> Refusal { Refusal { message } }

// A destination has other contents than would go there from `source`.
pub fn taken(path: Str, source: Str) -> Refusal {
  refuse(
    "{path} already exists. If it's a copy of {source} from a stopped move, one of them has been edited since: put what you want to keep in {source}, and remove the copy"
  )
}

pub fn not_plain(path: Str) -> Refusal { refuse("{path} already exists, and isn't a plain file") }

pub fn has_alias(path: Str, link: Str) -> Refusal {
  refuse("{path} has a second address, through the symbolic link {link}. Remove the link first")
}
