// The keys that tests type, as a terminal sends them.
import ./history { History }
import ./realm_list

pub const up = "\x1b[A"
pub const down = "\x1b[B"
pub const right = "\x1b[C"
pub const left = "\x1b[D"
pub const home = "\x1b[H"
pub const end = "\x1b[F"
pub const enter = "\r"
pub const escape = "\x1b"
pub const ctrl_c = "\x03"

// These keys open a realm's book from the chronicle, while that history is shown.
pub fn keys_to_book(history: History, name: Str) -> Text {
  at = realm_list.listings(history).find_where(each => each.text.starts_with("{name},"))
    else panic("{name} isn't listed")
  "r{down.repeat(at)}{enter}"
}
