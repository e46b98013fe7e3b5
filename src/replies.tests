// Helpers that turn a reply into a line of text, which a test can compare at a glance.
import server/scenarios { Reply }

// Returns the status, followed for a 400 by its field, and for a 403 or a 409 by its code.
pub fn outcome(reply: Reply) -> Text {
  match reply.status() {
    400 => "400 {reply.text_at("field")}"
    403 | 409 => "{reply.status()} {reply.text_at("error")}"
    else => "{reply.status()}"
  }
}

// Returns the values of these fields, with spaces between them, as there are between the names.
pub fn shown(reply: Reply, fields: Str, under: Str = "") -> Text {
  fields.words().map(field => reply.json_at(under + field).replace(`"`, "")).join(" ")
}

// The same for each item of a list.
pub fn each_shown(reply: Reply, list: Str, fields: Str) -> List<Text> {
  List.filled_by(reply.int_at("{list}.size"), i => shown(reply, fields, "{list}.{i}."))
}

// Returns who made the transfer at this path, and what it changed.
pub fn transfer_at(reply: Reply, path: Str) -> Text {
  sides =
    ["before", "after"].map(side => shown(reply, "topic language min_grade", "{path}.{side}."))
  "{reply.text_at("{path}.by")}: {sides.join(" to ")}"
}
