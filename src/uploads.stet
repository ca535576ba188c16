// Reads the list or the declarations in a request's body, for a submission or a preview.
import error
import json { Json }
import server/http { Request, Response }
import ./ads_txt
import ./publishing { max_entries }
import ./sellers_json

pub const max_body = 4 << 20

// An error page or an empty upload is far likelier than a wish to withdraw everything. This isn't
// an `error.Error`, since its reply also lists what was unreadable.
pub type NothingReadable { body: Text }

pub fn NothingReadable.response(self) -> Response { http.json(422, @body) }

data Refusal<Flawed> { error: Text, message: Text, unreadable: List<Flawed> }
Refusal<Flawed: Json> is Json

fn nothing_readable<Flawed: Json + Copy>(unreadable: [Flawed]) -> NothingReadable {
  message = "nothing in it could be used, so nothing changed; to withdraw everything, use DELETE"
  refusal = Refusal { error: "nothing_readable", message, unreadable: copy unreadable }
  NothingReadable { body: json.encode(refusal) }
}

fn check_entry_count(count: Int) {
  if count > max_entries {
    fail error.new(413, "it has more than {max_entries} lines or entries", code: "too_many_entries")
  }
}

pub fn read_list(request: Request, body: http.Body) -> ads_txt.Reading {
  reading = request.compute(() => {
    lines = ads_txt.split_lines(body.bytes)
    check_entry_count(lines.size)
    ads_txt.read_list(lines)
  })

  if reading.listing.grants.is_empty() { fail nothing_readable(reading.unreadable) }
  reading
}

pub fn read_declarations(request: Request, body: http.Body) -> sellers_json.Reading {
  reading = request.compute(() => {
    doc = json.parse(body.bytes) catch _ {
      fail error.bad_request("the body must be JSON, with no name twice in an object")
    }

    entries = error.check_field("sellers", doc.at("sellers").as_list(), "must be a list")
    check_entry_count((copy entries).count())
    sellers_json.read_entries(entries.list())
  })

  if reading.declarations.is_empty() { fail nothing_readable(reading.unreadable) }
  reading
}
