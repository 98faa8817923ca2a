// Inputs that several modules' tests share.

pub const councillor_list = "name,address\nAnn Lee,ann@town.example\nBo Diaz,bo@town.example\n"

// One message of an mbox file, which arrived at `time` on 4 January 2027.
pub fn mail(from: Str, time: Str, body: Str, headers: Str = "") -> Text {
  "From mailer Mon Jan  4 {time}:00 2027\nFrom: {from}\n{headers}\n{body}\n\n"
}
