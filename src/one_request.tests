// Helpers for the tests of what a single request and its response come to.
import web
import ./card { Reply }

pub const one_phase = `{"L1": {"amps": 12.5, "degrees": -30}}`

// Asks a card that gives this result.
pub fn ask_card(result: web.SendResult) -> Reply {
  var http = web.FakeHttp { replies: [result] }
  reply = with Http = edit http { card.ask(web.site("http://pdu"), "row A") }
  expect http.sent.map(request => request.url) == ["http://pdu/racks/row%20A"]
  reply
}
