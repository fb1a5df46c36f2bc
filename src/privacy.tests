// The proofs in privacy.stet only cover the queries that they name. These tests ask the running
// server for its routes, so that a new one can't be left out unnoticed.
import server/scenarios { served_routes }
import ./main { play }

with scenarios

// A mutation could give away a text too, by comparing it with a guess, and no proof would notice.
// So see that a new one doesn't read `texts` before you add it here.
const mutations: List<Str> = [
  "account/change_password", "account/join", "account/sign_in", "corrections/set_urgency",
  "corrections/take_back", "corrections/withdraw", "handoffs/call", "handoffs/cancel",
  "handoffs/not_heard", "handoffs/record", "hearing/set_heard", "messages/log", "messages/reply",
  "nets/close", "nets/open", "nets/reopen", "nets/update", "people/invite", "people/set_disabled",
  "people/set_role", "people/withdraw", "practice/open", "reset/send_link", "reset/set_password",
  "stations/check_in", "stations/check_in_by_voice", "stations/link", "stations/set_on_air",
  "stations/update",
]

const queries_about_accounts: List<Str> = [
  "account/is_admin", "account/is_controller", "account/my_name", "people/list",
]

const library_routes: List<Str> = ["/*", "/assets/*", "/healthz", "live", "session", "sign_out"]

fn routes() -> List<Text> {
  served_routes().map(((_, path)) => Text(path.strip_prefix("/_calls/") else path))
}

test "every query about a net is proved to hide a text" {
  play(() => {
    proved = Query.all.map(query => query.route) + ["message_detail/one"]
    known = proved + mutations + queries_about_accounts + library_routes
    missing_from_privacy_stet = routes().filter(route => not known.has(route))
    expect missing_from_privacy_stet == []

    // A name that was left in a list would let a later query of that name through.
    expect known.filter(route => not routes().has(route)) == []
  })
}

// Any export of that file may call `one`, and so could read a text for whoever it liked.
test "message_detail.stet has only one export" {
  play(() => {
    expect routes().filter(route => route.starts_with("message_detail/")) == ["message_detail/one"]
  })
}
