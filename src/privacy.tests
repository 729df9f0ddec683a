import server/scenarios { served_routes }
import ./main { play }

const proofs: [u8] = embed "privacy.stet"

// These are the library's own, or call its accounts, which a proof can't follow.
const only_tested: List<Text> = [
  "account_change_password", "account_join", "account_leave", "account_sign_in", "live",
  "people_invite", "people_list", "people_set_disabled", "people_set_role", "people_withdraw",
  "reset_send_link", "reset_set_password", "session", "sign_out",
]

test "a new export can't be left out of the proofs unnoticed" with scenarios {
  play(() => {
    exports =
      served_routes().filter_map(((_, path)) => path.strip_prefix("/_calls/")?.replace("/", "_"))
    unproved = exports.filter(name => not proofs.contains("pub fn {name}("))
    expect unproved.sorted() == only_tested
  })
}
