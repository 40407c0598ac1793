// Nothing in a claim can range over a server's exports, so the proof lists them. This holds that
// list to the routes that the running server has.
import server/scenarios { served_routes }
import ./main { play }

// Any other route is taken to be about the game, whichever file it's in. src/access.tests checks
// that these tell a stranger nothing.
const not_about_the_game: [Str] = [
  "/*", "/assets/*", "/healthz", "/_calls/session", "/_calls/sign_out",
  "/_calls/live",  // This only runs the other queries again, as its caller.
  "/_calls/account/change_password", "/_calls/account/join", "/_calls/account/me",
  "/_calls/account/rename", "/_calls/account/sign_in",
  "/_calls/people/invite", "/_calls/people/list", "/_calls/people/set_disabled",
  "/_calls/people/set_role", "/_calls/people/withdraw",
  "/_calls/reset/send_link", "/_calls/reset/set_password",
]

const proof_source: [u8] = embed "privacy.stet"

// This reads the calls themselves, since a second list of their names could name one that `make`
// doesn't call. If the source is ever too different to read, every route is unproved.
fn unproved_among(source: Str, paths: [Text]) -> List<Text> {
  body = (source.cut_text("\nfn make(").1 else "").cut_text("\n}").0
  code = body.lines().map(line => Text(line.cut_text("//").0)).join("\n")
  paths.filter(path => {
    export_name = (path.strip_prefix("/_calls/") else path).replace("/", ".")
    not not_about_the_game.has(path) and not code.contains(" {export_name}(")
  })
}

test "the privacy proof calls every export about the game" with scenarios {
  play(() => {
    paths = served_routes().map(((_, path)) => copy path)
    expect paths.has("/_calls/board/grid")
    expect unproved_among(proof_source.utf8_lossy(), paths) == []
  })
}

test "an export is unproved unless `make` really calls it" {
  source = """
    // A proof
    fn make(call: Call) \{
      match call \{
        :add => fighters.add_many()
        :bring_back => fighters.set_retired()  // not fighters.bring_back()
      }
    }

    fn unproved() \{ fighters.bring_back() }
    """

  missing: List<Text> = [
    "/_calls/fighters/add", "/_calls/fighters/bring_back", "/_calls/account/favorite",
    "/roster.csv",
  ]

  expect unproved_among(source, missing + ["/_calls/fighters/set_retired", "/healthz"]) == missing
}
