// Who is calling, and which rows they may reach. A statement can only name a table through one of
// these functions, so a handler can't forget the caller's condition.
import keys
import sql
import server/auth
import server/http { Staff }
import server/tables

// In order of rank, since the library knows a role by its number.
pub type Role = provider | coordinator | admin

pub fn sign_in(request: http.SignInRequest, admin_token: keys.Key) -> auth.SignIn<Text> {
  proof = auth.verify_key("ADMIN_TOKEN", request.bearer(), admin_token) catch e {
    return auth.key_unavailable(e)
  }

  auth.by_proof_lookup(proof, _ => :found("admin", Int(Role.admin)))
}

pub type Providers {}
Providers is tables.Shared { name = "provider" }

pub fn providers(_: Staff<Text>) -> sql.Writable<Providers, sql.Everyone> { Providers.rows() }
