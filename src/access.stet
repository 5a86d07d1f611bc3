// Who is calling, and what they may do.
import server/auth
import server/config
import server/http
import server/verbs

const admin_rank = 2

pub type Admin = verbs.HasRole<Text, admin_rank>

pub fn sign_in(admins: config.Tokens, request: http.SignInRequest) -> auth.SignIn<Text> {
  auth.by_proof(auth.verify_token(request.bearer(), admins), admin_rank)
}
